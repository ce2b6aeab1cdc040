// Going from one town to another, by the keys or by the list.
part of app

pub fn App.next_town(edit self) { @turn_to(@page.number.checked_add(1) else return) }
pub fn App.previous_town(edit self) { @turn_to(TownNumber.of(@page.number - 1) else return) }

pub fn App.open_roster(edit self) { @roster = Roster.new(@page, @memory.known) }

pub fn App.go_to_chosen_town(edit self) {
  open = @roster.take() else return
  if open.chosen_town() != @page.number { @turn_to(open.chosen_town()) }
}

fn App.turn_to(edit self, number: TownNumber) { self = App.resume(atlas.page(number), @memory) }
