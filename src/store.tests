import sim
import system { FakeDisk }
import ./app { App }
import ./atlas
import ./grid { Direction }
import ./helpers { progress_of, win_of }
import ./history { Attempt }
import ./progress { Progress }

fn disk_with_home() -> FakeDisk {
  var disk = FakeDisk.new()
  disk.folders["home"] = true
  disk
}

with Fs, Disk, FileInfo, FileControl = disk_with_home()

const home: Path = "home/.grit-sack"
const file = "home/.grit-sack/progress"

fn opened(town: atlas.TownNumber) -> App { helpers.resumed(town, load(home).entries) }

fn winner_of_town_1() -> App {
  var game = opened(1)
  game.step(:right)
  game.step(:down)
  game
}

fn loaded() -> Progress { progress_of(load(home).entries) }

// Expects the save to work.
fn save_at_home(memory: Memory) -> Contents {
  report = save(home, memory, forever)
  expect not report.is_unsaved
  report.found
}

fn files_put_aside() -> List<List<u8>> { Fs.files.filter((path, _) => path != file).values() }

test "what's saved is loaded, and at first there's nothing" {
  expect load(home) == Contents {}
  game = winner_of_town_1()
  expect not save_at_home(game.memory).is_damaged
  expect loaded() == game.memory.known and files_put_aside().is_empty()
}

test "a home folder that's missing isn't made" {
  expect take_turn("nowhere/.grit-sack", forever) fails io.Error { reason: :missing, .. }
  expect save("nowhere/.grit-sack", opened(1).memory, forever) == Report { is_unsaved: true }
  expect not io.exists("nowhere")
}

test "a save keeps what another game has saved since, and the attempt that changed last" {
  var early = opened(1), late = opened(1), elsewhere = opened(3)
  early.step(:right)
  early.step(:down)
  late.hear(Contents {}, is_unsaved: false, now: Moment.from_seconds(1))
  late.step(:down)
  elsewhere.step(:left)
  for game in each([early, late, elsewhere], [elsewhere, late, early]) {
    _ = save_at_home(game.memory)
  }

  expect opened(1).game() == late.game() and opened(3).game() == elsewhere.game()
  expect loaded().best(1) == early.memory.known.best(1)
}

test "the game that played a town doesn't bring it back once another has cleared it" {
  var player = opened(3)
  player.step(:left)
  _ = save_at_home(player.memory)
  var clearer = opened(1)
  clearer.clear(3, par: 4)
  for game in [clearer, player] { expect not save_at_home(game.memory).is_damaged }
  expect opened(3).game().moves.is_empty() and files_put_aside().is_empty()
}

type Deed = slide(Direction) | undo | restart | tip | clear | save | come_back

fn attempts_of(game: App) -> (List<Frozen<Attempt>>, List<Direction>) {
  (game.history.abandoned, game.game().moves)
}

fn save_and_hear(edit game: App) {
  game.hear(save_at_home(game.memory), is_unsaved: false, now: game.memory.now)
}

// The model keeps a copy of the window whose attempt is the latest, and which windows show that.
test "whatever two games do in a town, its last move, undo, restart or clearing is kept" (
  deeds: List<(Bool, Deed)>,
  is_saved_in_reverse: Bool,
) {
  set_time_limit(120s)
  var games = [opened(3), opened(3)], latest = opened(3), shows_latest = [true, true]
  for second, (is_other, deed) in deeds.first_items(30) {
    window = if is_other { 1 } else { 0 }
    if deed is :come_back { save_and_hear(edit games[1 - window]) }
    edit game = games[window]
    before = copy game
    game.hear(Contents {}, is_unsaved: false, now: Moment.from_seconds(second))
    match deed {
      :slide(direction) => game.step(direction)
      :undo => game.undo()
      :restart => game.restart()
      :tip => game.give_tip()
      :clear => game.clear(3, par: 4)
      :save => save_and_hear(edit game)
      :come_back => {
        save_and_hear(edit game)
        game = App.resume(atlas.page(3), game.memory)
      }
    }

    if deed is :come_back {
      expect game.history == latest.history
      shows_latest[window] = true
    } else if deed is :clear or attempts_of(game) != attempts_of(before) {
      latest = game
      shows_latest = [window == 0, window == 1]
    } else if game.history.present.is_tipped != before.history.present.is_tipped
        and shows_latest[window] {
      latest = game
    }
  }

  if is_saved_in_reverse { games.reverse() }
  for game in games { _ = save_at_home(game.memory) }
  expect opened(3).history == latest.history
}

test "a tip loses no move, even if the clock has stopped" {
  var player = opened(3), asker = opened(3)
  if each(false, true) { asker.step(:up) }
  player.step(:left)
  save_and_hear(edit player)
  if each(false, true) { save_and_hear(edit asker) }
  for _ in 0..each(1, 3) {
    asker.give_tip()
    if asker.game().moves.is_empty() { asker.restart() }
  }

  save_and_hear(edit asker)
  expect opened(3).game() == player.game() and not opened(3).history.present.is_tipped
}

test "a damaged file is put aside once, and mended from what the game knows" {
  _ = save_at_home(winner_of_town_1().memory)
  game = opened(2)
  Fs.files[file] = copy "rubbish".bytes
  expect load(home).is_damaged and save_at_home(game.memory).is_damaged
  expect not load(home).is_damaged and not save_at_home(game.memory).is_damaged
  expect loaded() == game.memory.known and files_put_aside() == [copy "rubbish".bytes]
}

test "a file that can't be opened is moved aside" {
  Fs.files["{file}/inside"] = [7]
  game = winner_of_town_1()
  expect load(home).is_damaged and save_at_home(game.memory).is_damaged
  expect loaded() == game.memory.known and files_put_aside() == [[7]]
}

test "a false best is put aside, and a game that hasn't tried it doesn't bring it back" {
  set_time_limit(120s)
  forged = progress_of([win_of(18, "U")])
  Fs.files[file] = ledger.encode(forged).into_bytes()
  var winner = opened(18), bystander = opened(1)
  for direction in copy winner.page.puzzle.solution { winner.step(direction) }
  expect save_at_home(winner.memory).is_damaged and not save_at_home(bystander.memory).is_damaged
  expect loaded().best(18) == winner.memory.known.best(18)
  expect files_put_aside() == [ledger.encode(forged).into_bytes()]
}

test "whatever fails during a save, no progress and no damaged line is lost" {
  _ = save_at_home(winner_of_town_1().memory)
  damaged = concat(["rubbish\n", Fs.files[file]])
  io.save(file_in(home), damaged)
  var game = opened(3)
  game.step(:left)
  simulate(() => sim.with_crashes(() => { _ = save(home, game.memory, forever) }))

  Disk.restart(Sim.below(9))
  expect loaded().best(1) is some(best) and best.has_star
  expect Fs.files.values().has(damaged)
}
