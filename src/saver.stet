// Saves progress in the background, and brings back what other games have saved.
import cores
import system
import tasks
import ./app { App }
import ./ledger { Contents }
import ./memory { Memory }
import ./store

// How often it looks for something to save or to read. A move has to be safe within a second.
const pace = 200ms

// How long a save waits behind another game's, before the player is told and it's tried again.
const time_for_turn = 2s

// This is woken when there's something new to show.
pub const news = tasks.Notify.new()

// What the game and the saver leave for each other.
pub type Desk { posted: Memory? = none, found: Contents = Contents {}, is_failing: Bool = false }

pub locked port Saver = Desk { post, posted, report, take_report }

pub fn Desk.new() -> Desk { Desk {} }

fn Desk.post(edit self, memory: Memory) {
  if @posted?.version != memory.version { @posted = memory }
}

fn Desk.posted(self) -> Memory? { @posted }

// `found` is none if the save failed.
fn Desk.report(edit self, take found: Contents?) {
  was_failing = replace(edit @is_failing, found is none)
  if found is some(contents) {
    @found.entries.append(contents.entries)
    @found.is_damaged = @found.is_damaged or contents.is_damaged
  }

  if @is_failing != was_failing or @found != Contents {} { news.wake_all() }
}

fn Desk.take_report(edit self) -> (Contents, Bool) {
  (replace(edit @found, Contents {}), @is_failing)
}

// Runs one pass of the view, with the latest news and the time, and posts what it changed.
pub fn around(edit app: App, pass: fn(edit App)) {
  (found, is_failing) = Saver.take_report()
  app.hear(found, is_failing, Clock.now())
  pass(edit app)
  Saver.post(app.memory)
}

// Saves until it's canceled. It has a thread of its own, so that a slow disk doesn't hold up the
// keys, and a tip or a town that's being built doesn't hold up a save.
pub fn run(folder: Path?) {
  cores.each(2, core => if core == 1 { keep_saving(folder) })
}

fn keep_saving(folder: Path?) {
  var done: (Int, system.Stat?)? = none
  while tasks.sleep(pace) is :woke {
    memory = Saver.posted() else continue

    // This is read first, so that another game's save just after this one isn't missed.
    state = (memory.version, folder.map(it => store.stat(it)) else none)
    if state == done { continue }
    found = try_save(folder, memory, time_for_turn)
    done = if found is none { none } else { state }
    Saver.report(found)
  }
}

// Returns what this game doesn't know yet, or none if the save failed.
pub fn try_save(folder: Path?, memory: Memory, patience: Duration) -> Contents? {
  var found = store.save(try folder, memory, patience) catch _ { return none }
  found.entries.retain(entry => memory.known.lacks(entry))
  found
}
