// Saves progress in the background, and brings back what other games have saved.
import cores
import system
import tasks
import ./app { App }
import ./ledger { Contents }
import ./memory { Memory }
import ./store { Report }

// How often it looks for something to save or to read. A move has to be safe within a second.
const pace = 200ms

// How long a save waits behind another game's, before the player is told and it's tried again.
const time_for_turn = 2s

// The last save gets no second try, so it waits much longer behind another game's than the rest do.
const time_for_last_turn = 30s

// How long the save before Ctrl-Z may take in all. The game has to be suspended within five
// seconds, and a tip may have kept the key waiting for two of those.
const time_to_wind_up = 3s

// This is woken when there's something new to show.
pub const news = tasks.Notify.new()

// The game moves the saver from `working` to `winding_up`, and later back from `resting`. While
// it's resting it holds no lock, so the game can be suspended without holding up another.
type Phase = working | winding_up | resting

const phase_changed = tasks.Notify.new()

// What the game and the saver leave for each other.
pub type Desk {
  posted: Memory? = none,
  found: Contents = Contents {},
  is_failing: Bool = false,
  phase: Phase = :working,
}

pub locked port Saver = Desk { post, posted, report, take_report, phase, set_phase }

pub fn Desk.new() -> Desk { Desk {} }

fn Desk.post(edit self, memory: Memory) {
  if @posted?.version != memory.version { @posted = memory }
}

fn Desk.posted(self) -> Memory? { @posted }

fn Desk.report(edit self, take found: Contents, is_failing: Bool) {
  was_failing = replace(edit @is_failing, is_failing)
  @found.entries.append(found.entries)
  @found.is_damaged = @found.is_damaged or found.is_damaged
  if @is_failing != was_failing or @found != Contents {} { news.wake_all() }
}

fn Desk.take_report(edit self) -> (Contents, Bool) {
  (replace(edit @found, Contents {}), @is_failing)
}

fn Desk.phase(self) -> Phase { @phase }

fn Desk.set_phase(edit self, phase: Phase) {
  @phase = phase
  phase_changed.wake_all()
}

fn tell_news(edit app: App) {
  (found, is_failing) = Saver.take_report()
  app.hear(found, is_failing, Clock.now())
}

// Runs one pass of the view, with the latest news and the time, and posts what it changed.
pub fn around(edit app: App, pass: fn(edit App)) {
  tell_news(edit app)
  pass(edit app)
  Saver.post(app.memory)
}

// Saves until it's canceled. It has a thread of its own, so that a slow disk doesn't hold up the
// keys, and a tip or a town that's being built doesn't hold up a save.
pub fn run(folder: Path?) {
  cores.each(2, core => if core == 1 { keep_saving(folder) })
}

// Has the saver try once more to save what was posted, and keeps it at rest during `suspend`. If
// the task is canceled first, it returns none without calling that.
pub fn rest_during<R: Owned>(suspend: fn() -> R) -> R? {
  Saver.set_phase(:winding_up)
  if not phase_changed.wait_until(() => Saver.phase() is :resting) { return none }
  outcome = suspend()
  Saver.set_phase(:working)
  outcome
}

// What a save began from. While neither changes, there's nothing to save or to read.
data Mark { version: Int, file: system.Stat? }

fn keep_saving(folder: Path?) {
  var done: Mark? = none
  loop {
    tasks.cancel_when(
      () => while tasks.sleep(pace) is :woke { done = catch_up(folder, done, time_for_turn) },
      () => _ = phase_changed.wait_until(() => Saver.phase() is :winding_up),
    )

    if tasks.is_canceled() { return }
    done = tasks.limit_waits(time_to_wind_up, () => catch_up(folder, done, forever))
    Saver.set_phase(:resting)
    _ = phase_changed.wait_until(() => Saver.phase() is not :resting)
  }
}

// Saves if anything has changed since `done`, and returns none if that fails. A cancel or a time
// limit ends it at once and frees the folder's lock, even if the disk is slow to answer.
fn catch_up(folder: Path?, done: Mark?, patience: Duration) -> Mark? {
  memory = try Saver.posted()
  cores.without_blocking(() => {
    // This is read first, so that another game's save just after this one isn't missed.
    mark = Mark { version: memory.version, file: folder.map(it => store.stat(it)) else none }
    if mark == done or try_save(folder, memory, patience) { some(mark) } else { none }
  }) catch _ {
    none
  }
}

// Makes the last save, once `run` has ended, and tells the game of all that it hasn't heard yet.
pub fn finish(edit app: App, folder: Path?) {
  _ = try_save(folder, app.memory, time_for_last_turn)
  tell_news(edit app)
}

// Reports what this game doesn't know yet, and returns whether the save worked.
fn try_save(folder: Path?, memory: Memory, patience: Duration) -> Bool {
  var report = folder.map(path => store.save(path, memory, patience))
    else Report { is_unsaved: true }
  report.found.entries.retain(entry => memory.known.lacks(entry))
  is_saved = not report.is_unsaved
  Saver.report(report.found, is_failing: report.is_unsaved)
  is_saved
}
