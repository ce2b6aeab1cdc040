// Saves progress in the background, and brings back what other games have saved.
import cores
import system
import tasks
import ./app { App }
import ./ledger { Contents }
import ./memory { Memory }
import ./store { Report }

// How often it looks for something to save or to read. A move has to be safe within a second.
const pace = 200ms

// How long a save waits behind another game's, before the player is told and it's tried again.
const time_for_turn = 2s

// The last save gets no second try, so it waits much longer behind another game's than the rest do.
const time_for_last_turn = 30s

// How long the save before Ctrl-Z may take in all. The game has to be suspended within five
// seconds, and a tip may have kept the key waiting for two of those.
const time_to_wind_up = 3s

// This is woken when there's something new to show.
pub const news = tasks.Notify.new()

// The game moves the saver from `working` to `winding_up`, and later back from `resting`. While
// it's resting it holds no lock, so the game can be suspended without holding up another.
type Phase = working | winding_up | resting

const phase_changed = tasks.Notify.new()

// What the game and the saver leave for each other.
pub type Desk {
  // What's to be saved.
  posted: Memory,
  // All that the saves have found since the game last asked, and whether the latest one failed.
  unheard: Report = Report {},
  phase: Phase = :working,
}

pub locked port Saver = Desk { post, posted, report, take_report, phase, set_phase }

pub fn Desk.new(take memory: Memory) -> Desk { Desk { posted: memory } }

fn Desk.post(edit self, memory: Memory) {
  if @posted.version != memory.version { @posted = memory }
}

fn Desk.posted(self) -> Memory { @posted }

fn Desk.report(edit self, take latest: Report) {
  was_unsaved = replace(edit @unheard.is_unsaved, latest.is_unsaved)
  edit found = @unheard.found
  found.entries.append(latest.found.entries)
  found.is_damaged = found.is_damaged or latest.found.is_damaged
  if @unheard != Report { is_unsaved: was_unsaved } { news.wake_all() }
}

fn Desk.take_report(edit self) -> Report {
  Report { found: replace(edit @unheard.found, Contents {}), is_unsaved: @unheard.is_unsaved }
}

fn Desk.phase(self) -> Phase { @phase }

fn Desk.set_phase(edit self, phase: Phase) {
  @phase = phase
  phase_changed.wake_all()
}

// Gives the game what the saver has found, and the time to stamp its next change with.
pub fn deliver_report(edit app: App) {
  report = Saver.take_report()
  app.hear(report.found, report.is_unsaved, Clock.now())
}

// Saves until it's canceled. It has a thread of its own, so that a slow disk doesn't hold up the
// keys, and a tip or a town that's being built doesn't hold up a save.
pub fn run(folder: Path?) {
  // Core 0 is the calling thread, which the view needs, so it takes a second core to get another.
  // A task would share the view's thread, and `cores.compute` can't use files.
  cores.each(2, core => if core == 1 { keep_saving(folder) })
}

// Has the saver try once more to save what was posted, and keeps it at rest during `suspend`. If
// the task is canceled first, it returns none without calling that.
pub fn rest_during<R: Owned>(suspend: fn() -> R) -> R? {
  Saver.set_phase(:winding_up)
  if not phase_changed.wait_until(() => Saver.phase() is :resting) { return none }
  outcome = suspend()
  Saver.set_phase(:working)
  outcome
}

// What a save began from. While neither changes, there's nothing to save or to read.
data Mark { version: Int, file: system.Stat? }

fn keep_saving(folder: Path?) {
  var saved: Mark? = none
  loop {
    tasks.cancel_when(
      () => while tasks.sleep(pace) is :woke { saved = catch_up(folder, saved, time_for_turn) },
      () => _ = phase_changed.wait_until(() => Saver.phase() is :winding_up),
    )

    if tasks.is_canceled() { return }

    // The patience covers only the wait for another game, and the limit covers the disk too.
    saved = tasks.limit_waits(time_to_wind_up, () => catch_up(folder, saved, time_to_wind_up))
    Saver.set_phase(:resting)
    _ = phase_changed.wait_until(() => Saver.phase() is not :resting)
  }
}

// Saves if anything has changed since `saved`. Returns the new mark, or none if the save failed. A
// cancel or a time limit ends it at once and frees the folder's lock, even if the disk is slow to
// answer.
fn catch_up(folder: Path?, saved: Mark?, patience: Duration) -> Mark? {
  memory = Saver.posted()
  cores.without_blocking(() => {
    // This is read first, so that another game's save just after this one isn't missed.
    mark = Mark { version: memory.version, file: folder.map(it => store.stat(it)) else none }
    if mark == saved or save_and_report(folder, memory, patience) { some(mark) } else { none }
  }) catch _ {
    none
  }
}

// Makes the last save, once `run` has ended, and tells the game of all that it hasn't heard yet.
pub fn finish(edit app: App, folder: Path?) {
  _ = save_and_report(folder, app.memory, time_for_last_turn)
  deliver_report(edit app)
}

// Reports only what this game doesn't know yet. Returns whether the save worked.
fn save_and_report(folder: Path?, memory: Memory, patience: Duration) -> Bool {
  var report = if folder is some(path) {
    store.save(path, memory, patience)
  } else {
    Report { is_unsaved: true }
  }

  report.found.entries.retain(entry => memory.known.lacks(entry))
  Saver.report(report)
  not report.is_unsaved
}
