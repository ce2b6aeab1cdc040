// The folder that progress is saved in, which several games may be using at once.
import crc
import file_details
import io
import settings
import ./ledger { Contents }
import ./memory { Memory }
import ./progress { Entry }

// What came of a save. `found` has all that the file then holds, unless the save failed. It tells
// of any damage even then, since the next try may not meet that again.
pub data Report { found: Contents = Contents {}, is_unsaved: Bool = false }

// Returns none if there's no home folder.
pub fn folder() -> Path? {
  settings.path("HOME/.grit-sack") catch _ { none }
}

fn file_in(folder: Path) -> Path { "{folder}/progress" }

fn read_file(folder: Path) -> List<u8> {
  // Reading a named pipe would wait for ever.
  if stat(folder) is some(found) and found.kind is not :file {
    fail io.error(file_in(folder), :not_file)
  }

  io.read(file_in(folder))
}

// It takes no lock, since a save replaces the whole file at once.
pub fn load(folder: Path) -> Contents {
  saved = read_file(folder) catch e {
    return Contents { is_damaged: e.reason is not :missing | :not_folder }
  }

  ledger.decode(saved)
}

// This differs after any game has saved.
pub fn stat(folder: Path) -> io.Stat? {
  io.stat(file_in(folder)) catch _ { none }
}

// Adds this game's changes to what the file holds by now. It gives up if other games' saves keep it
// waiting for all of `patience`.
pub fn save(folder: Path, memory: Memory, patience: Duration) -> Report {
  var found = Contents {}
  {
    _lock = take_turn(folder, patience)
    existing = examine(folder)
    found.is_damaged = existing.is_damaged(memory)
    if found.is_damaged { put_aside(folder, existing) }
    found.entries = write_merged(folder, existing, memory)
  } catch _ {
    return Report { found, is_unsaved: true }
  }

  Report { found }
}

// No other game saves until the lock is dropped.
fn take_turn(folder: Path, patience: Duration) -> io.Lock {
  if not io.exists(folder) {
    file_details.make_folder(folder, 0o777) catch io.Error { reason: :exists, .. } {}
  }

  io.lock("{folder}/", patience)
}

// The file that a save is about to replace.
type Existing = missing | unreadable | readable(bytes: List<u8>, contents: Contents)

fn examine(folder: Path) -> Existing {
  bytes = read_file(folder) catch e {
    match e.reason {
      :missing => return :missing
      :denied | :not_file => return :unreadable
      else => fail e
    }
  }

  contents = ledger.decode(bytes)
  :readable(bytes, contents)
}

// An entry that this game has found not to fit its town counts as damage too.
fn Existing.is_damaged(self, memory: Memory) -> Bool {
  match self {
    :missing => false
    :unreadable => true
    :readable(_, contents) =>
      contents.is_damaged or contents.entries.any(entry => memory.rejected.has(entry))
  }
}

fn put_aside(folder: Path, existing: Existing) {
  match existing {
    :missing => {}
    :unreadable => io.rename_new(file_in(folder), "{folder}/unreadable-{Clock.now().micros()}")
    // A copy is named by what's in it, so that trying again doesn't make another.
    :readable(bytes, _) => io.save("{folder}/damaged-{crc.crc64(0, bytes).hex(16)}", bytes)
  }
}

// Returns the entries that the file then holds.
fn write_merged(folder: Path, existing: Existing, memory: Memory) -> List<Entry> {
  merged = match existing {
    :readable(_, contents) =>
      memory.merged_with(contents.entries, is_whole: not contents.is_damaged)
    :missing | :unreadable => memory.merged_with([], is_whole: false)
  }

  text = ledger.encode(merged)
  is_up_to_date = existing is :readable(bytes, _) and bytes == text.bytes
  if not is_up_to_date { io.save(file_in(folder), text) }
  merged.entries()
}
