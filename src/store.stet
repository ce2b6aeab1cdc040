// The folder that progress is saved in, which several games may be using at once.
import crc
import file_details
import io
import settings
import ./ledger { Contents }
import ./memory { Memory }

// Returns none if there's no home folder.
pub fn folder() -> Path? {
  settings.path("HOME/.grit-sack") catch _ { none }
}

fn file_in(folder: Path) -> Path { "{folder}/progress" }

fn read_file(folder: Path) -> List<u8> {
  // Reading a named pipe would wait for ever.
  if stat(folder) is some(found) and found.kind is not :file {
    fail io.error(file_in(folder), :not_file)
  }

  io.read(file_in(folder))
}

// It takes no lock, since a save replaces the whole file at once.
pub fn load(folder: Path) -> Contents {
  saved = read_file(folder) catch e {
    return Contents { is_damaged: e.reason is not :missing | :not_folder }
  }

  ledger.decode(saved)
}

// This differs after any game has saved.
pub fn stat(folder: Path) -> io.Stat? {
  io.stat(file_in(folder)) catch _ { none }
}

// Adds this game's changes to what the file holds by now, and leaves what it then holds in `found`.
// Any damage is marked there even if it goes on to fail, since the next try may not meet it again.
// It fails if other games' saves keep it waiting for all of `patience`.
pub fn save(folder: Path, memory: Memory, edit found: Contents, patience: Duration = forever) {
  if not io.exists(folder) {
    file_details.make_folder(folder, 0o777) catch io.Error { reason: :exists, .. } {}
  }

  _lock = io.lock("{folder}/", patience)
  saved: List<u8>? = read_file(folder) catch e {
    match e.reason {
      :missing => {}
      :denied | :not_file => {
        found.is_damaged = true
        io.rename_new(file_in(folder), "{folder}/unreadable-{Clock.now().micros()}")
      }
      else => fail e
    }

    none
  }

  held = saved.map(bytes => ledger.decode(bytes)) else Contents {}
  is_damaged = held.is_damaged or held.entries.any(entry => memory.rejected.has(entry))

  // A copy is named by what's in it, so that trying again doesn't make another.
  if is_damaged and saved is some(bytes) {
    found.is_damaged = true
    io.save("{folder}/damaged-{crc.crc64(0, bytes).hex(16)}", bytes)
  }

  merged = memory.merged_with(held.entries, is_whole: saved is not none and not held.is_damaged)
  text = ledger.encode(merged)
  if saved != text.bytes { io.save(file_in(folder), text) }
  found.entries = merged.entries()
}
