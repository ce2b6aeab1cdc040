// The saved form of progress. Each entry has a line, with a checksum and then its JSON, so that
// damage costs only the lines that it touches.
import crc
import json
import ./progress { Entry, Progress }

// This shows that the file hasn't been cut short between two lines.
const last_line = "end\n"

fn checksum(body: [u8]) -> Text { crc.crc32(0, body).hex(8) }

pub fn encode(progress: Progress) -> Text {
  var text = ""
  for entry in progress.entries() {
    body = json.encode(entry)
    text.add("{checksum(body)} {body}\n")
  }

  text + last_line
}

// `entries` are those that could be read. It's still to be seen whether they fit their towns.
pub data Contents { entries: List<Entry> = [], is_damaged: Bool = false }

pub fn decode(saved: [u8]) -> Contents {
  lines = saved.strip_suffix(last_line)
  var contents = Contents { is_damaged: lines is none }
  for line in (lines else saved).split('\n') {
    if line.is_empty() { continue }
    match decode_line(line) {
      some(entry) => contents.entries.push(entry)
      none => contents.is_damaged = true
    }
  }

  contents
}

fn decode_line(line: [u8]) -> Entry? {
  (sum, some(body)) = line.cut(' ') else return none
  if sum != checksum(body).bytes { return none }
  json.decode_saved<Entry>(body) catch _ { none }
}
