import ./helpers { play_of, progress_of, win_of }
import ./progress { SavedAttempt, Play, Stay }

fn sample() -> List<Entry> {
  [
    play_of(4, "UL/L/D"),
    win_of(1, "RD", has_star: true),
    :stay(Stay { town: 4, at: Moment.from_seconds(2) + 1us }),
  ]
}

test "a file of the first version is read" {
  saved = [
    `e5a5519c {"play":{"town":4,"par":20,"abandoned":[{"moves":["U","L"],"is_tipped":false},`,
    `{"moves":["L"],"is_tipped":false}],"present":{"moves":["D"],"is_tipped":false},`,
    `"changed_at":"1970-01-01T00:00:01.000Z"}}`,
    "\n",
    `a877aded {"win":{"town":1,"par":20,"moves":["R","D"],"has_star":true}}`,
    "\n",
    `594505c8 {"stay":{"town":4,"at":"1970-01-01T00:00:02.000001Z"}}`,
    "\nend\n",
  ]
  expect decode(saved.join("")) == Contents { entries: sample() }
}

test "a saved town that has had only a tip is read" {
  saved = [
    `ccf66979 {"play":{"town":3,"par":4,"abandoned":[],"present":{"moves":[],"is_tipped":true},`,
    `"tip_changed_at":"1970-01-01T00:00:01.000Z"}}`,
    "\nend\n",
  ]
  tipped = Play {
    town: 3,
    par: 4,
    present: SavedAttempt { is_tipped: true },
    changed_at: none,
    tip_changed_at: Moment.from_seconds(1),
  }

  expect decode(saved.join("")) == Contents { entries: [:play(Frozen.of(tipped))] }
}

test "any progress is read back as it was saved" (entries: List<Entry>) {
  saved = progress_of(entries)
  expect decode(encode(saved)) == Contents { entries: saved.entries() }
}

test "a time at either end of the clock is read back as it was saved" {
  saved =
    progress_of([:stay(Stay { town: 1, at: Moment.from_seconds(each(-1, 1) * 576_460_752_303) })])
  expect decode(encode(saved)) == Contents { entries: saved.entries() }
}

test "a changed byte is noticed, makes up nothing, and costs no more than the lines beside it" {
  saved = encode(progress_of(sample())).into_bytes()
  for index, byte in saved {
    for other in [byte ^ 1, byte ^ 0x20, '\n', 0, 0xff] {
      if other == byte { continue }
      var damaged = copy saved
      damaged[index] = other
      contents = decode(damaged)
      expect contents.is_damaged and contents.entries.all(entry => sample().has(entry))
      expect contents.entries.size >= if byte == '\n' { 1 } else { 2 }
    }
  }
}

test "a file that's cut short is noticed, and its whole lines are kept" {
  saved = encode(progress_of(sample())).into_bytes()
  for size in 0..saved.size {
    whole = saved[..size + 1].count(byte => byte == '\n')
    expect decode(saved[..size])
      == Contents { entries: sample().first_items(whole), is_damaged: true }
  }
}

test "a line with the right checksum still has to be an entry" {
  body = each("rubbish", `{"stay":{"town":0,"at":1}}`, `{"stay":{"town":1,"at":1,"why":2}}`)
  expect decode("{checksum(body)} {body}\n{last_line}") == Contents { is_damaged: true }
}
