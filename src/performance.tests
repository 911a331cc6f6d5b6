import ./sketches { Stroke, note, notes_of }

test "a key that's struck while it's down is held until both notes end" {
  expect Performance([note(60, 0, 90), note(60, 20, 30)]).notes
    == [note(60, 0, 20), note(60, 20, 90)]
  expect Performance([note(60, 0, 30), note(60, 0, 90)]).notes == [note(60, 0, 90)]
}

test "notes are ordered and apart, with the same keys down as were written" (
  strokes: List<Stroke>,
) {
  written = notes_of(strokes)
  notes = Performance(written).notes
  expect notes.map(held => (held.start, held.key)).is_sorted()
  for at, later in notes {
    expect notes[..at].all(earlier => earlier.key != later.key or earlier.end <= later.start)
  }

  for key in 60..=63 {
    for time in 0..140 {
      expect sketches.is_down(notes, key, time) == sketches.is_down(written, key, time)
    }
  }
}

expect Performance([]).end() == 0
expect Performance([note(60, 0, 90), note(62, 20, 30)]).end() == 90
expect seconds(61_005) == "61.005"
