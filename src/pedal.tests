import ./sketches { Hold, Onset, Stroke, note, notes_of }

fn pedalling(down: Millis, up: Millis) -> Pedalling { Pedalling { down, up } }

test "the pedal catches a release only between going down and coming up" {
  pedal = Pedal([pedalling(10, 20)])
  expect [9, 10, 11, 19, 20, 21].map(time => pedal.lets_go(time)) == [9, 10, 20, 20, 20, 21]
}

test "pedallings that overlap are one, and those that touch are two" {
  pedal = Pedal([
    pedalling(20, 30),
    pedalling(5, 20),
    pedalling(0, 10),
    pedalling(1, 2),
    pedalling(20, 20),
  ])
  expect pedal.pedallings == [pedalling(0, 20), pedalling(20, 30)]
}

test "a key that's struck while the pedal holds it is released and pressed at that instant" {
  expect sustain([note(60, 0, 10), note(60, 50, 60)], [pedalling(0, 120)]).notes
    == [note(60, 0, 50), note(60, 50, 120)]
}

test "a released key stays down for just the milliseconds in which the pedal holds it" (
  strokes: List<Stroke>,
  timings: List<(Onset, Hold)>,
) {
  written = notes_of(strokes)
  pedallings = timings.map(((down, hold)) => pedalling(down, down + hold))
  played = sustain(written, pedallings).notes
  for key in 60..=63 {
    var was_down = false
    for time in 0..150 {
      is_pedalled = pedallings.any(held => held.down < time and time < held.up)
      was_down = sketches.is_down(written, key, time) or (was_down and is_pedalled)
      expect sketches.is_down(played, key, time) == was_down
    }
  }

  expect Set.of(played.map(held => (held.key, held.start)))
    == Set.of(written.map(held => (held.key, held.start)))
}
