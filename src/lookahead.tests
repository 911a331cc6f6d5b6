import ./sketches { FewKeys, Hold, Stroke, note, performance_of, uniform }

test "a key has company until the last end of a long enough note on another key" (
  strokes: List<Stroke>,
  key: FewKeys,
  shortest: Hold,
) {
  notes = performance_of(strokes).notes
  company = Company(notes, shortest)
  for time in 0..=81 {
    others = notes.filter(
      held => held.key != key and held.start < time and held.end - held.start >= shortest
    )
    expect company.lasts_until(key, time) == (others.map(held => held.end).max() else 0)
  }
}

test "a note leaves tape for those that follow it too soon" {
  notes = [
    note(60, 0, 100),
    note(60, 100, 200),
    note(60, 210, 700),
    note(60, 2000, 2100),
    note(64, 2050, 2060),
    note(60, 2100, 9000),
  ]
  expect reserves(notes, uniform(8000)) == [430, 330, 0, 2000, 0, 0]
}
