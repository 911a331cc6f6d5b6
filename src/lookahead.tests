import ./sketches { FewKeys, Hold, Stroke, performance_of }

test "company matches a search of every note" (
  strokes: List<Stroke>,
  key: FewKeys,
  shortest: Hold,
) {
  notes = performance_of(strokes).notes
  company = Company(notes, shortest)
  for time in 0..=81 {
    others = notes.filter(
      note => note.key != key and note.start < time and note.end - note.start >= shortest
    )
    expect company.lasts_until(key, time) == (others.map(note => note.end).max() else 0)
  }
}
