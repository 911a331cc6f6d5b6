import ./sketches { note }

test "two keys take turns to hold a chord" {
  var revision = Revision(Performance([note(60, 0, 100), note(64, 0, 100)]))
  revision.lift(0, 1, 30, 40)
  revision.lift(1, 2, 50, 60)
  expect revision.notes == [note(60, 0, 30), note(64, 0, 50), note(60, 40, 100), note(64, 60, 100)]
  expect revision.lifts == [
    Lift { key: 60, release: 30, press: 40, anchor: 64 },
    Lift { key: 64, release: 50, press: 60, anchor: 60 },
  ]
}
