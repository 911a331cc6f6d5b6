import ./sketches { Stroke, note, performance_of }

test "chords, comments and lines in any order" {
  expect parse("\u{feff}# a tune\r\n1.5 0.25 F#4 # late\r\n\n0\t12 E3 C3").notes
    == [note(48, 0, 12_000), note(52, 0, 12_000), note(66, 1500, 1750)]
  expect parse("").notes.is_empty()
  expect parse("43199.999 0.001 C4").end() == 43_200_000
}

test "a comment ends with its line, even where lines end with CR alone" {
  expect parse("# a tune\r0 9 C4 # long\r10 1 D4\r").notes
    == [note(60, 0, 9000), note(62, 10_000, 11_000)]
}

test "a mistake is reported with its line" {
  expect parse("0 1 C4\n0 1") fails BadLine { number: 2, mistake: :incomplete }
  expect parse(each("x 1 C4", "-1 2 C4", "2 -1 C4", "0 0.0005 C4")) fails BadLine {
    number: 1,
    mistake: :bad_time,
  }

  expect parse([0xff, ' ', '1', ' ', 'C', '4']) fails BadLine { number: 1, mistake: :bad_time }
  expect parse("1 0 C4") fails BadLine { number: 1, mistake: :no_length }
  expect parse(each("43200 0.001 C4", "50000 1 C4")) fails BadLine { number: 1, mistake: :too_late }
  expect parse("0 1 C4 H4") fails BadLine { number: 1, mistake: :bad_key }
}

test "a pedal stands in place of a key, and holds only if it's asked to" {
  text = "0 1 C4\n0.5 1 E4 pedal # both\n1.2 1.8 pedal\n9 1 pedal"
  expect parse(text, with_pedal: true).notes == [note(60, 0, 3000), note(64, 500, 3000)]
  expect parse(text).notes == [note(60, 0, 1000), note(64, 500, 1500)]
}

test "a pedal's times are checked as a note's are" {
  with_pedal = each(false, true)
  expect parse("1 pedal", with_pedal) fails BadLine { number: 1, mistake: :incomplete }
  expect parse("-1 2 pedal", with_pedal) fails BadLine { number: 1, mistake: :bad_time }
  expect parse("1 0 pedal", with_pedal) fails BadLine { number: 1, mistake: :no_length }
  expect parse("43200 0.001 pedal", with_pedal) fails BadLine { number: 1, mistake: :too_late }
}

test "what's written reads back the same" (strokes: List<Stroke>) {
  played = performance_of(strokes)
  expect parse(write(played)).notes == played.notes
}

table Ending | text: Str {
  lf         | "\n"
  cr_lf      | "\r\n"
  cr         | "\r"
}

test "however each line ends, every note is read and every line is counted" (
  lines: List<(Stroke, Ending)>,
) {
  var text = ""
  for (stroke, ending) in lines {
    text.add("{seconds(stroke.start)} {seconds(stroke.hold)} {keys.name(stroke.key)} # a note")
    text.add(ending.text)
  }

  expect parse(text).notes == performance_of(lines.map(line => line.0)).notes
  expect parse(text + "oops") fails BadLine { number: lines.size + 1, mistake: :incomplete }
}
