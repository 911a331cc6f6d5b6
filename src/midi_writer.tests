import codec
import ./performance { max_millis }
import ./sketches { Stroke, note, performance_of }

test "a score becomes one track, with releases before presses" {
  file = write(Performance([note(64, 0, 200), note(60, 200, 201), note(64, 200, 20_000)]))
  wanted = "4d546864 00000006 0000 0001 01f4  4d54726b 00000026  00 ff5103 07a120"
    + "00 904050  8148 804050  00 903c50  00 904050  01 803c50  819a57 804050  00 ff2f00"
  expect codec.hex(file) == wanted.replace(" ", "")
}

test "a score reads back from MIDI as it was" (strokes: List<Stroke>) {
  played = performance_of(strokes)
  expect midi.parse(write(played)).played.notes == played.notes
}

test "waits of every size read back" {
  end = each(127, 128, 16_383, 16_384, 2_097_151, 2_097_152, max_millis)
  expect midi.parse(write(Performance([note(0, 0, end)]))).played.notes == [note(0, 0, end)]
}
