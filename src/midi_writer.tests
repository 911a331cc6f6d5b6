import ./choice { Channels, Choice, Tracks }
import ./performance { max_millis }
import ./sketches { Stroke, from_hex, midi_file, note, performance_of }

test "a score becomes one track, with releases before presses" {
  file = write(Performance([note(64, 0, 200), note(60, 200, 201), note(64, 200, 20_000)]))
  wanted = "4d546864 00000006 0000 0001 01f4  4d54726b 00000026  00 ff5103 07a120"
    + "00 904050  8148 804050  00 903c50  00 904050  01 803c50  819a57 804050  00 ff2f00"
  expect file == from_hex(wanted)
}

test "a score reads back from MIDI as it was" (strokes: List<Stroke>) {
  played = performance_of(strokes)
  expect midi.parse(write(played)).played.notes == played.notes
}

test "waits of every size read back" {
  end = each(127, 128, 16_383, 16_384, 2_097_151, 2_097_152, max_millis)
  expect midi.parse(write(Performance([note(0, 0, end)]))).played.notes == [note(0, 0, end)]
}

// Lifts C4. With `midi_file`'s ticks, that's from tick 10 to tick 20.
const c4_lift = Lift { key: 60, release: 50, press: 100, anchor: 64 }

fn with_c4_lifted(tracks: [Str], chosen: Choice = Choice {}) -> List<u8> {
  revise(midi.parse(midi_file(tracks), chosen), [c4_lift])
}

test "a lift splits the waits, follows the events at its ticks, and restores a running status" {
  expect with_c4_lifted(["00 923c21  00 4022  0a b2407f  05 ff0101 41  00 4000  8100 823c00"])
    == midi_file([
      "00 923c21  00 4022  0a b2407f  00 823c21  05 ff0101 41  00 b24000  05 923c21  7b 823c00",
    ])
}

test "every chosen note that holds the key is released, and pressed again if it has time left" {
  chosen = Choice { tracks: Tracks { numbers: [1, 2, 3] }, channels: Channels { numbers: [1, 2] } }
  others = ["00 923c03  28 3c00", "00 903c04  28 3c00"]
  expect with_c4_lifted(["00 903c01  28 3c00", "00 913c02  14 3c00"] + others, chosen) == midi_file(
    ["00 903c01  0a 803c01  0a 903c01  14 3c00", "00 913c02  0a 813c02  0a 913c00"] + others
  )
}

test "a key that was struck twice is released twice, and each note keeps its velocity and end" {
  expect with_c4_lifted(["00 903c01  02 3c02  1c 3c00  0a 3c00"]) == midi_file([
    "00 903c01  02 3c02  08 803c01  00 803c02  0a 903c01  00 903c02  0a 3c00  0a 3c00",
  ])
}

test "a note that's never released is pressed again, and one that it ended is left alone" {
  expect with_c4_lifted(["00 903c01  02 3c02  26 ff2f00"])
    == midi_file(["00 903c01  02 3c02  08 803c02  0a 903c02  14 ff2f00"])
}

test "bytes that mean nothing here are kept" {
  // A long header, a chunk of another kind, a padded wait, and bytes after the track and the file.
  opening = "4d546864 00000008 0000 0001 0064 abcd  58595a5a 00000001 ee  4d54726b"
  file = from_hex("{opening} 0000000e  808000 903c01  28 ff2f00 00 903e40  1234")
  song = midi.parse(file)
  expect revise(song, []) == file
  expect revise(song, [c4_lift]) == from_hex(
    "{opening} 00000016  808000 903c01  0a 803c01  0a 903c01  14 ff2f00 00 903e40  1234"
  )
}
