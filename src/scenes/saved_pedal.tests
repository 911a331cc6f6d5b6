// Saving a song with its pedals, which mustn't catch the releases that are added.
import server/scenarios { CommandResult, read_file_bytes, run_command, write_file }
import ../main { save_uncut, with_tool, write_long_tone }
import ../sketches { chord_struck, midi_file, pedal_held, timed_track }

test "a song that's saved with its pedal gets no release that the pedal would catch"
    with scenarios {
  with_tool(() => {
    // The chord of chord.txt, held by the pedal from 0.1 s, and let go by the fingers at 0.2 s.
    // It's in hex, since the copy has to keep its running status.
    pedalled = midi_file([
      "00 903c40  00 4040  00 4340  14 b0407f  14 903c00  00 4000  00 4300  8204 b04000",
    ])
    write_file("song.mid", pedalled)
    expect run_command("stagger song.mid tones --pedal -o new.mid") == CommandResult {
      stdout: "No releases to suggest.\n\n" + run_command("cuts chord.txt tones").stdout,
    }

    expect read_file_bytes("new.mid") == pedalled
  })
}

test "a song is staggered ahead of its pedal, which is copied" with scenarios {
  with_tool(() => {
    // The pedal goes down at 0.7 s, and the fingers let go at 0.9 s.
    write_file("song.mid", midi_file([
      "00 903c41  00 4042  810c b0407f  28 803c00  00 4000  78 b04000",
    ]))
    options = "tones --pedal --drag 0"
    stdout = """
      2 releases suggested:
      key  release  press again  keep holding
      C4     0.600        0.650  E4
      E4     0.700        0.750  C4

      No notes cut short.

      """
    expect run_command("stagger song.mid {options} -o new.mid") == CommandResult { stdout }
    expect read_file_bytes("new.mid") == midi_file([
      "00 903c41  00 4042  78 803c41  0a 903c41  0a 804042  00 b0407f  0a 904042"
        + "1e 803c00  00 4000  78 b04000",
    ])
    expect run_command("cuts new.mid {options}").stdout == "No notes cut short.\n"
  })
}

// Expects new.mid to have just these events, and those of C3 and G3 held from 0 to 12 s.
fn expect_saved_chord(events: [(Int, Text)]) {
  wanted = chord_struck([48, 55], 0, 12_000) + events
  expect read_file_bytes("new.mid") == midi_file([timed_track(wanted)], 500)
}

test "a release is saved ahead of a pedal that goes down on its tick" with scenarios {
  with_tool(() => {
    _ = save_uncut(chord_struck([48, 55], 0, 12_000) + pedal_held(5000, 12_000), "--pedal")
    lifts: List<(Int, Text)> = [
      (4715, "803040"),
      (4950, "903040"),
      (5000, "803740"),
      (5235, "903740"),
    ]
    expect_saved_chord(lifts + pedal_held(5000, 12_000))
  })
}

test "a release is saved within a change of pedal that takes no time" with scenarios {
  with_tool(() => {
    write_long_tone()
    (first, second) = (pedal_held(200, 6000), pedal_held(6000, 12_000))
    song = chord_struck([48, 55], 0, 12_000) + first + second
    write_file("song.mid", midi_file([timed_track(song)], 500))
    expect run_command("stagger song.mid long --pedal -o new.mid").stdout
      .contains("1 note cut short:\nkey  pressed  runs out  released   lost\nG3 ")
    lift: List<(Int, Text)> = [(6000, "803040"), (6235, "903040")]
    expect_saved_chord(first + lift + second)
  })
}
