// Saving suggestions as MIDI. For a song that has pedals, see saved_pedal.tests.
import server/scenarios { CommandResult, read_file_bytes, run_command, write_file }
import ../main { refusal, with_tool, write_high_tone }
import ../sketches { midi_file }

test "only the end of the output's name asks for MIDI" with scenarios {
  with_tool(() => {
    for (name, opening) in [
      ("a.mid", "MThd"),
      ("b.MiDi", "MThd"),
      ("c.mid.txt", "#"),
      ("amid", "#"),
    ] {
      expect run_command("stagger chord.txt tones -o {name}").exit_code == 0
      expect read_file_bytes(name)?.starts_with(opening) == true
    }
  })
}

test "--midi saves MIDI under any name, even with nothing to suggest" with scenarios {
  with_tool(() => {
    write_high_tone()
    write_file("lone.txt", "0 10 C3\n10 1 G3\n")
    cuts = """
      1 note cut short:
      key  pressed  runs out  released   lost
      C3     0.000     8.000    10.000  2.000

      """
    expect run_command("stagger lone.txt high --midi -o saved")
      == CommandResult { stdout: "No releases to suggest.\n\n{cuts}" }
    expect run_command("cuts saved high --channel 1") == CommandResult { stdout: cuts }
    expect run_command("cuts lone.txt high --track 1")
      == refusal("lone.txt: choosing a track or a channel needs a MIDI file")
    expect run_command("cuts saved high --channel 1,10").exit_code == 2
    expect run_command("stagger lone.txt high --midi").exit_code == 2
  })
}

test "a score that's saved as MIDI has the revised notes" with scenarios {
  with_tool(() => {
    write_high_tone()
    write_file("chord.txt", "0 12 C3 G3\n2 1.5 C4\n")
    suggestions = """
      2 releases suggested:
      key  release  press again  keep holding
      C3     7.733        7.968  G3
      G3     8.018        8.253  C3

      No notes cut short.

      """
    expect run_command("stagger chord.txt high -o out.MID") == CommandResult { stdout: suggestions }

    cuts = """
      5 notes cut short:
      key  pressed  runs out  released   lost
      C3     0.000     1.002     7.733  6.731
      G3     0.000     1.002     8.018  7.016
      C4     2.000     3.000     3.500  0.500
      C3     7.968     8.969    12.000  3.031
      G3     8.253     9.254    12.000  2.746

      """
    expect run_command("cuts out.MID high --track 1 --channel 1,2 --strip 1")
      == CommandResult { stdout: cuts }
    expect run_command("stagger out.MID high --channel 2 -o again.mid")
      == refusal("out.MID: the chosen part has no notes")
    expect run_command("render out.MID high --track 1,2 -o out.wav")
      == refusal("out.MID: it has no track 2")
    expect read_file_bytes("again.mid") is none and read_file_bytes("out.wav") is none
  })
}

test "a song is saved with releases in the chosen part alone" with scenarios {
  with_tool(() => {
    // A tick is 10 ms. For 1.5 s, track 2 holds C4 and E4, track 3 holds G4 and track 4 a drum.
    write_file("song.mid", midi_file([
      "00 ff5103 0f4240",
      "00 903c40  00 914041  8116 803c00  00 814000",
      "00 914342  8116 4300",
      "00 992440  8116 2400",
    ]))
    options = "tones --track 2 --drag 0"
    stdout = """
      2 releases suggested:
      key  release  press again  keep holding
      C4     0.900        0.950  E4
      E4     1.000        1.050  C4

      No notes cut short.

      """
    expect run_command("stagger song.mid {options} -o new.mid") == CommandResult { stdout }
    expect read_file_bytes("new.mid") == midi_file([
      "00 ff5103 0f4240",
      "00 903c40  00 914041  5a 803c40  05 903c40  05 814041  05 914041  2d 803c00  00 814000",
      "00 914342  8116 4300",
      "00 992440  8116 2400",
    ])

    // Now there's nothing to suggest.
    expect run_command("stagger new.mid {options} -o copy.mid").exit_code == 0
    expect read_file_bytes("copy.mid") == read_file_bytes("new.mid")
  })
}
