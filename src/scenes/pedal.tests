// What the sustain pedal holds, with --pedal.
import server/scenarios { CommandResult, read_file_bytes, run_command, write_file }
import ../main { refusal, with_tool, write_high_tone }
import ../sketches { chord_struck, midi_file, pedal_held, timed_track }

test "with --pedal, a score's pedal holds its keys" with scenarios {
  with_tool(() => {
    write_high_tone()
    write_file("chord.txt", "0 0.5 C3 G3\n0.1 11.9 pedal\n")
    stdout = """
      2 notes cut short:
      key  pressed  runs out  released   lost
      C3     0.000     8.016    12.000  3.984
      G3     0.000     8.016    12.000  3.984

      """
    expect run_command("cuts chord.txt high --pedal") == CommandResult { stdout }
    expect run_command("cuts chord.txt high") == CommandResult { stdout: "No notes cut short.\n" }
  })
}

test "the pedal catches a release only if it went down earlier" with scenarios {
  with_tool(() => {
    write_high_tone()
    write_file("edges.txt", "0 1 C3\n0.5 0.501 E3\n1 10 pedal\n2 12 G3\n")
    stdout = """
      2 notes cut short:
      key  pressed  runs out  released   lost
      E3     0.500     8.514    11.000  2.486
      G3     2.000    10.013    14.000  3.987

      """
    expect run_command("cuts edges.txt high --pedal") == CommandResult { stdout }
  })
}

test "changing the pedal lets the old notes go, but overlapping it doesn't" with scenarios {
  with_tool(() => {
    write_high_tone()
    write_file(
      "changes.txt",
      "0 6 pedal\n6 6 pedal\n0 1 C3\n3 3 E3\n7 1 G3\n20 6 pedal\n25 6 pedal\n21 1 A3\n",
    )
    stdout = """
      4 notes cut short:
      key  pressed  runs out  released   lost
      C3     0.000     2.000     6.000  4.000
      E3     3.000     5.000     6.000  1.000
      G3     7.000     9.000    12.000  3.000
      A3    21.000    23.000    31.000  8.000

      """
    expect run_command("cuts changes.txt high --pedal --strip 2") == CommandResult { stdout }
  })
}

test "a key that's struck again under the pedal has no time to rewind" with scenarios {
  with_tool(() => {
    write_high_tone()
    write_file("again.txt", "0 12 pedal\n0 1 C3\n5 1 C3\n")
    stdout = """
      1 note cut short:
      key  pressed  runs out  released   lost
      C3     5.000     8.000    12.000  4.000

      """
    expect run_command("cuts again.txt high --pedal") == CommandResult { stdout }
  })
}

test "a bad pedal is named, and nothing is written" with scenarios {
  with_tool(() => {
    write_file("bad.txt", "0 1 C3\n0.5 0 pedal\n")
    expect run_command("render bad.txt tones --pedal -o out.wav")
      == refusal("bad.txt: line 2: a note's length can't be 0")
    expect read_file_bytes("out.wav") is none
  })
}

test "a pedalled score is saved with its notes as they were played" with scenarios {
  with_tool(() => {
    write_high_tone()
    write_file("short.txt", "0 1 C3 G3\n0.5 4 pedal\n")
    expect run_command("stagger short.txt high --pedal -o out.mid")
      == CommandResult { stdout: "No releases to suggest.\n\nNo notes cut short.\n" }
    stdout = """
      2 notes cut short:
      key  pressed  runs out  released   lost
      C3     0.000     2.004     4.500  2.496
      G3     0.000     2.004     4.500  2.496

      """
    expect run_command("cuts out.mid high --strip 2") == CommandResult { stdout }
  })
}

test "a pedalled chord is played, staggered and saved like one that's held" with scenarios {
  command = each("render", "stagger", "stagger --midi")
  with_tool(() => {
    write_file("pedalled.txt", "0 0.2 C4 E4 G4\n0.1 1.4 pedal\n3 1 pedal\n")
    expect run_command("{command} pedalled.txt tones --pedal -o got")
      == run_command("{command} chord.txt tones -o wanted")
    expect read_file_bytes("got") == read_file_bytes("wanted")
  })
}

test "with --pedal, a song's pedalled chord plays like one that's held" with scenarios {
  command = each("render", "stagger")
  with_tool(() => {
    // The chord of chord.txt, held by the pedal from 0.1 s, and let go by the fingers at 0.2 s.
    events = chord_struck([60, 64, 67], 0, 200) + pedal_held(100, 1500)
    write_file("song.mid", midi_file([timed_track(events)], ticks_per_beat: 500))
    expect run_command("cuts song.mid tones").stdout == "No notes cut short.\n"
    expect run_command("cuts song.mid tones --pedal") == run_command("cuts chord.txt tones")
    expect run_command("{command} song.mid tones --pedal --drag 0 -o got")
      == run_command("{command} chord.txt tones --drag 0 -o wanted")
    expect read_file_bytes("got") == read_file_bytes("wanted")
  })
}
