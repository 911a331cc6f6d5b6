// What `stagger` suggests for chords, including those that have run out.
import server/scenarios { CommandResult, read_file, run_command, write_file }
import ../keys
import ../main { Loss, run_stagger, saved_notes, with_tool, write_high_tone, write_long_tone }
import ../performance { Note, seconds }
import ../sketches {
  Stroke, chord_struck, is_down, midi_file, notes_of, one_beat_a_second, struck, timed_track,
}

test "stagger prints its suggestions, and writes a score that isn't cut" with scenarios {
  with_tool(() => {
    stdout = """
      3 releases suggested:
      key  release  press again  keep holding
      C4     0.800        0.850  E4
      E4     0.900        0.950  C4
      G4     1.000        1.050  C4

      No notes cut short.

      """
    expect run_command("stagger chord.txt tones --drag 0 -o new.txt") == CommandResult { stdout }
    expect run_command("cuts new.txt tones --drag 0").stdout == "No notes cut short.\n"
    expect read_file("new.txt") == """
      # start length key
      0.000 0.800 C4
      0.000 0.900 E4
      0.000 1.000 G4
      0.850 0.650 C4
      0.950 0.550 E4
      1.050 0.450 G4

      """
  })
}

test "following the printed suggestions gives the saved score, and the printed cuts" (
  strokes: List<Stroke>,
) with scenarios {
  written =
    notes_of(strokes) + [Note { key: 60, start: 0, end: 50 }, Note { key: 64, start: 0, end: 50 }]
  with_tool(() => {
    lines = written.map(
      note => "{seconds(note.start)} {seconds(note.end - note.start)} {keys.name(note.key)}"
    )
    write_file("piece.txt", lines.join("\n"))
    keyboard = "tones --strip 0.02 --spring 4 --drag 10"
    printed = run_stagger("piece.txt {keyboard} --pace 0.002 -o new.txt")
    expect printed.still_cut == run_command("cuts new.txt {keyboard}").stdout

    saved = saved_notes("new.txt")
    for suggestion in printed.suggestions {
      gap = suggestion.gap
      expect saved.any(
        held => held.key == suggestion.anchor and held.start < gap.start and gap.end <= held.end
      )
    }

    lifted = printed.suggestions.map(suggestion => suggestion.gap)
    for key in 60..=64 {
      for time in 0..140 {
        expect is_down(saved, key, time)
          == (is_down(written, key, time) and not is_down(lifted, key, time))
      }
    }
  })
}

// examples/hymn.txt, at 96 ticks a beat and 60 beats a minute.
fn hymn() -> List<u8> {
  chords = chord_struck([48, 55, 64], 0, 1152) + chord_struck([48, 57, 65], 1162, 1834)
  tune = [
    (67, 192, 336),
    (72, 336, 480),
    (71, 480, 768),
    (69, 1248, 1440),
    (72, 1440, 1824),
  ].flat_map(((key, start, end)) => struck(key, start, end))
  midi_file([one_beat_a_second(), timed_track(chords), timed_track(tune)], ticks_per_beat: 96)
}

test "the hymn's suggestions fall on its ticks, and it loses no note" with scenarios {
  with_tool(() => {
    write_file("hymn.mid", hymn())
    write_long_tone()
    expect run_command("cuts hymn.mid long").stdout.starts_with("4 notes cut short:")

    printed = run_stagger("hymn.mid long")
    expect printed.still_cut == "No notes cut short.\n"
    expect printed.suggestions.size == 4
    for suggestion in printed.suggestions {
      for time in [suggestion.gap.start, suggestion.gap.end] {
        expect any tick in 0..2000 { (tick * 1000 + 48) / 96 == time }
      }
    }
  })
}

test "a chord that has run out is staggered with a silent key held" with scenarios {
  with_tool(() => {
    write_high_tone()
    write_file("spent.txt", "0 1 C3 G3\n1 1 C3 G3\n2 1.5 C3\n2 1.2 G3\n")
    keyboard = "high --strip 2 --drag 0"
    suggestions = """
      1 release suggested:
      key  release  press again  keep holding
      C3     2.500        3.000  G3

      """
    cuts = """
      2 notes cut short:
      key  pressed  runs out  released   lost
      C3     2.000     2.000     2.500  0.500
      G3     2.000     2.000     3.200  1.200

      """
    expect run_command("stagger spent.txt {keyboard} --pace 0.5 -o out.mid")
      == CommandResult { stdout: "{suggestions}\n{cuts}" }
    expect run_command("cuts out.mid {keyboard}") == CommandResult { stdout: cuts }
  })
}

test "a note that has run out gets no release unless another key is down through the gap"
    with scenarios {
  (notes, heading, other_row) = each(
    ("0 1 C3\n1 1 C3\n2 6 C3\n", "1 note", ""),
    (
      "0 1 C3 G3\n1 1 C3 G3\n2 6 C3\n2 0.9 G3\n",
      "2 notes",
      "G3     2.000     2.000     2.900  0.900\n",
    ),
  )

  with_tool(() => {
    write_high_tone()
    write_file("spent.txt", notes)
    stdout = """
      No releases to suggest.

      {heading} cut short:
      key  pressed  runs out  released   lost
      C3     2.000     2.000     8.000  6.000
      {other_row}
      """
    expect run_command("stagger spent.txt high --strip 2 --drag 0 --pace 0.5")
      == CommandResult { stdout }
  })
}

test "a chord that was worn out by repeats sounds again, and goes on" with scenarios {
  with_tool(() => {
    repeats = List.filled_by(72, at => "{seconds(125 * at)} 0.125 C3 G3\n").join("")
    write_long_tone()
    write_file("worn.txt", repeats + "9 12 C3 G3\n")
    late = run_stagger("worn.txt long").losses.filter(loss => loss.released > 9000)

    // Each is back half a second after its release.
    expect late == [Loss { released: 9050, lost: 50 }, Loss { released: 9551, lost: 551 }]
  })
}

test "a chord that runs out at a slow pace isn't silent for long" with scenarios {
  with_tool(() => {
    write_long_tone()
    write_file("wide.txt", "0 30 C3 C8")
    expect run_stagger("wide.txt long --pace 0.6").losses.all(loss => loss.lost <= 2000)
  })
}
