// What `stagger` suggests for a long note that's the only one short of tape.
import server/scenarios { CommandResult, run_command, write_file }
import ../main { save_uncut, with_tool, write_high_tone }
import ../sketches { pedal_held, struck }

test "stagger lists what it couldn't save" with scenarios {
  with_tool(() => {
    write_file("alone.txt", "0 2 C4")
    expect run_command("stagger alone.txt tones").stdout
      .starts_with("No releases to suggest.\n\n1 note cut short:\n")
  })
}

test "a short note doesn't take the release of the long note under it" with scenarios {
  (notes, options, row) = each(
    ("0 14 C3\n0 7 E3\n7.8 0.1 G3\n", "", "C3     6.646        6.999  E3"),
    ("0 7 C3\n0 1.5 E3\n1.5 2 F3\n3.6 0.08 G3\n", "--strip 4", "C3     3.322        3.499  F3"),
  )

  with_tool(() => {
    write_high_tone()
    write_file("drone.txt", notes)
    stdout = """
      1 release suggested:
      key  release  press again  keep holding
      {row}

      No notes cut short.

      """
    expect run_command("stagger drone.txt high {options}") == CommandResult { stdout }
  })
}

test "a long note that no release saves is released in time for its tape to get home"
    with scenarios {
  with_tool(() => {
    write_high_tone()
    write_file("drone.txt", "0 30 C3\n0 7 E3\n")
    stdout = """
      1 release suggested:
      key  release  press again  keep holding
      C3     6.587        6.999  E3

      1 note cut short:
      key  pressed  runs out  released    lost
      C3     6.999    14.999    30.000  15.001

      """
    expect run_command("stagger drone.txt high --drag 0") == CommandResult { stdout }
  })
}

test "a note is released to leave a quarter of a strip for one that follows it" with scenarios {
  with_tool(() => {
    write_high_tone()
    write_file("follow.txt", "0 8 C3 E3\n8 6 C3\n")
    stdout = """
      1 release suggested:
      key  release  press again  keep holding
      C3     7.832        7.950  E3

      1 note cut short:
      key  pressed  runs out  released   lost
      C3     8.000    10.006    14.000  3.994

      """
    expect run_command("stagger follow.txt high --drag 0") == CommandResult { stdout }
  })
}

test "notes that are too short for a release on the ticks don't cost a long note its own"
    with scenarios {
  // A second is 192 ticks.
  staccato = List.filled_by(48, at => struck(67, 1152 + 24 * at, 1163 + 24 * at)).join([])
  tune = each(struck(64, 0, 1344) + struck(67, 1440, 1451), struck(64, 0, 1152) + staccato)
  with_tool(() => {
    _ = save_uncut(struck(48, 0, 2304) + tune, "", ticks_per_beat: 96)
  })
}

test "a long note is released ahead of a pedal that falls on the beat, or in a rest"
    with scenarios {
  (rest, wanted) = each((0, "C3     5.764        5.999  E4"), (50, "C3     5.714        5.949  E4"))
  with_tool(() => {
    tune = struck(64, 0, 6000 - rest) + struck(67, 6000 + rest, 12_000)
    expect save_uncut(struck(48, 0, 12_000) + tune + pedal_held(6000, 12_000), "--pedal")
      == [wanted]
  })
}

test "a long note goes on under chords that are pedalled as they're struck" with scenarios {
  with_tool(() => {
    bars = List.filled_by(12, bar => {
      at = 2000 * bar
      struck(64, at, at + 1900) + struck(67, at, at + 1900) + pedal_held(at, at + 1000)
    })

    _ = save_uncut(struck(36, 0, 24_000) + bars.join([]), "--pedal")
  })
}
