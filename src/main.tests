// These tests run the real main on a simulated machine.
import server/scenarios {
  CommandResult, check_all_or_nothing, read_file, read_file_bytes, run_command, write_file,
}
import ./keys
import ./performance { Note, seconds }
import ./sketches {
  Stroke, is_down, midi_file, notes_of, pedal_held, struck, timed_track, wav_file,
}
import ./wav

// Each key of a C major triad has a steady tone that lasts one second.
fn with_tool(scene: fn()) {
  scenarios.run(main, autostart: false, () => {
    write_file("chord.txt", "0 1.5 C4 E4 G4\n")
    write_file("short.txt", "0.01 0.02 C4\n")
    write_file("tones/README", "")
    for key in ["C4", "E4", "G4"] {
      write_file("tones/{key}.wav", wav_file(1000, [20_000; 1000]))
    }

    scene()
  })
}

fn refusal(message: Str) -> CommandResult {
  CommandResult { exit_code: 1, stderr: "tapestrip: {message}\n" }
}

test "cuts lists the notes that run out" with scenarios {
  with_tool(() => {
    expect run_command("cuts short.txt tones") == CommandResult { stdout: "No notes cut short.\n" }
    stdout = """
      3 notes cut short:
      key  pressed  runs out  released   lost
      C4     0.000     1.004     1.500  0.496
      E4     0.000     1.004     1.500  0.496
      G4     0.000     1.004     1.500  0.496

      """
    expect run_command("cuts chord.txt tones") == CommandResult { stdout }
  })
}

test "options change the keyboard" with scenarios {
  with_tool(() => {
    write_file("again.txt", "0 1 C4\n1.1 1 C4\n")
    expect run_command("cuts chord.txt tones --strip 0.25 --drag 0").stdout.contains(" 0.250 ")
    expect run_command("cuts chord.txt tones --drag 50").stdout == "No notes cut short.\n"
    expect run_command("cuts again.txt tones").stdout == "No notes cut short.\n"
    expect run_command("cuts again.txt tones --spring 3").stdout.contains(" 1.400 ")
    for option in ["--strip 0", "--spring 0", "--drag 101"] {
      expect run_command("cuts chord.txt tones {option}").exit_code == 2
    }
  })
}

test "a performance that can't be read is named" with scenarios {
  with_tool(() => {
    write_file("bad.txt", "0 1 C4\n1 0 C4\n")
    expect run_command("cuts bad.txt tones")
      == refusal("bad.txt: line 2: a note's length can't be 0")
    expect run_command("cuts x tones") == refusal("\"x\": no such file or folder")
  })
}

test "a tone that can't be used is named" with scenarios {
  with_tool(() => {
    for name in ["a/._C4.wav", "b/flute.wav", "c/C#4.wav", "c/Db4.WAV"] {
      write_file(name, wav_file(1000, [0]))
    }

    write_file("d/C4.wav", "hello")
    expect run_command("cuts chord.txt a") == refusal("a: it has no tones, such as C4.wav")
    expect run_command("cuts chord.txt b")
      == refusal("b/flute.wav: a tone has to be named for its key, as in C4.wav or F#3.wav")
    expect run_command("cuts chord.txt c") == refusal("c/Db4.WAV: there's already a tone for C#4")
    expect run_command("cuts chord.txt d") == refusal("d/C4.wav: it isn't a WAV file")
  })
}

test "render writes the sound, and says if it clips" with scenarios {
  with_tool(() => {
    expect run_command("render short.txt tones -o out.wav")
      == CommandResult { stderr: "No notes cut short.\n" }
    sound = wav.decode(read_file_bytes("out.wav") else panic("it wasn't written"))
    expect sound.rate == 48_000 and sound.samples.size == 30 * 48
    expect sound.samples[5 * 48] == 0 and sound.samples[20 * 48] == 5000

    write_file("loud.txt", "0 0.02 C4 E4")
    expect run_command("render loud.txt tones -o out.wav --volume 82").stderr
      == "No notes cut short.\nThe sound is clipped. It wouldn't be with --volume 81.\n"
    expect run_command("render loud.txt tones -o out.wav --volume 81").stderr
      == "No notes cut short.\n"
  })
}

test "an input is never overwritten" with scenarios {
  command = each("render", "stagger")
  with_tool(() => {
    expect run_command("{command} short.txt tones -o tones/../short.txt")
      == refusal("tones/../short.txt: the output can't be the performance")
    expect run_command("{command} short.txt tones -o tones/C4.wav")
      == refusal("tones/C4.wav: the output can't be in the folder of tones")
    expect read_file("short.txt") == "0.01 0.02 C4\n"
    expect read_file_bytes("tones/C4.wav") == read_file_bytes("tones/E4.wav")
  })
}

test "whatever fails, the sound is written whole or not at all" with scenarios {
  with_tool(() => check_all_or_nothing("render short.txt tones -o out.wav"))
}

test "stagger prints its suggestions, and writes a score that isn't cut" with scenarios {
  with_tool(() => {
    stdout = """
      3 releases suggested:
      key  release  press again  keep holding
      C4     0.800        0.850  E4
      E4     0.900        0.950  C4
      G4     1.000        1.050  C4

      No notes cut short.

      """
    expect run_command("stagger chord.txt tones --drag 0 -o new.txt") == CommandResult { stdout }
    expect run_command("cuts new.txt tones --drag 0").stdout == "No notes cut short.\n"
    expect read_file("new.txt") == """
      # start length key
      0.000 0.800 C4
      0.000 0.900 E4
      0.000 1.000 G4
      0.850 0.650 C4
      0.950 0.550 E4
      1.050 0.450 G4

      """
  })
}

// Reads a time such as 1.250.
fn millis_in(word: Str) -> Int {
  word.replace(".", "").to_int() else panic("{word} isn't a time")
}

fn key_in(word: Str) -> keys.Pitch { keys.parse(word) else panic("{word} isn't a key") }

// The words of each line that has a time of less than a second in it.
fn rows_of(text: Str) -> List<List<Text>> {
  text.lines().filter(line => line.contains("0.")).map(line => line.words().map(word => "{word}"))
}

test "following the printed suggestions gives the saved score, and the printed cuts" (
  strokes: List<Stroke>,
) with scenarios {
  written =
    notes_of(strokes) + [Note { key: 60, start: 0, end: 50 }, Note { key: 64, start: 0, end: 50 }]
  with_tool(() => {
    lines = written.map(
      note => "{seconds(note.start)} {seconds(note.end - note.start)} {keys.name(note.key)}"
    )
    write_file("piece.txt", lines.join("\n"))
    keyboard = "tones --strip 0.02 --spring 4 --drag 10"
    printed = run_command("stagger piece.txt {keyboard} --pace 0.002 -o new.txt").stdout
    (suggestions, still_cut) = printed.cut_text("\n\n")
    expect still_cut == run_command("cuts new.txt {keyboard}").stdout

    saved = rows_of(read_file("new.txt") else panic("it wasn't saved")).map(row => {
      Note {
        key: key_in(row[2]),
        start: millis_in(row[0]),
        end: millis_in(row[0]) + millis_in(row[1]),
      }
    })

    var lifted = List<Note>()
    for row in rows_of(suggestions) {
      gap = Note { key: key_in(row[0]), start: millis_in(row[1]), end: millis_in(row[2]) }
      expect saved.any(
        held => held.key == key_in(row[3]) and held.start < gap.start and gap.end <= held.end
      )
      lifted.push(gap)
    }

    for key in 60..=64 {
      for time in 0..140 {
        expect is_down(saved, key, time)
          == (is_down(written, key, time) and not is_down(lifted, key, time))
      }
    }
  })
}

test "stagger lists what it couldn't save" with scenarios {
  with_tool(() => {
    write_file("alone.txt", "0 2 C4")
    expect run_command("stagger alone.txt tones").stdout
      .starts_with("No releases to suggest.\n\n1 note cut short:\n")
  })
}

test "a MIDI file plays like the same score" with scenarios {
  with_tool(() => {
    write_file("chord.mid", midi_file(["00 903c40  00 4040  00 4340  822c ff2f00"]))
    write_file("bad.mid", "MThd")
    expect run_command("cuts chord.mid tones") == run_command("cuts chord.txt tones")
    expect run_command("cuts bad.mid tones") == refusal("bad.mid: the MIDI file is incomplete")
  })
}

// Track 1 sets a tick to 10 ms. For 1.5 s, track 2 holds C4 on channel 1 and E4 on channel 2, and
// track 3 holds G4 on channel 2. Track 4 has only a drum.
fn song() -> List<u8> {
  midi_file([
    "00 ff5103 0f4240",
    "00 903c40  00 914041  8116 803c00  00 814000",
    "00 914342  8116 4300",
    "00 992440  8116 2400",
  ])
}

test "a chosen part plays like a score of just its notes" with scenarios {
  (options, keys_played) = each(
    ("--track 1,2,3,4", "C4 E4 G4"),
    ("--track 2", "C4 E4"),
    ("--track 3,1,3", "G4"),
    ("--channel 2", "E4 G4"),
    ("--channel 16,1", "C4"),
    ("--track 2 --channel 2", "E4"),
  )

  with_tool(() => {
    write_file("song.mid", song())
    write_file("part.txt", "0 1.5 {keys_played}")
    expect run_command("cuts song.mid tones {options}") == run_command("cuts part.txt tones")
    for command in ["render", "stagger"] {
      expect run_command("{command} song.mid tones --drag 0 -o got {options}")
        == run_command("{command} part.txt tones --drag 0 -o wanted")
      expect read_file_bytes("got") == read_file_bytes("wanted")
    }
  })
}

test "a list that could name no part is a wrong command line" with scenarios {
  with_tool(() => {
    for list in ["", "0", "1,0", "-1", "+1", "x", "1,", ",1", "1,,2", "1-2", "1.0"] {
      expect run_command("cuts chord.txt tones --track={list}").exit_code == 2
      expect run_command("cuts chord.txt tones --channel={list}").exit_code == 2
    }

    for list in ["10", "1,10", "17"] {
      expect run_command("cuts chord.txt tones --channel {list}").exit_code == 2
    }
  })
}

test "a part that isn't there is refused, and nothing is written" with scenarios {
  command = each("cuts", "render -o out", "stagger -o out")
  with_tool(() => {
    write_file("song.mid", song())
    expect run_command("{command} song.mid tones --track 5,2")
      == refusal("song.mid: it has no track 5")
    for options in ["--track 1", "--track 4", "--channel 3", "--track 3 --channel 1"] {
      expect run_command("{command} song.mid tones {options}")
        == refusal("song.mid: the chosen part has no notes")
    }

    for options in ["--track 1", "--channel 1"] {
      expect run_command("{command} chord.txt tones {options}")
        == refusal("chord.txt: choosing a track or a channel needs a MIDI file")
    }

    expect read_file_bytes("out") is none
  })
}

// examples/hymn.txt, at 96 ticks a beat and 60 beats a minute.
fn hymn() -> List<u8> {
  midi_file(
    [
      "00 ff5103 0f4240",
      "00 903040 00 3740 00 4040  8900 3000 00 3700 00 4000"
        + "0a 3040 00 3940 00 4140  8520 3000 00 3900 00 4100",
      "8140 904340 8110 4300  00 4840 8110 4800  00 4740 8220 4700  8360 4540 8140 4500  00 4840 8300 4800",
    ],
    ticks_per_beat: 96,
  )
}

test "the hymn's suggestions fall on its ticks, and it loses no note" with scenarios {
  with_tool(() => {
    write_file("hymn.mid", hymn())
    write_file("long/C5.wav", wav_file(1000, [20_000; 9000]))
    expect run_command("cuts hymn.mid long").stdout.starts_with("4 notes cut short:")

    (suggestions, still_cut) = run_command("stagger hymn.mid long").stdout.cut_text("\n\n")
    expect still_cut == "No notes cut short.\n"
    expect suggestions.lines().size == 2 + 4
    for row in suggestions.lines()[2..] {
      for word in row.words().list()[1..3] {
        expect any tick in 0..2000 { (tick * 1000 + 48) / 96 == millis_in(word) }
      }
    }
  })
}

// One tone, which is slowed down so far that the low keys have whole strips.
fn write_high_tone() { write_file("high/C9.wav", wav_file(1024, [0x4141; 256])) }

test "a score that's saved as MIDI has the revised notes" with scenarios {
  with_tool(() => {
    write_high_tone()
    write_file("chord.txt", "0 12 C3 G3\n2 1.5 C4\n")
    suggestions = """
      2 releases suggested:
      key  release  press again  keep holding
      C3     7.733        7.968  G3
      G3     8.018        8.253  C3

      No notes cut short.

      """
    expect run_command("stagger chord.txt high -o out.MID") == CommandResult { stdout: suggestions }

    cuts = """
      5 notes cut short:
      key  pressed  runs out  released   lost
      C3     0.000     1.002     7.733  6.731
      G3     0.000     1.002     8.018  7.016
      C4     2.000     3.000     3.500  0.500
      C3     7.968     8.969    12.000  3.031
      G3     8.253     9.254    12.000  2.746

      """
    expect run_command("cuts out.MID high --track 1 --channel 1,2 --strip 1")
      == CommandResult { stdout: cuts }
    expect run_command("stagger out.MID high --channel 2 -o again.mid")
      == refusal("out.MID: the chosen part has no notes")
    expect run_command("render out.MID high --track 1,2 -o out.wav")
      == refusal("out.MID: it has no track 2")
    expect read_file_bytes("again.mid") is none and read_file_bytes("out.wav") is none
  })
}

test "--midi saves MIDI under any name, even with nothing to suggest" with scenarios {
  with_tool(() => {
    write_high_tone()
    write_file("lone.txt", "0 10 C3\n10 1 G3\n")
    cuts = """
      1 note cut short:
      key  pressed  runs out  released   lost
      C3     0.000     8.000    10.000  2.000

      """
    expect run_command("stagger lone.txt high --midi -o saved")
      == CommandResult { stdout: "No releases to suggest.\n\n{cuts}" }
    expect run_command("cuts saved high --channel 1") == CommandResult { stdout: cuts }
    expect run_command("cuts lone.txt high --track 1")
      == refusal("lone.txt: choosing a track or a channel needs a MIDI file")
    expect run_command("cuts saved high --channel 1,10").exit_code == 2
    expect run_command("stagger lone.txt high --midi").exit_code == 2
  })
}

test "only the end of the output's name asks for MIDI" with scenarios {
  with_tool(() => {
    for (name, opening) in [
      ("a.mid", "MThd"),
      ("b.MiDi", "MThd"),
      ("c.mid.txt", "#"),
      ("amid", "#"),
    ] {
      expect run_command("stagger chord.txt tones -o {name}").exit_code == 0
      expect read_file_bytes(name)?.starts_with(opening) == true
    }
  })
}

test "a song is saved with releases in the chosen part alone" with scenarios {
  with_tool(() => {
    write_file("song.mid", song())
    options = "tones --track 2 --drag 0"
    stdout = """
      2 releases suggested:
      key  release  press again  keep holding
      C4     0.900        0.950  E4
      E4     1.000        1.050  C4

      No notes cut short.

      """
    expect run_command("stagger song.mid {options} -o new.mid") == CommandResult { stdout }
    expect read_file_bytes("new.mid") == midi_file([
      "00 ff5103 0f4240",
      "00 903c40  00 914041  5a 803c40  05 903c40  05 814041  05 914041  2d 803c00  00 814000",
      "00 914342  8116 4300",
      "00 992440  8116 2400",
    ])

    // Now there's nothing to suggest.
    expect run_command("stagger new.mid {options} -o copy.mid").exit_code == 0
    expect read_file_bytes("copy.mid") == read_file_bytes("new.mid")
  })
}

test "a song is never overwritten, and is saved whole or not at all" with scenarios {
  with_tool(() => {
    write_file("song.mid", song())
    expect run_command("stagger song.mid tones -o song.mid")
      == refusal("song.mid: the output can't be the performance")
    check_all_or_nothing("stagger song.mid tones -o new.mid")
  })
}

test "with --pedal, a score's pedal holds its keys" with scenarios {
  with_tool(() => {
    write_high_tone()
    write_file("chord.txt", "0 0.5 C3 G3\n0.1 11.9 pedal\n")
    stdout = """
      2 notes cut short:
      key  pressed  runs out  released   lost
      C3     0.000     8.016    12.000  3.984
      G3     0.000     8.016    12.000  3.984

      """
    expect run_command("cuts chord.txt high --pedal") == CommandResult { stdout }
    expect run_command("cuts chord.txt high") == CommandResult { stdout: "No notes cut short.\n" }
  })
}

test "the pedal catches a release only if it went down earlier" with scenarios {
  with_tool(() => {
    write_high_tone()
    write_file("edges.txt", "0 1 C3\n0.5 0.501 E3\n1 10 pedal\n2 12 G3\n")
    stdout = """
      2 notes cut short:
      key  pressed  runs out  released   lost
      E3     0.500     8.514    11.000  2.486
      G3     2.000    10.013    14.000  3.987

      """
    expect run_command("cuts edges.txt high --pedal") == CommandResult { stdout }
  })
}

test "changing the pedal lets the old notes go, but overlapping it doesn't" with scenarios {
  with_tool(() => {
    write_high_tone()
    write_file(
      "changes.txt",
      "0 6 pedal\n6 6 pedal\n0 1 C3\n3 3 E3\n7 1 G3\n20 6 pedal\n25 6 pedal\n21 1 A3\n",
    )
    stdout = """
      4 notes cut short:
      key  pressed  runs out  released   lost
      C3     0.000     2.000     6.000  4.000
      E3     3.000     5.000     6.000  1.000
      G3     7.000     9.000    12.000  3.000
      A3    21.000    23.000    31.000  8.000

      """
    expect run_command("cuts changes.txt high --pedal --strip 2") == CommandResult { stdout }
  })
}

test "a key that's struck again under the pedal has no time to rewind" with scenarios {
  with_tool(() => {
    write_high_tone()
    write_file("again.txt", "0 12 pedal\n0 1 C3\n5 1 C3\n")
    stdout = """
      1 note cut short:
      key  pressed  runs out  released   lost
      C3     5.000     8.000    12.000  4.000

      """
    expect run_command("cuts again.txt high --pedal") == CommandResult { stdout }
  })
}

test "a pedalled score is saved with its notes as they were played" with scenarios {
  with_tool(() => {
    write_high_tone()
    write_file("short.txt", "0 1 C3 G3\n0.5 4 pedal\n")
    expect run_command("stagger short.txt high --pedal -o out.mid")
      == CommandResult { stdout: "No releases to suggest.\n\nNo notes cut short.\n" }
    stdout = """
      2 notes cut short:
      key  pressed  runs out  released   lost
      C3     0.000     2.004     4.500  2.496
      G3     0.000     2.004     4.500  2.496

      """
    expect run_command("cuts out.mid high --strip 2") == CommandResult { stdout }
  })
}

test "a bad pedal is named, and nothing is written" with scenarios {
  with_tool(() => {
    write_file("bad.txt", "0 1 C3\n0.5 0 pedal\n")
    expect run_command("render bad.txt tones --pedal -o out.wav")
      == refusal("bad.txt: line 2: a note's length can't be 0")
    expect read_file_bytes("out.wav") is none
  })
}

test "a pedalled chord is played, staggered and saved like one that's held" with scenarios {
  command = each("render", "stagger", "stagger --midi")
  with_tool(() => {
    write_file("pedalled.txt", "0 0.2 C4 E4 G4\n0.1 1.4 pedal\n3 1 pedal\n")
    expect run_command("{command} pedalled.txt tones --pedal -o got")
      == run_command("{command} chord.txt tones -o wanted")
    expect read_file_bytes("got") == read_file_bytes("wanted")
  })
}

// The chord of chord.txt, held by the pedal from 0.1 s, and let go by the fingers at 0.2 s.
fn pedalled_song() -> List<u8> {
  midi_file(["00 903c40  00 4040  00 4340  14 b0407f  14 903c00  00 4000  00 4300  8204 b04000"])
}

test "with --pedal, a song's pedalled chord plays like one that's held" with scenarios {
  command = each("render", "stagger")
  with_tool(() => {
    write_file("song.mid", pedalled_song())
    expect run_command("cuts song.mid tones").stdout == "No notes cut short.\n"
    expect run_command("cuts song.mid tones --pedal") == run_command("cuts chord.txt tones")
    expect run_command("{command} song.mid tones --pedal --drag 0 -o got")
      == run_command("{command} chord.txt tones --drag 0 -o wanted")
    expect read_file_bytes("got") == read_file_bytes("wanted")
  })
}

test "a song that's saved with its pedal gets no release that the pedal would catch"
    with scenarios {
  with_tool(() => {
    write_file("song.mid", pedalled_song())
    expect run_command("stagger song.mid tones --pedal -o new.mid") == CommandResult {
      stdout: "No releases to suggest.\n\n" + run_command("cuts chord.txt tones").stdout,
    }

    expect read_file_bytes("new.mid") == pedalled_song()
  })
}

test "a song is staggered ahead of its pedal, which is copied" with scenarios {
  with_tool(() => {
    // The pedal goes down at 0.7 s, and the fingers let go at 0.9 s.
    write_file("song.mid", midi_file([
      "00 903c41  00 4042  810c b0407f  28 803c00  00 4000  78 b04000",
    ]))
    options = "tones --pedal --drag 0"
    stdout = """
      2 releases suggested:
      key  release  press again  keep holding
      C4     0.600        0.650  E4
      E4     0.700        0.750  C4

      No notes cut short.

      """
    expect run_command("stagger song.mid {options} -o new.mid") == CommandResult { stdout }
    expect read_file_bytes("new.mid") == midi_file([
      "00 903c41  00 4042  78 803c41  0a 903c41  0a 804042  00 b0407f  0a 904042"
        + "1e 803c00  00 4000  78 b04000",
    ])
    expect run_command("cuts new.mid {options}").stdout == "No notes cut short.\n"
  })
}

// Like the highest of the example tones, it gives whole strips up to D5, and C8 has 1.187 s.
fn write_long_tone() { write_file("long/C5.wav", wav_file(1000, [20_000; 9500])) }

// Saves a song as new.mid, and expects it to have no cut. Returns the rows of its suggestions. At
// 500 ticks a beat, a tick is a millisecond.
fn save_uncut(events: [(Int, Text)], options: Str, ticks_per_beat: u16 = 500) -> List<Text> {
  write_long_tone()
  write_file("song.mid", midi_file([timed_track(events)], ticks_per_beat))
  printed = run_command("stagger song.mid long -o new.mid {options}").stdout
  (suggestions, still_cut) = printed.cut_text("\n\n")
  expect still_cut == "No notes cut short.\n"
  expect run_command("cuts new.mid long {options}").stdout == "No notes cut short.\n"
  suggestions.lines()[2..].map(row => "{row}")
}

test "a long note is released ahead of a pedal that falls on the beat, or in a rest"
    with scenarios {
  (rest, wanted) = each((0, "C3     5.764        5.999  E4"), (50, "C3     5.714        5.949  E4"))
  with_tool(() => {
    tune = struck(64, 0, 6000 - rest) + struck(67, 6000 + rest, 12_000)
    expect save_uncut(struck(48, 0, 12_000) + tune + pedal_held(6000, 12_000), "--pedal")
      == [wanted]
  })
}

test "a long note goes on under chords that are pedalled as they're struck" with scenarios {
  with_tool(() => {
    bars = List.filled_by(12, bar => {
      at = 2000 * bar
      struck(64, at, at + 1900) + struck(67, at, at + 1900) + pedal_held(at, at + 1000)
    })

    _ = save_uncut(struck(36, 0, 24_000) + bars.join([]), "--pedal")
  })
}

test "a short note doesn't take the release of the long note under it" with scenarios {
  (notes, options, row) = each(
    ("0 14 C3\n0 7 E3\n7.8 0.1 G3\n", "", "C3     6.646        6.999  E3"),
    ("0 7 C3\n0 1.5 E3\n1.5 2 F3\n3.6 0.08 G3\n", "--strip 4", "C3     3.322        3.499  F3"),
  )

  with_tool(() => {
    write_high_tone()
    write_file("drone.txt", notes)
    stdout = """
      1 release suggested:
      key  release  press again  keep holding
      {row}

      No notes cut short.

      """
    expect run_command("stagger drone.txt high {options}") == CommandResult { stdout }
  })
}

test "notes that are too short for a release on the ticks don't cost a long note its own"
    with scenarios {
  // A second is 192 ticks.
  staccato = List.filled_by(48, at => struck(67, 1152 + 24 * at, 1163 + 24 * at)).join([])
  tune = each(struck(64, 0, 1344) + struck(67, 1440, 1451), struck(64, 0, 1152) + staccato)
  with_tool(() => {
    _ = save_uncut(struck(48, 0, 2304) + tune, "", ticks_per_beat: 96)
  })
}

test "a chord that has run out is staggered with a silent key held" with scenarios {
  with_tool(() => {
    write_high_tone()
    write_file("spent.txt", "0 1 C3 G3\n1 1 C3 G3\n2 1.5 C3\n2 1.2 G3\n")
    keyboard = "high --strip 2 --drag 0"
    suggestions = """
      1 release suggested:
      key  release  press again  keep holding
      C3     2.500        3.000  G3

      """
    cuts = """
      2 notes cut short:
      key  pressed  runs out  released   lost
      C3     2.000     2.000     2.500  0.500
      G3     2.000     2.000     3.200  1.200

      """
    expect run_command("stagger spent.txt {keyboard} --pace 0.5 -o out.mid")
      == CommandResult { stdout: "{suggestions}\n{cuts}" }
    expect run_command("cuts out.mid {keyboard}") == CommandResult { stdout: cuts }
  })
}

test "a note that has run out gets no release unless another key is down through the gap"
    with scenarios {
  (notes, heading, other_row) = each(
    ("0 1 C3\n1 1 C3\n2 6 C3\n", "1 note", ""),
    (
      "0 1 C3 G3\n1 1 C3 G3\n2 6 C3\n2 0.9 G3\n",
      "2 notes",
      "G3     2.000     2.000     2.900  0.900\n",
    ),
  )

  with_tool(() => {
    write_high_tone()
    write_file("spent.txt", notes)
    stdout = """
      No releases to suggest.

      {heading} cut short:
      key  pressed  runs out  released   lost
      C3     2.000     2.000     8.000  6.000
      {other_row}
      """
    expect run_command("stagger spent.txt high --strip 2 --drag 0 --pace 0.5")
      == CommandResult { stdout }
  })
}

// For each cut that's left by staggering a score, when its note is released and how much it loses.
fn losses_in(notes: Str, options: Str = "") -> List<(Int, Int)> {
  write_long_tone()
  write_file("piece.txt", notes)
  still_cut = run_command("stagger piece.txt long {options}").stdout.cut_text("\n\n").1
    else panic("it has both lists")
  still_cut.lines().filter(row => row.contains(".") and not row.ends_with(".")).map(row => {
    words = row.words().list()
    (millis_in(words[3]), millis_in(words[4]))
  })
}

test "a chord that was worn out by repeats sounds again, and goes on" with scenarios {
  with_tool(() => {
    repeats = List.filled_by(72, at => "{seconds(125 * at)} 0.125 C3 G3\n").join("")
    late = losses_in(repeats + "9 12 C3 G3\n").filter(((released, _)) => released > 9000)

    // Each is back half a second after its release.
    expect late == [(9050, 50), (9551, 551)]
  })
}

test "a chord that runs out at a slow pace isn't silent for long" with scenarios {
  with_tool(() => {
    expect losses_in("0 30 C3 C8", "--pace 0.6").all(((_, lost)) => lost <= 2000)
  })
}

// The messages that new.mid has to have, with the song's C3 and G3 held from 0 to 12 s.
fn expect_saved_chord(events: [(Int, Text)]) {
  wanted = struck(48, 0, 12_000) + struck(55, 0, 12_000) + events
  expect read_file_bytes("new.mid") == midi_file([timed_track(wanted)], 500)
}

test "a release is saved ahead of a pedal that goes down on its tick" with scenarios {
  with_tool(() => {
    _ = save_uncut(
      struck(48, 0, 12_000) + struck(55, 0, 12_000) + pedal_held(5000, 12_000),
      "--pedal",
    )
    lifts: List<(Int, Text)> = [
      (4715, "803040"),
      (4950, "903040"),
      (5000, "803740"),
      (5235, "903740"),
    ]
    expect_saved_chord(lifts + pedal_held(5000, 12_000))
  })
}

test "a release is saved within a change of pedal that takes no time" with scenarios {
  with_tool(() => {
    write_long_tone()
    (first, second) = (pedal_held(200, 6000), pedal_held(6000, 12_000))
    song = struck(48, 0, 12_000) + struck(55, 0, 12_000) + first + second
    write_file("song.mid", midi_file([timed_track(song)], 500))
    expect run_command("stagger song.mid long --pedal -o new.mid").stdout
      .contains("1 note cut short:\nkey  pressed  runs out  released   lost\nG3 ")
    lift: List<(Int, Text)> = [(6000, "803040"), (6235, "903040")]
    expect_saved_chord(first + lift + second)
  })
}
