// Helpers for the tests in scenes/, which run the real main on a simulated machine. Each file there
// has one subject.
import server/scenarios { CommandResult, read_file, run_command, write_file }
import ./keys { Pitch }
import ./performance { Note }
import ./sketches { midi_file, one_beat_a_second, struck, timed_track, wav_file }

// Each key of a C major triad has a steady tone that lasts one second.
pub fn with_tool(scene: fn()) {
  scenarios.run(main, autostart: false, () => {
    write_file("chord.txt", "0 1.5 C4 E4 G4\n")
    write_file("short.txt", "0.01 0.02 C4\n")
    write_file("tones/README", "")
    for key in ["C4", "E4", "G4"] {
      write_file("tones/{key}.wav", wav_file(1000, [20_000; 1000]))
    }

    scene()
  })
}

// One tone, which is slowed down so far that the low keys have whole strips.
pub fn write_high_tone() { write_file("high/C9.wav", wav_file(1024, [0x4141; 256])) }

// Like the highest of the example tones, it gives whole strips up to D5, and C8 has 1.187 s.
pub fn write_long_tone() { write_file("long/C5.wav", wav_file(1000, [20_000; 9500])) }

pub fn refusal(message: Str) -> CommandResult {
  CommandResult { exit_code: 1, stderr: "tapestrip: {message}\n" }
}

// What `stagger` printed. `still_cut` is the whole of its second list.
pub data Report { suggestions: List<Suggestion>, losses: List<Loss>, still_cut: Text }

// `gap` is the key that's released, and the time for which it's up.
pub data Suggestion { row: Text, gap: Note, anchor: Pitch }

pub data Loss { released: Int, lost: Int }

pub fn run_stagger(arguments: Str) -> Report {
  printed = run_command("stagger {arguments}").stdout
  (suggested, some(still_cut)) = printed.cut_text("\n\n") else panic("it has both lists")

  // A list's rows follow its title and its headings.
  suggestions = rows_after(2, suggested).map(row => {
    [key, release, press, anchor] = row.words().list() else panic("{row} isn't a suggestion")
    gap = Note { key: key_in(key), start: millis_in(release), end: millis_in(press) }
    Suggestion { row, gap, anchor: key_in(anchor) }
  })

  losses = rows_after(2, still_cut).map(row => {
    [_, _, _, released, lost] = row.words().list() else panic("{row} isn't a cut")
    Loss { released: millis_in(released), lost: millis_in(lost) }
  })

  Report { suggestions, losses, still_cut }
}

// The notes of a score that `stagger` saved. This shares nothing with score.parse.
pub fn saved_notes(path: Str) -> List<Note> {
  score = read_file(path) else panic("it wasn't saved")
  rows_after(1, score).map(row => {
    [start, length, key] = row.words().list() else panic("{row} isn't a note")
    Note { key: key_in(key), start: millis_in(start), end: millis_in(start) + millis_in(length) }
  })
}

fn rows_after(skipped: Size, text: Str) -> List<Text> {
  lines = text.lines()
  lines[min(skipped, lines.size)..].map(line => "{line}")
}

// Reads a time such as 1.250.
fn millis_in(word: Str) -> Int {
  word.replace(".", "").to_int() else panic("{word} isn't a time")
}

fn key_in(word: Str) -> Pitch { keys.parse(word) else panic("{word} isn't a key") }

// Saves a song as new.mid, and expects it to have no cut. Returns the rows of its suggestions. At
// 500 ticks a beat, a tick is a millisecond.
pub fn save_uncut(events: [(Int, Text)], options: Str, ticks_per_beat: u16 = 500) -> List<Text> {
  write_long_tone()
  write_file("song.mid", midi_file([timed_track(events)], ticks_per_beat))
  printed = run_stagger("song.mid long -o new.mid {options}")
  expect printed.still_cut == "No notes cut short.\n"
  expect run_command("cuts new.mid long {options}").stdout == "No notes cut short.\n"
  printed.suggestions.map(suggestion => suggestion.row)
}

// Track 1 sets a tick to 10 ms. For 1.5 s, track 2 holds C4 on channel 1 and E4 on channel 2, and
// track 3 holds G4 on channel 2. Track 4 has only a drum.
pub fn song() -> List<u8> {
  midi_file([
    one_beat_a_second(),
    timed_track(struck(60, 0, 150) + struck(64, 0, 150, channel: 2)),
    timed_track(struck(67, 0, 150, channel: 2)),
    timed_track(struck(36, 0, 150, channel: 10)),
  ])
}
