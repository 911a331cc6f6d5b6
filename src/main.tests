// Helpers for the tests in scenes/, which run the real main on a simulated machine. Each file there
// has one subject.
import server/scenarios { CommandResult, run_command, write_file }
import ./keys
import ./sketches { midi_file, timed_track, wav_file }

// Each key of a C major triad has a steady tone that lasts one second.
pub fn with_tool(scene: fn()) {
  scenarios.run(main, autostart: false, () => {
    write_file("chord.txt", "0 1.5 C4 E4 G4\n")
    write_file("short.txt", "0.01 0.02 C4\n")
    write_file("tones/README", "")
    for key in ["C4", "E4", "G4"] {
      write_file("tones/{key}.wav", wav_file(1000, [20_000; 1000]))
    }

    scene()
  })
}

// One tone, which is slowed down so far that the low keys have whole strips.
pub fn write_high_tone() { write_file("high/C9.wav", wav_file(1024, [0x4141; 256])) }

// Like the highest of the example tones, it gives whole strips up to D5, and C8 has 1.187 s.
pub fn write_long_tone() { write_file("long/C5.wav", wav_file(1000, [20_000; 9500])) }

pub fn refusal(message: Str) -> CommandResult {
  CommandResult { exit_code: 1, stderr: "tapestrip: {message}\n" }
}

// Reads a time such as 1.250.
pub fn millis_in(word: Str) -> Int {
  word.replace(".", "").to_int() else panic("{word} isn't a time")
}

pub fn key_in(word: Str) -> keys.Pitch { keys.parse(word) else panic("{word} isn't a key") }

// The words of each line that has a time of less than a second in it.
pub fn rows_of(text: Str) -> List<List<Text>> {
  text.lines().filter(line => line.contains("0.")).map(line => line.words().map(word => "{word}"))
}

// For each cut that's left by staggering a score, when its note is released and how much it loses.
pub fn losses_in(notes: Str, options: Str = "") -> List<(Int, Int)> {
  write_long_tone()
  write_file("piece.txt", notes)
  still_cut = run_command("stagger piece.txt long {options}").stdout.cut_text("\n\n").1
    else panic("it has both lists")
  still_cut.lines().filter(row => row.contains(".") and not row.ends_with(".")).map(row => {
    words = row.words().list()
    (millis_in(words[3]), millis_in(words[4]))
  })
}

// Saves a song as new.mid, and expects it to have no cut. Returns the rows of its suggestions. At
// 500 ticks a beat, a tick is a millisecond.
pub fn save_uncut(events: [(Int, Text)], options: Str, ticks_per_beat: u16 = 500) -> List<Text> {
  write_long_tone()
  write_file("song.mid", midi_file([timed_track(events)], ticks_per_beat))
  printed = run_command("stagger song.mid long -o new.mid {options}").stdout
  (suggestions, still_cut) = printed.cut_text("\n\n")
  expect still_cut == "No notes cut short.\n"
  expect run_command("cuts new.mid long {options}").stdout == "No notes cut short.\n"
  suggestions.lines()[2..].map(row => "{row}")
}

// Track 1 sets a tick to 10 ms. For 1.5 s, track 2 holds C4 on channel 1 and E4 on channel 2, and
// track 3 holds G4 on channel 2. Track 4 has only a drum.
pub fn song() -> List<u8> {
  midi_file([
    "00 ff5103 0f4240",
    "00 903c40  00 914041  8116 803c00  00 814000",
    "00 914342  8116 4300",
    "00 992440  8116 2400",
  ])
}

// The chord of chord.txt, held by the pedal from 0.1 s, and let go by the fingers at 0.2 s.
pub fn pedalled_song() -> List<u8> {
  midi_file(["00 903c40  00 4040  00 4340  14 b0407f  14 903c00  00 4000  00 4300  8204 b04000"])
}
