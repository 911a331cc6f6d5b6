// Inputs for the tests. Generated performances have so few keys and so little time that their notes
// often meet.
import codec
import ./keys { Pitch }
import ./mechanism { Drag, Spring }
import ./performance { Millis, Note, Performance }
import ./transport { Machine }
import ./wav

pub type FewKeys = Int where 60 <= it <= 63
pub type Onset = Int where 0 <= it <= 80
pub type Hold = Int where 1 <= it <= 60
pub data Stroke { key: FewKeys, start: Onset, hold: Hold }

pub fn note(key: Pitch, start: Millis, end: Millis) -> Note { Note { key, start, end } }

pub fn notes_of(strokes: [Stroke]) -> List<Note> {
  strokes.map(stroke => note(stroke.key, stroke.start, stroke.start + stroke.hold))
}

pub fn performance_of(strokes: [Stroke]) -> Performance { Performance(notes_of(strokes)) }

pub fn is_down(notes: [Note], key: Int, time: Int) -> Bool {
  notes.any(held => held.key == key and held.start <= time < held.end)
}

pub type ShortStrip = Int where 0 <= it <= 40
pub type SlowSpring = Int where 1 <= it <= 8
pub data Build { lengths: [ShortStrip; 4], drag: Drag, spring: SlowSpring }

pub fn machine_of(build: Build) -> Machine {
  var machine = uniform(0, build.drag, build.spring)
  for at, length in build.lengths { machine.strip_lengths[60 + at] = length }
  machine
}

pub fn uniform(length: Millis, drag: Drag = 0, spring: Spring = 16) -> Machine {
  Machine { strip_lengths: [length; 128], drag, spring }
}

pub fn wav_file(rate: wav.Rate, samples: [i16]) -> List<u8> {
  var file = wav.header(rate, samples.size)
  for sample in samples { file.put_le16(u16.wrap(sample)) }
  file
}

pub fn from_hex(text: Str) -> List<u8> {
  codec.from_hex(text.replace(" ", "")) else panic("that isn't hex")
}

// Each track is in hex. With 100 ticks in a beat, a tick is 5 ms until the tempo changes.
pub fn midi_file(tracks: [Str], ticks_per_beat: u16 = 100) -> List<u8> {
  var file = concat(["MThd", [0, 0, 0, 6, 0, 1, 0, u8(tracks.size)], ticks_per_beat.be_bytes()])
  for track in tracks {
    body = from_hex(track)
    file += concat(["MTrk", u32(body.size).be_bytes(), body])
  }

  file
}

// A track of messages in hex, each with its tick. Those that share a tick keep their order.
// It writes a wait in at most two bytes, so each has to be under 16,384 ticks.
pub fn timed_track(events: [(Int, Text)]) -> Text {
  var track = "", now = 0
  for (tick, message) in events.sorted_by(((at, _)) => at) {
    wait = tick - now
    if wait >= 16_384 { panic("a wait of {wait} ticks doesn't fit in two bytes") }
    if wait >= 0x80 { track.add((0x80 + wait / 0x80).hex(2)) }
    track.add("{(wait % 0x80).hex(2)} {message} ")
    now = tick
  }

  track
}

pub fn struck(key: Int, start: Int, end: Int, channel: Int = 1) -> List<(Int, Text)> {
  low = (channel - 1).hex(1)
  [(start, "9{low}{key.hex(2)}40"), (end, "8{low}{key.hex(2)}00")]
}

pub fn chord_struck(pitches: [Int], start: Int, end: Int) -> List<(Int, Text)> {
  pitches.flat_map(key => struck(key, start, end))
}

pub fn pedal_held(down: Int, up: Int) -> List<(Int, Text)> { [(down, "b0407f"), (up, "b04000")] }

// A first track that sets the tempo to 60 beats a minute.
pub fn one_beat_a_second() -> Text { timed_track([(0, "ff5103 0f4240")]) }
