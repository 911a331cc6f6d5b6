// What the musician plays: which keys are down, and when.

import ./keys { Pitch, key_count }

// Twelve hours, which is about all the sound that a WAV file can hold.
pub const max_millis = 12 * 60 * 60 * 1000

pub type Millis = Int where 0 <= it <= max_millis

// The key goes down at `start`, and comes up at `end`.
pub data Note { key: Pitch, start: Millis, end: Millis } where start < end

// The notes are in order of start and then key, and two on the same key never overlap.
pub type Performance { pub readonly notes: List<Note> }

// A key has only one strip, so where its notes overlap, the later one takes over from the earlier,
// and holds the key until both have ended.
pub fn Performance.new(take written: List<Note>) -> Performance {
  written.sort_by_int(note => note.start * key_count + note.key)
  var notes = List<Note>()
  var latest: [Size?; key_count] = [none; key_count]
  for note in written {
    var end = note.end
    if latest[note.key] is some(at) and notes[at].end > note.start {
      end = max(end, notes[at].end)
      if notes[at].start >= note.start {  // They start together, so they're one note.
        notes[at].end = end
        continue
      }

      notes[at].end = note.start
    }

    latest[note.key] = notes.size
    notes.push(Note { ..note, end })
  }

  Performance { notes }
}

// When the last key comes up.
pub fn Performance.end(self) -> Millis { @notes.max_by(note => note.end)?.end else 0 }

// Writes a time as seconds, such as 1.250.
pub fn seconds(millis: Size) -> Text { "{millis / 1000}.{(millis % 1000).zero_pad(3)}" }
