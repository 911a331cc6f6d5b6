// What the musician plays: which keys are down, and when.

import ./keys { Pitch, key_count }

// Twelve hours, which is about all the sound that a WAV file can hold.
pub const max_millis = 12 * 60 * 60 * 1000

pub type Millis = Int where 0 <= it <= max_millis

// The key goes down at `start`, and comes up at `end`.
pub data Note { key: Pitch, start: Millis, end: Millis } where start < end

// Whether the key is down in the millisecond that starts at `time`.
pub spec fn is_down(notes: [Note], key: Int, time: Int) -> Bool {
  any note in notes { note.key == key and note.start <= time < note.end }
}

pub spec fn overlap(a: Note, b: Note) -> Bool {
  a.key == b.key and a.start < b.end and b.start < a.end
}

pub spec fn are_apart(notes: [Note]) -> Bool {
  every j in 0..notes.size {
    every i in 0..j { not overlap(notes[i], notes[j]) }
  }
}

// By start, and then by key.
pub spec fn are_in_order(notes: [Note]) -> Bool {
  every j in 0..notes.size {
    every i in 0..j {
      notes[i].start < notes[j].start
        or (notes[i].start == notes[j].start and notes[i].key <= notes[j].key)
    }
  }
}

pub type Performance { pub readonly notes: List<Note> }
  claim are_in_order(@notes)
  claim are_apart(@notes)

// A key has only one strip, so where its notes overlap, the later one takes over from the earlier,
// and holds the key until both have ended.
pub fn Performance.new(take written: List<Note>) -> Performance {
  // The same keys are down as were written, and each is struck when it was written to be.
  claim every key: Int, time: Int {
    is_down(result.notes, key, time) == is_down(old written, key, time)
  }

  claim every wanted in old written {
    any note in result.notes { note.key == wanted.key and note.start == wanted.start }
  }

  claim every note in result.notes {
    any wanted in old written { note.key == wanted.key and note.start == wanted.start }
  }

  // Notes that don't overlap are only put in order.
  claim if are_apart(old written) { is_permutation(result.notes, old written) }

  written.sort_by_int(note => note.start * key_count + note.key)
  var notes = List<Note>()
  var latest: [Size?; key_count] = [none; key_count]
  for done, note in written {
    invariant every kept in notes {
      every later in written[done..] {
        kept.start < later.start or (kept.start == later.start and kept.key <= later.key)
      }
    }

    invariant every key in 0..key_count {
      if latest[key] is some(at) { at < notes.size and notes[at].key == key }
    }

    invariant every index, kept in notes { latest[kept.key] is some(at) and index <= at }
    invariant every key: Int, time: Int {
      is_down(notes, key, time) == is_down(written[..done], key, time)
    }

    invariant every wanted in written[..done] {
      any kept in notes { kept.key == wanted.key and kept.start == wanted.start }
    }

    invariant if are_apart(written) { notes == written[..done] }

    var end = note.end
    if latest[note.key] is some(at) and notes[at].end > note.start {
      end = max(end, notes[at].end)
      if notes[at].start >= note.start {  // They start together, so they're one note.
        notes[at].end = end
        continue
      }

      notes[at].end = note.start
    }

    latest[note.key] = notes.size
    notes.push(Note { ..note, end })
  }

  Performance { notes }
}

// When the last key comes up.
pub fn Performance.end(self) -> Millis {
  claim every note in @notes { note.end <= result }
  claim result == 0 or any note in @notes { note.end == result }

  @notes.max_by(note => note.end)?.end else 0
}

// Writes a time as seconds, such as 1.250.
pub fn seconds(millis: Size) -> Text { "{millis / 1000}.{(millis % 1000).zero_pad(3)}" }
