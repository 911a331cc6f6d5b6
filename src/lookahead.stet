// What the planner needs to know about notes that haven't been played yet.

import ./keys { Pitch, key_count }
import ./performance { Millis, Note, are_apart, are_in_order }
import ./transport { Machine }

// Of the notes up to one that starts at `start`: the key and the end of the one that ends last, and
// the last end on any other key.
data Leaders { start: Millis = 0, key: Pitch = 0, end: Millis = 0, other_end: Millis = 0 }

// Says how long a key will have others down beside it.
pub type Company { leaders: List<Leaders> }

// Notes that last less than `shortest` don't count. The notes have to be in order of start.
pub fn Company.new(notes: [Note], shortest: Int) -> Company {
  var leaders = List<Leaders>(), best = Leaders {}
  for note in notes {
    if note.end - note.start < shortest { continue }

    if note.key != best.key {
      best.other_end = max(best.other_end, min(best.end, note.end))
    }

    if note.end > best.end { (best.key, best.end) = (note.key, note.end) }
    leaders.push(Leaders { ..best, start: note.start })
  }

  Company { leaders }
}

// The last end of a note on another key that starts before `time`.
pub fn Company.lasts_until(self, key: Pitch, time: Int) -> Millis {
  started = @leaders.partition_point(leaders => leaders.start < time)
  best = @leaders[..started].last() else return 0
  if best.key == key { best.other_end } else { best.end }
}

// A quarter of a strip is the planner's measure of a useful amount of tape.
pub fn quarters_of(strip_length: Millis, count: u8 = 1) -> Int { strip_length * count / 4 }

// For each note, how many milliseconds of tape it should leave for the next notes on its key,
// because they come too soon for the spring. A quarter of a strip is the most that's kept, which
// gives a long note time to wait for a lift of its own.
pub fn reserves(notes: [Note], machine: Machine) -> List<Millis> {
  proved require are_in_order(notes), are_apart(notes)
  claim result.size == notes.size
  claim never panics

  var reserved: List<Millis> = List.filled(notes.size, 0)
  var following: [Size?; key_count] = [none; key_count]
  for index, note in reverse notes {
    invariant every key in 0..key_count {
      if following[key] is some(at) { index <= at < notes.size and notes[at].key == key }
    }

    if following[note.key] is some(at) {
      next = notes[at]
      wanted =
        min(next.end - next.start + reserved[at], quarters_of(machine.strip_lengths[note.key]))
      reserved[index] = max(wanted - (next.start - note.end) * machine.spring, 0)
    }

    following[note.key] = index
  }

  reserved
}
