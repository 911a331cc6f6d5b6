// A performance with suggested changes. The only change that can be made is to lift a key in the
// middle of a note while another key is held, so whatever a planner asks for, the rules below hold.

import ./keys { Pitch }
import ./performance { Millis, Note, Performance, are_apart, is_down }

// Release `key` and press it again, while `anchor` stays down.
pub data Lift { key: Pitch, release: Millis, press: Millis, anchor: Pitch }

// Notes that start within this many milliseconds of each other are struck together, as a chord.
const chord_spread = 50

// Whether some key is down both before and after `time`, without moving.
spec fn is_held_through(notes: [Note], time: Int) -> Bool {
  any note in notes { note.start < time < note.end }
}

// Every pitch is kept, and none is added.
spec fn keeps_pitches(original: [Note], revised: [Note], lifts: [Lift]) -> Bool {
  // Each note still starts and ends when it did.
  (every written in original {
    (any note in revised { note.key == written.key and note.start == written.start })
      and (any note in revised { note.key == written.key and note.end == written.end })
  })
    // The same keys are down, except during the lifts that are listed.
    and every key: Int, time: Int {
      is_down(revised, key, time)
        == (is_down(original, key, time) and not is_lifted(lifts, key, time))
    }
}

spec fn is_lifted(lifts: [Lift], key: Int, time: Int) -> Bool {
  any lift in lifts { lift.key == key and lift.release <= time < lift.press }
}

// The keys never all come up together, unless they did in the original.
spec fn keeps_chords(original: [Note], revised: [Note]) -> Bool {
  every time: Int {
    if is_held_through(original, time) { is_held_through(revised, time) }
  }
}

// This has README.md's figure, and not `chord_spread`, so that a slip there is caught.
spec fn share_a_chord(a: Note, b: Note) -> Bool { (a.start - b.start).abs() <= 50 }

spec fn is_missing(written: Note, revised: [Note], time: Int) -> Bool {
  written.start <= time < written.end and not is_down(revised, written.key, time)
}

// Whatever else is held, two notes of a chord are up at once only while a third of it is down.
spec fn keeps_part_of_each_chord(original: [Note], revised: [Note]) -> Bool {
  every a in original {
    every b in original {
      every time: Int {
        if a.key != b.key
            and share_a_chord(a, b)
            and is_missing(a, revised, time)
            and is_missing(b, revised, time) {
          any third in original {
            share_a_chord(third, a)
              and share_a_chord(third, b)
              and third.start <= time < third.end
              and is_down(revised, third.key, time)
          }
        }
      }
    }
  }
}

// The key to keep holding is another one, and it's down from before the release until the press.
spec fn keeps_anchors(revised: [Note], lifts: [Lift]) -> Bool {
  every lift in lifts {
    lift.anchor != lift.key and lift.release < lift.press and any note in revised {
      note.key == lift.anchor and note.start < lift.release and lift.press <= note.end
    }
  }
}

pub spec fn keeps_rules(original: [Note], revised: [Note], lifts: [Lift]) -> Bool {
  keeps_pitches(original, revised, lifts)
    and keeps_chords(original, revised)
    and keeps_part_of_each_chord(original, revised)
    and keeps_anchors(revised, lifts)
}

pub type Revision {
  pub readonly original: ProofOnly<List<Note>>,
  pub readonly notes: List<Note>,
  // For each note, the index of the original one that it's part of.
  pub readonly sources: List<Size>,
  pub readonly lifts: List<Lift> = [],
}
  claim keeps_rules(@original, @notes, @lifts)
  claim are_apart(@notes)

  // Each of the original notes keeps its index.
  claim @original.size <= @notes.size
  claim every index, written in @original {
    @notes[index].key == written.key and @notes[index].start == written.start
  }

  claim are_apart(@original) and @sources.size == @notes.size
  claim every index, note in @notes {
    @original.get(@sources[index]) is some(written) and is_part_of(note, written)
  }

  // While an original note's key is up, the rest of it is still to come.
  claim every source, written in @original {
    every time: Int {
      if is_missing(written, @notes, time) {
        any rest in @original.size..@notes.size {
          @sources[rest] == source and time < @notes[rest].start
        }
      }
    }
  }

spec fn is_part_of(part: Note, whole: Note) -> Bool {
  part.key == whole.key and whole.start <= part.start and part.end <= whole.end
}

pub fn Revision.new(played: Performance) -> Revision {
  claim result.original == played.notes and result.notes == played.notes and result.lifts.is_empty()

  Revision {
    original: proof_only(played.notes),
    notes: played.notes,
    sources: List.filled_by(played.notes.size, index => index),
  }
}

// When the original note that this one is part of was struck.
fn Revision.struck_at(self, index: Size) -> Millis {
  require index < @notes.size
  claim never panics

  @notes[@sources[index]].start
}

pub inline fn Revision.are_in_one_chord(self, first: Size, second: Size) -> Bool {
  (@struck_at(first) - @struck_at(second)).abs() <= chord_spread
}

// Whether `anchor` keeps a chord going while both of the other notes are up, if they're in one.
pub inline fn Revision.covers(self, anchor: Size, first: Size, second: Size) -> Bool {
  not @are_in_one_chord(first, second)
    or (@are_in_one_chord(anchor, first) and @are_in_one_chord(anchor, second))
}

// Splits the note at index `lifted`. Its first part keeps that index, and the rest goes at the end.
pub fn Revision.lift(edit self, lifted: Size, anchor: Size, release: Millis, press: Millis) {
  proved require lifted < @notes.size,
    anchor < @notes.size,
    @notes[lifted].key != @notes[anchor].key
  proved require @notes[lifted].start < release < press < @notes[lifted].end
  proved require @notes[anchor].start < release, press < @notes[anchor].end
  proved require every earlier in @lifts {
    earlier.anchor != @notes[lifted].key or earlier.press <= release
  }

  proved require every rest in @original.size..@notes.size {
    @notes[rest].start <= release or @covers(anchor, lifted, rest)
  }

  spec whole = (old @notes)[lifted]
  claim @notes.size == old @notes.size + 1 and @notes.last() == Note { ..whole, start: press }
  claim every index, was in old @notes {
    @notes[index] == if index == lifted { Note { ..whole, end: release } } else { was }
  }

  claim @lifts
    == old @lifts + [Lift { key: whole.key, release, press, anchor: (old @notes)[anchor].key }]
  claim @original == old @original
  claim never panics

  spec before = @notes
  spec split = @original[@sources[lifted]]
  spec held = @original[@sources[anchor]]

  // A note that's up during the gap has its rest still to come, so the anchor covers it.
  prove every written in @original {
    every time in release..press {
      if is_missing(written, before, time) and share_a_chord(written, split) {
        share_a_chord(held, written) and share_a_chord(held, split)
      }
    }
  }

  note = @notes[lifted]
  @notes[lifted].end = release
  @notes.push(Note { ..note, start: press })
  @sources.push(@sources[lifted])
  @lifts.push(Lift { key: note.key, release, press, anchor: @notes[anchor].key })
  proof gap_keeps_chords(@original, before, @notes, split, held, release, press)
}

// The performance that following the suggestions would give.
pub fn Revision.performance(self) -> Performance {
  claim keeps_rules(@original, result.notes, @lifts)

  Performance(@notes)
}

// A gap in `split` leaves part of each chord down, since `held` stands in for it.
proof fn gap_keeps_chords(
  original: [Note],
  before: [Note],
  after: [Note],
  split: Note,
  held: Note,
  release: Int,
  press: Int,
) {
  require are_apart(original), original.has(split), original.has(held), held.key != split.key
  require split.start <= release, press <= split.end, held.start <= release, press <= held.end
  require keeps_part_of_each_chord(original, before)
  require every time in release..press { is_down(before, held.key, time) }
  require every key: Int, time: Int {
    is_down(after, key, time)
      == (is_down(before, key, time) and not (key == split.key and release <= time < press))
  }

  require every written in original {
    every time in release..press {
      if is_missing(written, before, time) and share_a_chord(written, split) {
        share_a_chord(held, written) and share_a_chord(held, split)
      }
    }
  }

  claim keeps_part_of_each_chord(original, after)
}
