// A performance with suggested changes. The only change that can be made is to lift a key in the
// middle of a note while another key is held, so whatever a planner asks for, the rules below hold.

import ./keys { Pitch }
import ./performance { Millis, Note, Performance, is_down }

// Release `key` and press it again, while `anchor` stays down.
pub data Lift { key: Pitch, release: Millis, press: Millis, anchor: Pitch }

// Whether some key is down both before and after `time`, without moving.
spec fn is_held_through(notes: [Note], time: Int) -> Bool {
  any note in notes { note.start < time < note.end }
}

pub type Revision {
  pub readonly original: ProofOnly<List<Note>>,
  pub readonly notes: List<Note>,
  pub readonly lifts: List<Lift> = [],
}
  // Every pitch is kept: each note still starts and ends when it did.
  claim every written in @original {
    any note in @notes { note.key == written.key and note.start == written.start }
  }
  claim every written in @original {
    any note in @notes { note.key == written.key and note.end == written.end }
  }

  // In between, its key is up only during a lift that's listed.
  claim every key: Int, time: Int {
    if is_down(@original, key, time) {
      is_down(@notes, key, time)
        or any lift in @lifts { lift.key == key and lift.release <= time < lift.press }
    }
  }

  // No pitch is added.
  claim every key: Int, time: Int {
    if is_down(@notes, key, time) { is_down(@original, key, time) }
  }

  // The keys never all come up together, unless they did in the original.
  claim every time: Int {
    if is_held_through(@original, time) { is_held_through(@notes, time) }
  }

pub fn Revision.new(played: Performance) -> Revision {
  claim result.original == played.notes

  Revision { original: proof_only(played.notes), notes: played.notes }
}

// Splits the note at index `lifted`. Its first part keeps that index, and the rest goes at the end.
pub fn Revision.lift(edit self, lifted: Size, anchor: Size, release: Millis, press: Millis) {
  require lifted < @notes.size, anchor < @notes.size, @notes[lifted].key != @notes[anchor].key
  require @notes[lifted].start < release < press < @notes[lifted].end
  require @notes[anchor].start < release, press < @notes[anchor].end
  claim @original == old @original

  note = @notes[lifted]
  @notes[lifted].end = release
  @notes.push(Note { ..note, start: press })
  @lifts.push(Lift { key: note.key, release, press, anchor: @notes[anchor].key })
}
