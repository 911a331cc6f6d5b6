// How the keyboard moves, as SPEC.md and README.md word it: every strip, a millisecond at a time.
// None of this runs. It's what playback is proved to do, so it mustn't call the real code.

import ./keys { key_count }
import ./mechanism { tape_per_milli }
import ./performance { Note, is_down }
import ./transport { Cut, Machine }

// How much of the key's strip has been pulled past the head.
pub spec fn position(notes: [Note], machine: Machine, key: Int, time: Int) -> Int {
  decreases (max(time, 0), 0)

  if time <= 0 { return 0 }

  before = position(notes, machine, key, time - 1)
  if is_pulled(notes, machine, key, time - 1) { return before + speed(notes, machine, time - 1) }
  if is_down(notes, key, time - 1) { return before }
  max(before - machine.spring * tape_per_milli, 0)
}

pub spec fn length(machine: Machine, key: Int) -> Int {
  (machine.strip_lengths.get(key) else 0) * tape_per_milli
}

// Whether the strip has at least a millisecond of tape left.
pub spec fn has_tape(notes: [Note], machine: Machine, key: Int, time: Int) -> Bool {
  decreases (max(time, 0), 1)

  position(notes, machine, key, time) + tape_per_milli <= length(machine, key)
}

pub spec fn is_pulled(notes: [Note], machine: Machine, key: Int, time: Int) -> Bool {
  decreases (max(time, 0), 2)

  is_down(notes, key, time) and has_tape(notes, machine, key, time)
}

// The tape that passes each head in the millisecond that starts at `time`.
pub spec fn speed(notes: [Note], machine: Machine, time: Int) -> Int {
  decreases (max(time, 0), 3)

  pulled = range_list(0, key_count).count(key => is_pulled(notes, machine, key, time))
  speed_with(machine.drag, pulled)
}

pub spec fn speed_with(drag: Int, pulled: Int) -> Int {
  tape_per_milli * 10_000 / (10_000 + max(drag, 0) * max(pulled - 1, 0))
}

// Whether `at` is the first moment of the note at which its strip has no tape.
pub spec fn runs_out(notes: [Note], machine: Machine, note: Note, at: Int) -> Bool {
  note.start <= at < note.end
    and not has_tape(notes, machine, note.key, at)
    and every time in note.start..at { has_tape(notes, machine, note.key, time) }
}

// Whether every note that runs out of tape is listed once, with the time, and no other note is.
pub spec fn lists_cuts(cuts: [Cut], notes: [Note], machine: Machine) -> Bool {
  cuts.all_distinct(cut => cut.note)
    and (every cut in cuts {
      notes.has(cut.note) and runs_out(notes, machine, cut.note, cut.at)
    })
    and (every note in notes {
      (any cut in cuts { cut.note == note })
        or every time in note.start..note.end { has_tape(notes, machine, note.key, time) }
    })
}
