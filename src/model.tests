// The keyboard as SPEC.md and README.md word it, moving every strip a millisecond at a time. It
// shares only types with the real code.
import ./performance { Note }
import ./transport { Cut, Machine }

// One millisecond of one strip being played.
pub data Reading { time: Int, key: Int, position: Int, speed: Int }
pub data Run { readings: List<Reading> = [], cuts: List<Cut> = [] }

pub fn run(notes: [Note], machine: Machine) -> Run {
  var outcome = Run {}, positions = [0; 128]
  used_keys = Set.of(notes.map(note => note.key)).keys().sorted()
  for time in 0..(notes.map(note => note.end).max() else 0) {
    var pulled = List<Int>()
    for key in used_keys {
      held = notes.first_where(note => note.key == key and note.start <= time < note.end) else {
        positions[key] = max(positions[key] - machine.spring * 65_536, 0)
        continue
      }

      if positions[key] + 65_536 <= machine.strip_lengths[key] * 65_536 {
        pulled.push(key)
      } else if not outcome.cuts.any(cut => cut.note == held) {
        outcome.cuts.push(Cut { note: held, at: time })
      }
    }

    for key in pulled {
      speed = 655_360_000 / (10_000 + machine.drag * (pulled.size - 1))
      outcome.readings.push(Reading { time, key, position: positions[key], speed })
      positions[key] += speed
    }
  }

  outcome
}
