// The sustain pedal, which keeps a key down after it's released.

import ./performance { Millis, Note, Performance }

// The pedal goes down, and comes up again.
pub data Press { down: Millis, up: Millis }

// Whether a key that's released at `time` is kept down.
pub spec fn catches(presses: [Press], time: Int) -> Bool {
  any press in presses { press.down < time < press.up }
}

pub type Pedal { pub readonly presses: List<Press> = [] }
  claim every press in @presses { press.down < press.up }
  claim every j in 0..@presses.size {
    every i in 0..j { @presses[i].up <= @presses[j].down }
  }

// Presses that overlap are one, but one that starts just as the pedal comes up is a new one.
pub fn Pedal.new(take written: List<Press>) -> Pedal {
  written.sort_by_int(press => press.down)
  var presses = List<Press>()
  for press in written {
    if edit presses.last() is some(last) and press.down < last.up {
      last.up = max(last.up, press.up)
    } else if press.down < press.up {
      presses.push(press)
    }
  }

  Pedal { presses }
}

// The press that catches a release at `time`.
pub fn Pedal.catching(self, time: Int) -> Press? {
  press = try @presses.get(@presses.partition_point(press => press.up <= time))
  if press.down < time { press } else { none }
}

// When a key that's released at `time` comes up.
pub fn Pedal.lets_go(self, time: Millis) -> Millis { @catching(time)?.up else time }

// The parts of the presses that fall within a note.
pub fn Pedal.during(self, note: Note) -> List<Press> {
  later = @presses[@presses.partition_point(press => press.up <= note.start)..]
  later[..later.partition_point(press => press.down < note.end)].map(press => Press {
    down: max(press.down, note.start),
    up: min(press.up, note.end),
  })
}

// Plays notes that all share one pedal.
pub fn sustain(take notes: List<Note>, presses: List<Press>) -> Performance {
  pedal = Pedal(presses)
  for edit note in notes { note.end = pedal.lets_go(note.end) }
  Performance(notes)
}
