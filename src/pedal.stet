// The sustain pedal, which keeps a key down after it's released.

must not panic

import ./performance { Millis, Note, Performance, is_down }

// The pedal goes down, and comes up again.
pub data Press { down: Millis, up: Millis }

// Whether a key that's released at `time` is kept down.
pub spec fn catches(presses: [Press], time: Int) -> Bool {
  any press in presses { press.down < time < press.up }
}

// No note is dropped, moved or shortened, and no key sounds that wasn't struck.
pub spec fn only_holds_longer(written: [Note], played: [Note]) -> Bool {
  (every wanted in written {
    any note in played { note.key == wanted.key and note.start == wanted.start }
  })
    and (every note in played {
      any wanted in written { note.key == wanted.key and note.start == wanted.start }
    })
    and every key: Int, time: Int {
      if is_down(written, key, time) { is_down(played, key, time) }
    }
}

// Whether `up` is the first time from `release` on at which the pedal has no hold.
spec fn comes_up_at(presses: [Press], release: Int, up: Int) -> Bool {
  release <= up
    and not catches(presses, up)
    and every time in release..up { catches(presses, time) }
}

pub type Pedal { pub readonly presses: List<Press> = [] }
  claim every press in @presses { press.down < press.up }
  claim every j in 0..@presses.size {
    every i in 0..j { @presses[i].up <= @presses[j].down }
  }

// Presses that overlap are one, but one that starts just as the pedal comes up is a new one.
pub fn Pedal.new(take written: List<Press>) -> Pedal {
  claim every time: Int { catches(result.presses, time) == catches(old written, time) }

  written.sort_by_int(press => press.down)
  var presses = List<Press>()
  for done, press in written {
    invariant every kept in presses {
      kept.down < kept.up and every later in written[done..] { kept.down <= later.down }
    }

    invariant every time: Int { catches(presses, time) == catches(written[..done], time) }

    if edit presses.last() is some(last) and press.down < last.up {
      last.up = max(last.up, press.up)
    } else if press.down < press.up {
      presses.push(press)
    }
  }

  Pedal { presses }
}

// The press that catches a release at `time`.
pub fn Pedal.catching(self, time: Int) -> Press? {
  claim (result is not none) == catches(@presses, time)
  claim if result is some(press) { @presses.has(press) and press.down < time < press.up }

  press = try @presses.get(@presses.partition_point(press => press.up <= time))
  if press.down < time { press } else { none }
}

// When a key that's released at `time` comes up.
pub fn Pedal.lets_go(self, time: Millis) -> Millis {
  claim comes_up_at(@presses, time, result)

  @catching(time)?.up else time
}

// The parts of the presses that fall within a note.
pub fn Pedal.during(self, note: Note) -> List<Press> {
  later = @presses[@presses.partition_point(press => press.up <= note.start)..]
  later[..later.partition_point(press => press.down < note.end)].map(press => Press {
    down: max(press.down, note.start),
    up: min(press.up, note.end),
  })
}

// Plays notes that all share one pedal.
pub fn sustain(take notes: List<Note>, presses: List<Press>) -> Performance {
  claim only_holds_longer(old notes, result.notes)

  // A key is down from each strike until its release, and then for as long as the pedal holds it.
  claim every key: Int, time: Int {
    is_down(result.notes, key, time) == any note in old notes {
      note.key == key
        and note.start <= time
        and every since in note.end..time + 1 { catches(presses, since) }
    }
  }

  pedal = Pedal(presses)
  for edit note in notes { note.end = pedal.lets_go(note.end) }
  Performance(notes)
}
