// The sustain pedal, which keeps a key down after it's released.

must not panic

import ./performance { Millis, Note, Performance, is_down }

// One use of the pedal, from going down to coming up. A "press" is always a key's.
pub data Pedalling { down: Millis, up: Millis }

// Whether a key that's released at `time` is kept down.
pub spec fn catches(pedallings: [Pedalling], time: Int) -> Bool {
  any pedalling in pedallings { pedalling.down < time < pedalling.up }
}

// No note is dropped, moved or shortened, and no key sounds that wasn't struck.
pub spec fn only_holds_longer(written: [Note], played: [Note]) -> Bool {
  (every wanted in written {
    any note in played { note.key == wanted.key and note.start == wanted.start }
  })
    and (every note in played {
      any wanted in written { note.key == wanted.key and note.start == wanted.start }
    })
    and every key: Int, time: Int {
      if is_down(written, key, time) { is_down(played, key, time) }
    }
}

// Whether `up` is the first time from `release` on at which the pedal has no hold.
spec fn comes_up_at(pedallings: [Pedalling], release: Int, up: Int) -> Bool {
  release <= up
    and not catches(pedallings, up)
    and every time in release..up { catches(pedallings, time) }
}

pub type Pedal { pub readonly pedallings: List<Pedalling> = [] }
  claim every pedalling in @pedallings { pedalling.down < pedalling.up }
  claim every j in 0..@pedallings.size {
    every i in 0..j { @pedallings[i].up <= @pedallings[j].down }
  }

// Pedallings that overlap are one, but one that starts just as the pedal comes up is a new one.
pub fn Pedal.new(take written: List<Pedalling>) -> Pedal {
  claim every time: Int {
    catches(result.pedallings, time) == catches(old written, time)
  }

  written.sort_by_int(pedalling => pedalling.down)
  var pedallings = List<Pedalling>()
  for done, pedalling in written {
    invariant every kept in pedallings {
      kept.down < kept.up and every later in written[done..] { kept.down <= later.down }
    }

    invariant every time: Int { catches(pedallings, time) == catches(written[..done], time) }

    if edit pedallings.last() is some(last) and pedalling.down < last.up {
      last.up = max(last.up, pedalling.up)
    } else if pedalling.down < pedalling.up {
      pedallings.push(pedalling)
    }
  }

  Pedal { pedallings }
}

// The pedalling that catches a release at `time`.
pub fn Pedal.catching(self, time: Int) -> Pedalling? {
  claim (result is not none) == catches(@pedallings, time)
  claim if result is some(pedalling) {
    @pedallings.has(pedalling) and pedalling.down < time < pedalling.up
  }

  pedalling = try @pedallings.get(@pedallings.partition_point(pedalling => pedalling.up <= time))
  if pedalling.down < time { pedalling } else { none }
}

// When a key that's released at `time` comes up.
pub fn Pedal.lets_go(self, time: Millis) -> Millis {
  claim comes_up_at(@pedallings, time, result)

  @catching(time)?.up else time
}

// The parts of the pedallings that fall within a note.
pub fn Pedal.during(self, note: Note) -> List<Pedalling> {
  later = @pedallings[@pedallings.partition_point(pedalling => pedalling.up <= note.start)..]
  later[..later.partition_point(pedalling => pedalling.down < note.end)].map(
    pedalling => Pedalling {
      down: max(pedalling.down, note.start),
      up: min(pedalling.up, note.end),
    }
  )
}

// Plays notes that all share one pedal.
pub fn sustain(take notes: List<Note>, pedallings: List<Pedalling>) -> Performance {
  claim only_holds_longer(old notes, result.notes)

  // A key is down from each strike until its release, and then for as long as the pedal holds it.
  claim every key: Int, time: Int {
    is_down(result.notes, key, time) == any note in old notes {
      note.key == key
        and note.start <= time
        and every since in note.end..time + 1 { catches(pedallings, since) }
    }
  }

  pedal = Pedal(pedallings)
  for edit note in notes { note.end = pedal.lets_go(note.end) }
  Performance(notes)
}
