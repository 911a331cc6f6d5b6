// Runs the whole keyboard through time.
//
// Between one key movement or run-out and the next, the shaft's speed is steady, so the transport
// jumps from each to the next, and visits only the strips that the shaft is pulling. A rewinding
// strip is silent, so where it has reached is worked out when its key is next pressed.

import ./keys { Pitch, key_count }
import ./mechanism { Drag, Speed, Spring, Strip, shaft_speed, tape_per_milli }
import ./performance { Millis, Note }
import ./tapes { Tape }

pub data Machine { strip_lengths: [Millis; key_count], drag: Drag, spring: Spring }

pub spec fn Machine.has_strips_of(self, dubbed: [Tape]) -> Bool {
  dubbed.size == key_count and every key, tape in dubbed { @strip_lengths[key] == tape.length }
}

pub fn Machine.new(dubbed: [Tape], drag: Drag, spring: Spring) -> Machine {
  require dubbed.size == key_count
  claim result.has_strips_of(dubbed) and result.drag == drag and result.spring == spring

  var machine = Machine { strip_lengths: [0; key_count], drag, spring }
  for key, tape in dubbed { machine.strip_lengths[key] = tape.length }
  machine
}

// A key's strip, and the times of the latest note on it.
pub data Voice { key: Pitch, strip: Strip, pressed_at: Millis = 0, released_at: Millis = 0 }

// A stretch of time in which the same voices sound at a steady speed. Their strips are as they were
// at its start.
pub type Span {
  pub readonly start: Millis,
  pub readonly end: Millis,
  pub readonly speed: Speed,
  pub readonly voices: List<Voice>,
} where start < end
  // Each strip has tape for the whole span.
  claim every voice in @voices {
    voice.strip.position + @speed * (@end - @start) <= voice.strip.length
  }

  // And its key is down for all of it.
  claim every voice in @voices { voice.pressed_at <= @start and @end <= voice.released_at }

// A note whose strip ran out while its key was still down.
pub data Cut { note: Note, at: Millis }

pub type Transport {
  pub readonly drag: Drag,
  pub readonly spring: Spring,
  pub readonly now: Millis = 0,
  pub readonly voices: List<Voice>,  // One for each key.
  engaged: List<Pitch> = [],         // The keys that are down and still have tape.
  pub readonly cuts: List<Cut> = [],
} where voices.size == key_count
  claim every key, voice in @voices { voice.key == key and voice.pressed_at <= @now }
  claim every key, voice in @voices { @engaged.has(key) == voice.is_sounding(@now) }
  claim @engaged.all_distinct(key => key)

pub fn Transport.new(machine: Machine) -> Transport {
  claim result.drag == machine.drag and result.spring == machine.spring
  claim result.now == 0 and result.cuts.is_empty()
  claim every key, voice in result.voices {
    voice.released_at == 0
      and voice.strip.position == 0
      and voice.strip.length == machine.strip_lengths[key] * tape_per_milli
  }

  voices = List.filled_by(key_count, key => Voice { key, strip: Strip(machine.strip_lengths[key]) })
  Transport { drag: machine.drag, spring: machine.spring, voices }
}

// Presses a key that's up. It comes up again by itself at `until`.
pub fn Transport.press(edit self, key: Pitch, until: Millis) {
  require @voices[key].released_at <= @now < until

  // The note starts from wherever the spring has brought the tape since the key came up.
  spec before = old @voices[key]
  spec rewound = (old @spring) * tape_per_milli * (old @now - before.released_at)
  claim @voices[key].strip.position == max(before.strip.position - rewound, 0)
  claim @voices[key].pressed_at == old @now and @voices[key].released_at == until
  claim @voices[key].strip.length == before.strip.length

  // It's cut at once if no tape has come back.
  claim if @voices[key].strip.has_run_out() {
    @cuts == old @cuts + [@voices[key].cut(@now)]
  } else {
    @cuts == old @cuts
  }

  // Nothing else moves.
  claim @now == old @now
  claim every other in 0..key_count { other == key or @voices[other] == (old @voices)[other] }

  edit voice = @voices[key]
  voice.strip.rewind(@spring, @now - voice.released_at)
  voice.pressed_at = @now
  voice.released_at = until
  if voice.strip.has_run_out() { @cuts.push(voice.cut(@now)) } else { @engaged.push(key) }
}

// Releases a key sooner than `press` was told.
pub fn Transport.release(edit self, key: Pitch) {
  require @voices[key].pressed_at < @now < @voices[key].released_at

  // Its strip starts to rewind now, from where it is, and nothing else moves.
  claim @voices[key] == Voice { ..(old @voices)[key], released_at: old @now }
  claim every other in 0..key_count { other == key or @voices[other] == (old @voices)[other] }
  claim @now == old @now and @cuts == old @cuts

  @voices[key].released_at = @now
  @engaged.retain(other => other != key)
}

// Moves on to `limit`, or less far if a sounding key comes up or runs out first.
pub fn Transport.advance(edit self, limit: Millis) -> Span {
  require @now < limit
  claim never panics
  claim result.start == old @now and result.end == @now and @now <= limit

  // The span has the voices that were sounding, and their number sets its speed.
  claim every voice: Voice {
    result.voices.has(voice) == (voice == (old @voices)[voice.key] and voice.is_sounding(old @now))
  }

  claim result.voices.all_distinct(voice => voice.key)
  claim result.speed == shaft_speed(@drag, u8(result.voices.size))

  // They sound until its last millisecond, and every other voice is left alone.
  claim every key, before in old @voices {
    if before.is_sounding(old @now) {
      has_moved(before, @voices[key], result.speed * (@now - old @now))
        and @now <= before.released_at
        and @voices[key].strip.position - result.speed + tape_per_milli <= before.strip.length
    } else {
      @voices[key] == before
    }
  }

  // Those that run out while their keys are down are added to the cuts, once each.
  spec listed = old @cuts.size
  claim (old @cuts).is_prefix_of(@cuts) and @cuts[listed..].all_distinct(cut => cut.note.key)
  claim every cut in @cuts[listed..] {
    (old @voices)[cut.note.key].is_sounding(old @now)
      and @voices[cut.note.key].is_spent(@now)
      and @voices[cut.note.key].is_playing(cut.note)
      and cut.at == @now
  }

  claim every key, voice in @voices {
    if (old @voices)[key].is_sounding(old @now) and voice.is_spent(@now) {
      any cut in @cuts[listed..] { cut.note.key == key }
    }
  }

  proof pigeonhole_in_range(@engaged, key => key, 0, key_count)
  start = @now
  speed = shaft_speed(@drag, u8(@engaged.size))
  sounding = @engaged.map(key => @voices[key])
  @now = next_change(sounding, speed, start, limit)
  for done, key in @engaged {
    invariant @voices.size == key_count
    invariant every other, before in old @voices {
      if @engaged[..done].has(other) {
        has_moved(before, @voices[other], speed * (@now - start))
      } else {
        @voices[other] == before
      }
    }

    @voices[key].strip.pull(speed, @now - start)
  }

  spent = @engaged.filter(key => @voices[key].is_spent(@now))
  @cuts.extend(spent.map(key => @voices[key].cut(@now)))
  @engaged.retain(key => @voices[key].is_sounding(@now))
  Span { start, end: @now, speed, voices: sounding }
}

// Whether every key that's down has run out.
pub fn Transport.is_silent(self) -> Bool { @engaged.is_empty() }

spec fn has_moved(before: Voice, after: Voice, distance: Int) -> Bool {
  after == Voice { ..before, strip: after.strip }
    and after.strip.length == before.strip.length
    and after.strip.position == before.strip.position + distance
}

fn next_change(sounding: [Voice], speed: Speed, now: Millis, limit: Millis) -> Millis {
  claim result <= limit
  claim every voice in sounding {
    voice.strip.position + speed * (result - now) <= voice.strip.length
  }

  // Each voice that sounds now still does in the millisecond before the change.
  claim every voice in sounding {
    if voice.is_sounding(now) {
      result <= voice.released_at
        and voice.strip.position + speed * (result - now - 1) + tape_per_milli <= voice.strip.length
    }
  }

  claim if now < limit and sounding.all(voice => voice.is_sounding(now)) { now < result }

  var end = limit
  for voice in sounding {
    end = min(min(end, voice.released_at), now + voice.strip.time_left(speed))
  }

  end
}

pub fn Voice.is_sounding(self, now: Millis) -> Bool {
  now < @released_at and not @strip.has_run_out()
}

pub fn Voice.is_spent(self, now: Millis) -> Bool { now < @released_at and @strip.has_run_out() }

pub spec fn Voice.is_playing(self, note: Note) -> Bool {
  @key == note.key and @pressed_at == note.start and @released_at == note.end
}

fn Voice.cut(self, at: Millis) -> Cut {
  Cut { note: Note { key: @key, start: @pressed_at, end: @released_at }, at }
}
