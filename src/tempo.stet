// When a MIDI file's ticks fall.

must not panic

import ./performance { Millis, max_millis }

pub type TicksPerBeat = Int where 1 <= it < 0x8000

pub data Tempo { tick: Size, micros_per_beat: u32 }

// `elapsed` is the time of the change in microseconds, multiplied by the ticks in a beat. That's
// exact, so rounding doesn't build up over many changes.
data TimedTempo { tempo: Tempo, elapsed: Size }

fn TimedTempo.elapsed_at(self, tick: Int) -> Size? {
  since = (i128(tick) - @tempo.tick) * @tempo.micros_per_beat
  Size.of(since + @elapsed)
}

// MIDI plays at 120 beats a minute until it's told otherwise.
const opening_tempo = TimedTempo { tempo: Tempo { tick: 0, micros_per_beat: 500_000 }, elapsed: 0 }

pub type TempoMap { ticks_per_beat: TicksPerBeat, changes: List<TimedTempo> }
  claim are_in_order(@changes)
  claim every at, change in @changes { follows(change, @changes[..at].last() else opening_tempo) }

spec fn are_in_order(changes: [TimedTempo]) -> Bool {
  every j in 0..changes.size {
    every i in 0..j {
      changes[i].tempo.tick < changes[j].tempo.tick
        or (changes[i].tempo.tick == changes[j].tempo.tick
          and changes[i].elapsed == changes[j].elapsed)
    }
  }
}

spec fn follows(change: TimedTempo, before: TimedTempo) -> Bool {
  change.elapsed
    == before.elapsed + (change.tempo.tick - before.tempo.tick) * before.tempo.micros_per_beat
}

// Returns none if a change is far too late.
pub fn TempoMap.of(ticks_per_beat: TicksPerBeat, tempos: [Tempo]) -> TempoMap? {
  var changes = List<TimedTempo>(), current = opening_tempo
  for tempo in tempos.sorted_by(change => change.tick) {
    current = TimedTempo { tempo, elapsed: try current.elapsed_at(tempo.tick) }
    changes.push(current)
  }

  TempoMap { ticks_per_beat, changes }
}

// The millisecond that's nearest to a tick, or none if that's too late.
pub fn TempoMap.millis(self, tick: Int) -> Millis? {
  past = @changes[..@changes.partition_point(change => change.tempo.tick <= tick)]
  Millis.of(@nearest_milli(try (past.last() else opening_tempo).elapsed_at(tick)))
}

fn TempoMap.nearest_milli(self, elapsed: Size) -> Size { (elapsed / @ticks_per_beat + 500) / 1000 }

// A tick, its millisecond, and that of the tick after it.
pub data Ticks { last: Int, last_time: Size, next_time: Size? }

// Finds the last tick whose millisecond isn't after `time`.
pub fn TempoMap.ticks_around(self, time: Millis) -> Ticks {
  claim result.last >= 0 and @millis(result.last) == result.last_time and result.last_time <= time
  claim if result.next_time is some(next) {
    next > time and (next > max_millis or @millis(result.last + 1) == next)
  }

  latest = (time * 1000 + 500) * @ticks_per_beat - 1
  past = @changes[..@changes.partition_point(change => change.elapsed <= latest)]
  change = past.last() else opening_tempo
  step = Int(change.tempo.micros_per_beat)

  // A tempo of 0 takes no time, so if it's still in force, no later tick has a later time.
  if step == 0 {
    return Ticks {
      last: change.tempo.tick,
      last_time: @nearest_milli(change.elapsed),
      next_time: none,
    }
  }

  steps = (latest - change.elapsed) / step
  elapsed = change.elapsed + steps * step
  Ticks {
    last: change.tempo.tick + steps,
    last_time: @nearest_milli(elapsed),
    next_time: @nearest_milli(elapsed + step),
  }
}
