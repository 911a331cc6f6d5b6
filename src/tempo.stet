// When a MIDI file's ticks fall.

must not panic

import ./performance { Millis }

pub type TicksPerBeat = Int where 1 <= it < 0x8000

pub data Tempo { tick: Size, micros_per_beat: u32 }

// `elapsed` is the time of the change in microseconds, multiplied by the ticks in a beat. That's
// exact, so rounding doesn't build up over many changes.
data TimedTempo { tempo: Tempo, elapsed: Size }

fn TimedTempo.elapsed_at(self, tick: Size) -> Size? {
  since = i128(tick - @tempo.tick) * @tempo.micros_per_beat
  Size.of(since + @elapsed)
}

// MIDI plays at 120 beats a minute until it's told otherwise.
const opening_tempo = TimedTempo { tempo: Tempo { tick: 0, micros_per_beat: 500_000 }, elapsed: 0 }

pub type TempoMap { ticks_per_beat: TicksPerBeat, changes: List<TimedTempo> }

// Returns none if a change is far too late.
pub fn TempoMap.of(ticks_per_beat: TicksPerBeat, tempos: [Tempo]) -> TempoMap? {
  var changes = List<TimedTempo>(), current = opening_tempo
  for tempo in tempos.sorted_by(change => change.tick) {
    current = TimedTempo { tempo, elapsed: try current.elapsed_at(tempo.tick) }
    changes.push(current)
  }

  TempoMap { ticks_per_beat, changes }
}

// The millisecond that's nearest to a tick, or none if that's too late.
pub fn TempoMap.millis(self, tick: Size) -> Millis? {
  past = @changes[..@changes.partition_point(change => change.tempo.tick <= tick)]
  elapsed = try (past.last() else opening_tempo).elapsed_at(tick)
  Millis.of((elapsed / @ticks_per_beat + 500) / 1000)
}
