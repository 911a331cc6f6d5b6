// The moments at which a suggestion may move a key.

must not panic

import ./performance { Millis, max_millis }
import ./tempo { TempoMap }

// A MIDI file has only the milliseconds of its ticks. A score has no tempo map, and has them all.
pub data Grid { tempo_map: TempoMap? = none }

// A time that's outside any performance is left as it is.
pub fn Grid.at_or_before(self, time: Int) -> Int {
  tempo_map = @tempo_map else return time
  tempo_map.ticks_around(Millis.of(time) else return time).last_time
}

// If time has stopped for good, which a tempo of 0 does, the answer is after any performance.
pub fn Grid.at_or_after(self, time: Int) -> Int {
  tempo_map = @tempo_map else return time
  if not (0 < time <= max_millis) { return time }
  tempo_map.ticks_around(time - 1).next_time else max_millis + 1
}
