// The moments at which a suggestion may move a key.

must not panic

import ./keys { Pitch }
import ./pedal { Pedal, Pedalling }
import ./performance { Millis, max_millis }
import ./tempo { TempoMap }

pub data Grid {
  // A MIDI file has only the milliseconds of its ticks. A score has no tempo map, and has them all.
  tempo_map: TempoMap? = none,
  // A barrier is a time at which a key mustn't already be lifted. Where a song doubles a key, the
  // note-off of one note can fall inside the other, and some note-offs would change what the saved
  // file plays if they found their key up (midi_grid.stet). They're in order of key and then time.
  barriers: List<(Pitch, Millis)> = [],
  // For each key, when a pedal would catch its release. It's empty if there are no pedals to mind.
  pedals: List<Pedal> = [],
}

pub spec fn Grid.has(self, time: Int) -> Bool {
  if @tempo_map is some(ticks) {
    any tick: Int { tick >= 0 and ticks.millis(tick) == time }
  }
}

// A time that's outside any performance is left as it is.
pub fn Grid.at_or_before(self, time: Int) -> Int {
  claim min(time, 0) <= result <= time
  claim if 0 <= time <= max_millis { @has(result) }

  tempo_map = @tempo_map else return time
  tempo_map.ticks_around(Millis.of(time) else return time).last_time
}

// If time has stopped for good, which a tempo of 0 does, the answer is after any performance.
pub fn Grid.at_or_after(self, time: Int) -> Int {
  claim result >= time
  claim if 0 < time and result <= max_millis { @has(result) }

  tempo_map = @tempo_map else return time
  if not (0 < time <= max_millis) { return time }
  tempo_map.ticks_around(time - 1).next_time else max_millis + 1
}

pub spec fn Grid.is_caught(self, key: Pitch, time: Int) -> Bool {
  @pedals.get(key) is some(own) and pedal.catches(own.pedallings, time)
}

// The pedalling that would keep a key down if it were released at `time`.
pub fn Grid.catching(self, key: Pitch, time: Int) -> Pedalling? {
  claim (result is not none) == @is_caught(key, time)
  claim if result is some(pedalling) { pedalling.down < time < pedalling.up }

  (try @pedals.get(key)).catching(time)
}

// A lift that starts at `time` has to end before this.
pub fn Grid.next_barrier(self, key: Pitch, time: Int) -> Millis? {
  passed = @barriers.partition_point(((on, at)) => on < key or (on == key and at <= time))
  if @barriers.get(passed) is some((on, at)) and on == key { at } else { none }
}
