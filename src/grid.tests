import ./tempo { Tempo }

type FewTicks = Int where 0 <= it <= 20
type QuarterMillis = Int where 0 <= it <= 40
type ShortBeat = Int where 1 <= it <= 3
data Change { tick: FewTicks, beat: QuarterMillis }

// The time of each of the first ticks, found by adding up their lengths.
fn tick_times(ticks_per_beat: Int, tempos: [Tempo]) -> List<Int> {
  var times = List<Int>(), total = 0, beat = 500_000
  for tick in 0..1500 {
    times.push((total + 500 * ticks_per_beat) / (1000 * ticks_per_beat))
    if tempos.last_where(change => change.tick == tick) is some(change) {
      beat = change.micros_per_beat
    }

    total += beat
  }

  times
}

test "the grid has just the ticks' times, through any changes of tempo" (
  ticks_per_beat: ShortBeat,
  changes: List<Change>,
) {
  tempos =
    changes.map(change => Tempo { tick: change.tick, micros_per_beat: u32(250 * change.beat) })
  tempo_map = TempoMap.of(ticks_per_beat, tempos) else panic("none is late")
  grid = Grid { tempo_map }
  times = tick_times(ticks_per_beat, tempos)
  for time in 0..100 {
    before = times.last_where(at => at <= time) else panic("tick 0 is at 0")
    expect grid.at_or_before(time) == before
    expect grid.at_or_after(time) == (times.first_where(at => at >= time) else max_millis + 1)
    if times.any(at => at > time) {
      expect tempo_map.ticks_around(time).last == times.find_last_where(at => at <= time)
    }
  }
}
