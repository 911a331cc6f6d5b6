// Plans for a chord: any number of notes that are short of tape, other than a drone.
//
// At each event it finds the latest time at which each key could be lifted. It gives them turns,
// working back from the last, and lifts a key when its turn comes. Lifting late wins back the most
// tape, so it needs the fewest lifts.

part of planner

// Lifts the first key whose time has come and that has an anchor. Returns when to look again.
fn Planner.take_turns(edit self) -> Int {
  proved require @is_settled() and @transport.now < max_millis
  proved require @transport.now == 0 or @grid.has(@transport.now)
  claim terminates
  claim never panics
  claim @is_settled() and result > @transport.now and @transport.now == old @transport.now
  claim every index in @down { (old @down).has(index) }
  claim @revision.original == old @revision.original

  now = @transport.now
  needs = @needs()
  var look_again = max_millis
  for at, due in @turn_times(needs) {
    invariant identical(self, old self) and look_again > now

    need = needs[at]
    if due > now {
      look_again = min(look_again, due)
    } else if @opening(need.note) is some(opening) {
      @lift(need, opening.anchor, opening.press)
      @make_room_for(needs[at + 1..])
      return @next_release
    } else {
      look_again = min(look_again, @past_obstacle(need.key))
    }
  }

  @next_look(look_again)
}

// The most urgent comes first.
fn Planner.needs(self) -> List<Need> {
  claim result.size <= key_count
  claim every need in result {
    @down.has(need.note) and need.earliest > @revision.notes[need.note].start
  }

  claim terminates
  claim never panics

  proof pigeonhole_in_range(@down, index => @revision.notes[index].key, 0, key_count)
  @down.filter_map(index => @need(index, @held(index).runs_out)).sorted_by(need => need.latest)
}

// When to lift each key, so that its turn is over before the next one's has to begin.
fn Planner.turn_times(self, needs: [Need]) -> List<Int> {
  proved require needs.size <= key_count, every need in needs { @down.has(need.note) }
  claim never panics
  claim result.size == needs.size and every at, need in needs { result[at] >= need.earliest }

  var times = List.filled(needs.size, 0), next_turn = Int.max_value()
  for at, need in reverse needs {
    invariant next_turn >= -2 * max_millis * (needs.size - at)

    next_turn = @turn_before(need, next_turn)
    times[at] = @when_ready(need, next_turn)
  }

  times
}

// The last time to start a turn that has to be over by `end`.
fn Planner.turn_before(self, need: Need, end: Int) -> Int {
  proved require end >= -2 * max_millis * key_count, @down.has(need.note)
  claim result >= min(end, 0) - 2 * max_millis
  claim never panics

  gap = need.turn - @pace
  due = min(need.latest, @grid.at_or_before(@grid.at_or_before(end - @pace) - gap))
  @clear_of_barrier(need, min(due, @clear_of_pedal(need.note, due)))
}

// If the keys that are waiting haven't time for whole turns, shortens this one to an equal share.
fn Planner.make_room_for(edit self, waiting: [Need]) {
  now = @transport.now
  for ahead, need in waiting {
    @turn_ends = min(@turn_ends, now + (need.latest - now) / (ahead + 1))
  }
}
