// Works out by when a note that's short of tape has to be lifted, and how long its turn is. This
// is the planner's inner loop, so it's inline.

part of planner

// A note that needs to be lifted. `turn` is how long the next lift should wait for it.
data Need { note: Size, key: Pitch, earliest: Millis, latest: Deadline, turn: Pace }

// A deadline may have passed before the performance began.
type Deadline = Int where -max_millis <= it <= max_millis

// `lift_by` is the last time that's of any use. Returns none if the note has tape enough, or no
// time for a lift.
inline fn Planner.need(self, index: Size, lift_by: Later) -> Need? {
  proved require @down.has(index)
  claim never panics
  claim if result is some(need) {
    need.note == index and need.earliest > @revision.notes[index].start
  }

  held = @held(index)
  if held.shortfall() <= 0 { return none }

  earliest = @grid.at_or_after(held.earliest)
  last_press = held.last_press_before(held.note.end)
  if earliest + @pace > last_press { return none }

  latest = @clear_of_pedal(index, held.deadline(lift_by, earliest, last_press))
  if latest + @pace > last_press { return none }

  Need { note: index, key: held.note.key, earliest, latest, turn: held.turn(latest, @down.size) }
}

// The last release that gives the key its whole gap. It has to be back down before the last of the
// others comes up, if there's time for that.
inline fn Held.deadline(self, lift_by: Int, earliest: Int, last_press: Int) -> Int {
  alone_at = @company.lasts_until(@note.key, min(lift_by, last_press - @pace))
  in_company = @last_press_before(alone_at)
  back_by = if earliest + @pace <= in_company { in_company } else { last_press }
  @grid.at_or_before(min(lift_by, back_by - @gap_until(back_by)))
}

// A turn is a gap, and then a pause for the player. It's cut short, so that lifts overlap, only if
// there are too many keys to take whole turns within one strip's length.
inline fn Held.turn(self, release: Int, keys_down: Size) -> Int {
  share = @strip_length / keys_down
  max(min(@gap_from(release) + @pace, share), @pace)
}

// Puts a lift off from `time` until the player is ready for it.
fn Planner.when_ready(self, need: Need, time: Int) -> Int {
  max(max(time, need.earliest), max(@next_release, min(@turn_ends, need.latest)))
}
