// Keeps lifts clear of the pedal and of barriers. A key isn't lifted while a pedal would catch it,
// so its turn comes before the pedal goes down, or once it's up.

part of planner

// If a pedal would catch a lift at `due`, moves it to one end of that pedalling.
inline fn Planner.clear_of_pedal(self, index: Size, due: Int) -> Int {
  if @grid.pedals.is_empty() { return due }  // This is the planner's inner loop.

  pedalling = @grid.catching(@revision.notes[index].key, due) else return due
  if @is_worth_lifting_at(index, pedalling.down) { pedalling.down } else { pedalling.up }
}

// A lift ahead of the pedal is worth making if the tape then lasts until any of these times: as
// long as is wanted, a quarter of a strip longer than it would have, or until the pedal comes up.
// Otherwise a chord that's pedalled just after it's struck would stutter, and still be cut.
fn Held.worthwhile_aims(self) -> [Int; 3] {
  pedal_up = @grid.catching(@note.key, @runs_out)?.up else @wanted_until()
  [@wanted_until(), @runs_out + quarters_of(@strip_length), pedal_up]
}

// This is an estimate, which takes it that an anchor will last until the tape is home, as the keys
// of a chord do for each other. A drone can't count on that, so it first searches for a lift that
// really reaches an aim (drone.stet).
fn Planner.is_worth_lifting_at(self, index: Size, time: Millis) -> Bool {
  held = @held(index)
  if time < held.earliest { return false }

  // It wins the whole milliseconds of tape that have been used, and plays none while those rewind.
  used = @transport.voices[held.note.key].strip.position / tape_per_milli + time - @transport.now
  lasts_until = held.runs_out + used + max(used / held.spring, @pace)
  held.worthwhile_aims().any(aim => aim <= lasts_until)
}

// Brings a turn forward from `start`, if its key wouldn't be back down before the next barrier.
inline fn Planner.clear_of_barrier(self, need: Need, start: Int) -> Int {
  barrier = @grid.next_barrier(need.key, start) else return start
  gap = max(need.turn - @pace, @pace)
  min(start, @grid.at_or_before(@grid.at_or_before(barrier - 1) - gap))
}

// When a key that can't be lifted now will be past the pedal or the barrier that may be in its way.
fn Planner.past_obstacle(self, key: Pitch) -> Millis {
  now = @transport.now
  @grid.catching(key, now)?.up else @grid.next_barrier(key, now) else max_millis
}
