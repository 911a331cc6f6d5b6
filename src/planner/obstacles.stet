// Keeps lifts clear of the pedal and of barriers. A key isn't lifted while a pedal would catch it,
// so its turn comes before the pedal goes down, or once it's up.

part of planner

// If a pedal would catch a lift at `due`, moves it to one end of that pedalling.
inline fn Planner.clear_of_pedal(self, index: Size, due: Int) -> Int {
  if @grid.pedals.is_empty() { return due }  // This is the planner's inner loop.

  pedalling = @grid.catching(@revision.notes[index].key, due) else return due
  if @is_worth_lifting_at(index, pedalling.down) { pedalling.down } else { pedalling.up }
}

// An early lift has to win a quarter of a strip, or else enough to outlast the note or the pedal.
// Otherwise a chord that's pedalled just after it's struck would stutter, and still be cut.
fn Planner.is_worth_lifting_at(self, index: Size, time: Millis) -> Bool {
  note = @revision.notes[index]
  now = @transport.now
  if time < max(now, note.start + @pace) { return false }

  strip = @transport.voices[note.key].strip
  runs_out = now + strip.time_left()
  var wanted = min(@shortfall(index), strip.length / tape_per_milli / 4)
  if @grid.catching(note.key, runs_out) is some(pedalling) {
    wanted = min(wanted, pedalling.up - runs_out)
  }

  // It wins the tape that's been used, and plays none while that rewinds.
  used = strip.position / tape_per_milli + time - now
  used + max(used / @transport.spring, @pace) >= wanted
}

// Brings a turn forward from `start`, if its key wouldn't be back down before the next barrier.
fn Planner.clear_of_barrier(self, need: Need, start: Int) -> Int {
  barrier = @grid.next_barrier(need.key, start) else return start
  gap = max(need.turn - @pace, @pace)
  min(start, @grid.at_or_before(@grid.at_or_before(barrier - 1) - gap))
}

// When a key that can't be lifted now will be past the pedal or the barrier that may be in its way.
fn Planner.past_obstacle(self, key: Pitch) -> Millis {
  now = @transport.now
  @grid.catching(key, now)?.up else @grid.next_barrier(key, now) else max_millis
}
