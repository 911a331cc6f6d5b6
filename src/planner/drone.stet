// Chooses when to lift a drone, which is a note that's short of tape while no other is.
//
// The keys of a long chord can anchor each other at any time, but a drone has only the notes of a
// tune. So it looks back from where it would run out for a lift that really fits: on the grid,
// clear of the pedal, and within one note of the tune. Its times are for a shaft at full speed.

part of planner

// A drone whose lift isn't due yet. Its search can be long, so it isn't repeated at every event.
data Wait { drone: Size, until: Int }

// A lifted key doesn't count as company, so there's no drone while one is up.
fn Planner.find_drone(self) -> Size? {
  claim if result is some(index) { @down.has(index) }
  claim never panics

  if not @lifted.is_empty() { return none }

  at = try @down.find_where(index => @shortfall(index) > 0)
  if @down[at + 1..].any(index => @shortfall(index) > 0) { none } else { @down[at] }
}

// Lifts the drone if its time has come. Returns when to look again.
fn Planner.lift_drone_if_due(edit self, lone: Size) -> Int {
  proved require @down.has(lone)
  proved require @is_settled() and @transport.now < max_millis
  proved require @transport.now == 0 or @grid.has(@transport.now)
  claim terminates
  claim never panics
  claim @is_settled() and result > @transport.now and @transport.now == old @transport.now
  claim every index in @down { (old @down).has(index) }
  claim @revision.original == old @revision.original

  now = @transport.now
  if @drone_wait is some(wait) and wait.drone == lone and wait.until > now { return wait.until }

  need = @need(lone, @drone(lone).best_release() else @runs_out(lone)) else {
    @drone_wait = Wait { drone: lone, until: max_millis }
    return @next_look(max_millis)
  }

  due = @when_ready(need, @clear_of_barrier(need, need.latest))
  @drone_wait = Wait { drone: lone, until: due }
  if due > now { return @next_look(due) }

  if @opening(lone) is some(opening)
      and @drone(lone).press_time(now, opening.press, opening.last_press) is some(press) {
    @lift(need, opening.anchor, press)
    return @next_release
  }

  @next_look(@past_obstacle(need.key))
}

fn Planner.drone(self, index: Size) -> Drone {
  proved require @down.has(index)
  claim never panics

  note = @revision.notes[index]
  strip = @transport.voices[note.key].strip
  Drone {
    note,
    reserve: @reserved[note.key],
    strip_length: strip.length / tape_per_milli,
    runs_out: @transport.now + strip.time_left(),
    earliest: max(@transport.now, note.start + @pace),
    pace: @pace,
    spring: @transport.spring,
    grid: @grid,
    company: @company,
  }
}

// A time that may be after the end of the performance.
type Later = Int where 0 <= it <= 3 * max_millis

data Drone {
  note: Note,
  reserve: Millis,  // The tape that it should end with.
  strip_length: Millis,
  runs_out: Later,
  earliest: Later,  // It isn't lifted before this.
  pace: Millis,
  spring: Spring,
  grid: read Grid,
  company: read Company,
}

// When the last of the best lifts begins. The best win all the tape that's wanted, or failing that
// save the note, or win the most quarters of a strip.
fn Drone.best_release(self) -> Millis? {
  claim terminates
  claim never panics

  wanted = @note.end + @reserve
  quarters = [1, 2, 3].map(count => @runs_out + count * @strip_length / 4)

  // A smaller win is worth a lift ahead of the pedal only if the tape then outlasts it.
  least = @grid.catching(@note.key, @runs_out)?.up else (@runs_out + 1)
  for aim in reverse (quarters + [wanted, @note.end, least]).sorted() {
    if @runs_out < aim <= wanted and @last_release(aim) is some(release) { return release }
  }

  none
}

// When to press the key again if it's lifted now, given the usual time and the last possible one.
// A lift never spoils the last chance to save the note, so it may be made longer, or refused.
fn Drone.press_time(self, now: Millis, usual: Millis, last: Millis) -> Millis? {
  proved require now < usual <= last, @grid.has(usual), @grid.has(last)
  claim if result is some(press) { usual <= press <= last and @grid.has(press) }
  claim terminates
  claim never panics

  if @after_lift(now, usual).can_be_saved() { return usual }
  if not @after_lift(now, last).is_saved() {
    return if @can_be_saved() { none } else { usual }
  }

  // This ends at `last`, or at a sooner press that leaves a later lift to do the rest.
  longer = (last - usual).partition_point(extra => {
    not @after_lift(now, min(@grid.at_or_after(usual + extra), last)).can_be_saved()
  })

  min(@grid.at_or_after(usual + longer), last)
}

fn Drone.is_saved(self) -> Bool { @runs_out >= @note.end }

// Whether it needs at most one more lift.
fn Drone.can_be_saved(self) -> Bool { @is_saved() or @last_release(@note.end) is not none }

// A millisecond up wins what the spring rewinds, and the tape that would have been played.
fn Drone.after_lift(self, release: Millis, press: Millis) -> Drone {
  runs_out = min(@runs_out + (press - release) * (@spring + 1), press + @strip_length)
  Drone { ..self, runs_out, earliest: press + @pace }
}

// The last time to begin a lift that makes the tape last until `aim`.
fn Drone.last_release(self, aim: Later) -> Millis? {
  claim terminates

  gap = max((aim - @runs_out).ceil_div(@spring + 1), @pace)
  first_press = aim - @strip_length

  // Only to save the note does a key stay up once its tape is home.
  first = if aim == @note.end { @earliest } else { max(@earliest, first_press - gap) }

  var release = @grid.at_or_before(min(@runs_out, @note.end))
  while release >= first {
    decreases release

    if @grid.catching(@note.key, release) is some(pedalling) {
      release = @grid.at_or_before(pedalling.down)
      continue
    }

    // An earlier release never allows a later press, so none of those that are skipped would fit.
    press = @last_press(release)
    if press < first_press { break }
    if release + gap <= press { return release }
    release = @grid.at_or_before(press - gap)
  }

  none
}

// The latest that the key could be pressed again, if it were released at this time.
fn Drone.last_press(self, release: Int) -> Int {
  alone_at = @company.lasts_until(@note.key, release)
  too_late = min(alone_at, @grid.next_barrier(@note.key, release) else @note.end)
  @grid.at_or_before(min(too_late - 1, @note.end - @pace))
}
