// Plans for a drone, which is a note that's short of tape while no other is.
//
// The keys of a long chord can anchor each other at any time, but a drone has only the notes of a
// tune. So it looks back from where it would run out for a lift that really fits: on the grid,
// clear of the pedal, and within one note of the tune.

part of planner

// A drone whose lift isn't due yet. Its search can be long, so it isn't repeated at every event.
data Wait { drone: Size, until: Int }

// A lifted key doesn't count as company, so there's no drone while one is up.
fn Planner.find_drone(self) -> Size? {
  claim if result is some(index) { @down.has(index) }
  claim never panics

  if not @lifted.is_empty() { return none }

  at = try @down.find_where(index => @held(index).shortfall() > 0)
  if @down[at + 1..].any(index => @held(index).shortfall() > 0) { none } else { @down[at] }
}

// Lifts the drone if its time has come. Returns when to look again.
fn Planner.lift_drone_if_due(edit self, lone: Size) -> Int {
  proved require @down.has(lone)
  proved require @is_settled() and @transport.now < max_millis
  proved require @transport.now == 0 or @grid.has(@transport.now)
  claim terminates
  claim never panics
  claim @is_settled() and result > @transport.now and @transport.now == old @transport.now
  claim every index in @down { (old @down).has(index) }
  claim @revision.original == old @revision.original

  now = @transport.now
  if @drone_wait is some(wait) and wait.drone == lone and wait.until > now { return wait.until }

  need = @need(lone, @held(lone).best_release()) else {
    @drone_wait = Wait { drone: lone, until: max_millis }
    return @next_look(max_millis)
  }

  due = @when_ready(need, @clear_of_barrier(need, need.latest))
  @drone_wait = Wait { drone: lone, until: due }
  if due > now { return @next_look(due) }

  if @opening(lone) is some(opening)
      and @held(lone).saving_press(now, opening.press, opening.last_press) is some(press) {
    @lift(need, opening.anchor, press)
    return @next_release
  }

  @next_look(@past_obstacle(need.key))
}

// When the last of the best lifts begins, or when the tape runs out if none is worth making.
fn Held.best_release(self) -> Later {
  claim terminates
  claim never panics

  for aim in reverse @aims() {
    if @runs_out < aim <= @wanted_until() and @last_release(aim) is some(release) { return release }
  }

  @runs_out
}

// How long a lift might make the tape last, in order. A chord only asks whether a lift is worth
// making, but a drone chooses among its few chances, so it has more aims: to win more quarters of a
// strip, and to save the note without its reserve.
fn Held.aims(self) -> List<Int> {
  var aims: List<Int> = copy @worthwhile_aims()[..]
  aims.extend([
    @runs_out + quarters_of(@strip_length, 2),
    @runs_out + quarters_of(@strip_length, 3),
  ])
  aims.push(@note.end)

  // If no pedal is down as the tape runs out, any win will do.
  if @grid.catching(@note.key, @runs_out) is none { aims.push(@runs_out + 1) }

  aims.sort()
  aims.dedup()
  aims
}

// When to press the key again if it's lifted now, given the usual time and the last possible one.
// A lift never spoils the last chance to save the note, so it may be made longer, or refused.
fn Held.saving_press(self, now: Millis, usual: Millis, last: Millis) -> Millis? {
  proved require now < usual <= last, @grid.has(usual), @grid.has(last)
  claim if result is some(press) { usual <= press <= last and @grid.has(press) }
  claim terminates
  claim never panics

  if @after_lift(now, usual).can_be_saved() { return usual }
  if not @after_lift(now, last).is_saved() {
    return if @can_be_saved() { none } else { usual }
  }

  // This ends at `last`, or at a sooner press that leaves a later lift to do the rest.
  longer = (last - usual).partition_point(extra => {
    not @after_lift(now, min(@grid.at_or_after(usual + extra), last)).can_be_saved()
  })

  min(@grid.at_or_after(usual + longer), last)
}

fn Held.is_saved(self) -> Bool { @runs_out >= @note.end }

// Whether it needs at most one more lift.
fn Held.can_be_saved(self) -> Bool { @is_saved() or @last_release(@note.end) is not none }

// A millisecond up wins what the spring rewinds, and the tape that would have been played.
fn Held.after_lift(self, release: Millis, press: Millis) -> Held {
  runs_out = min(@runs_out + (press - release) * (@spring + 1), press + @strip_length)
  Held { ..self, runs_out, earliest: press + @pace }
}

// The last time to begin a lift that makes the tape last until `aim`.
fn Held.last_release(self, aim: Later) -> Millis? {
  claim terminates

  gap = max((aim - @runs_out).ceil_div(@spring + 1), @pace)
  first_press = aim - @strip_length

  // Only to save the note does a key stay up once its tape is home.
  first = if aim == @note.end { @earliest } else { max(@earliest, first_press - gap) }

  var release = @grid.at_or_before(min(@runs_out, @note.end))
  while release >= first {
    decreases release

    if @grid.catching(@note.key, release) is some(pedalling) {
      release = @grid.at_or_before(pedalling.down)
      continue
    }

    // An earlier release never allows a later press, so none of those that are skipped would fit.
    press = @last_press(release, @company.lasts_until(@note.key, release))
    if press < first_press { break }
    if release + gap <= press { return release }
    release = @grid.at_or_before(press - gap)
  }

  none
}
