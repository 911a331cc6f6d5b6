// Proposes staggered releases, so that long chords can go on.
//
// The planner plays the performance on a transport of its own. At each event it finds the keys
// that will need more tape, and the latest time at which each could be lifted. It gives them turns,
// working back from the last, and lifts a key when its turn comes. Lifting late wins back the most
// tape, so it needs the fewest lifts.
//
// It looks ahead as if the shaft ran at full speed, so drag can only leave it tape to spare.
//
// Keys move only on the grid, so a deadline is rounded down to it, and a wait is rounded up. A
// key isn't lifted while a pedal would catch it, so its turn comes before the pedal goes down, or
// once it's up.
//
// A note that's the only one short of tape looks further, for the lift that wins most (drone.stet).

import ./drone { Drone }
import ./grid { Grid }
import ./keys { Pitch, key_count }
import ./lookahead { Company }
import ./mechanism { tape_per_milli }
import ./performance { Millis, Performance, max_millis }
import ./playback
import ./revision { Revision }
import ./transport { Machine, Transport }

// How quick the player is: the shortest time that a suggestion has a key up or down, and the
// shortest between two suggested releases.
pub type Pace = Int where 1 <= it <= max_millis

// Notes are named by their indexes in the revision.
type Planner {
  pace: Pace,
  grid: Grid,
  company: Company,
  transport: Transport,
  revision: Revision,
  down: List<Size> = [],
  lifted: List<Lifted> = [],
  reserved: [Millis; key_count] = [0; key_count],  // The tape that each key's note should end with.
  next_release: Int = 0,  // No key is lifted before this.
  turn_ends: Int = 0,  // Before this, a key is lifted only if it can't wait.
  waiting: Wait? = none,
}
  // The keys that are down on the transport are those of the notes in `down`.
  claim @down.all_distinct(index => index)
  claim every index in @down {
    @revision.notes.get(index) is some(note)
      and note.end > @transport.now
      and @transport.voices[note.key].is_playing(note)
  }
  claim every voice in @transport.voices {
    voice.released_at <= @transport.now or any index in @down {
      @revision.notes.get(index) is some(note) and voice.is_playing(note)
    }
  }

  // The rest of a lifted note is new, and hasn't been pressed.
  claim @lifted.all_distinct(lifted => lifted.rest)
  claim every lifted in @lifted {
    @revision.original.size <= lifted.rest < @revision.notes.size
      and not @down.has(lifted.rest)
      and @revision.notes[lifted.rest].start >= @transport.now
  }

  // Each lift that isn't over is in `lifted`, with an anchor that's down until it is.
  claim every rest in @revision.original.size..@revision.notes.size {
    @revision.notes[rest].start <= @transport.now or any lifted in @lifted { lifted.rest == rest }
  }
  claim every lifted in @lifted {
    @revision.notes.get(lifted.anchor) is some(anchor)
      and @revision.notes.get(lifted.rest) is some(rest)
      and anchor.start <= @transport.now
      and rest.start <= anchor.end
  }
  claim every lift in @revision.lifts {
    lift.press <= @transport.now or any lifted in @lifted {
      @revision.notes.get(lifted.anchor)?.key == lift.anchor
        and @revision.notes.get(lifted.rest)?.start == lift.press
    }
  }

  // Keys move only on the grid.
  claim every lift in @revision.lifts { @grid.has(lift.release) and @grid.has(lift.press) }

  // No key is released under a pedal.
  claim every lift in @revision.lifts { not @grid.is_caught(lift.key, lift.release) }

// A key that's up: the note that it will come back with, and the one that's held until then.
data Lifted { rest: Size, anchor: Size }

// A note that needs to be lifted. `turn` is how long the next lift should wait for it.
data Need { note: Size, key: Pitch, earliest: Millis, latest: Deadline, turn: Pace }

// A drone whose lift isn't due yet. Its search can be long, so it isn't repeated at every event.
data Wait { drone: Size, until: Int }

// A deadline may have passed before the performance began.
type Deadline = Int where -max_millis <= it <= max_millis

pub fn stagger(
  played: Performance,
  machine: Machine,
  pace: Pace,
  grid: Grid = Grid {},
) -> Revision {
  // So all that's claimed of a Revision holds between the suggestions and this performance.
  claim result.original == played.notes
  claim every lift in result.lifts { grid.has(lift.release) and grid.has(lift.press) }
  claim every lift in result.lifts { not grid.is_caught(lift.key, lift.release) }
  claim terminates
  claim never panics

  if playback.find_cuts(played, machine).is_empty() { return Revision(played) }

  var planner = Planner {
    pace,
    grid,
    company: Company(played.notes, pace + 2),  // An anchor overlaps a lift at both ends.
    transport: Transport(machine),
    revision: Revision(played),
  }

  reserves = lookahead.reserves(played.notes, machine)
  for index, note in played.notes {
    invariant every later in played.notes[index..] { planner.transport.now <= later.start }
    invariant every held in planner.down { held < index or held >= played.notes.size }

    planner.play_until(note.start)
    planner.press(index)
    planner.reserved[note.key] = reserves[index]
  }

  planner.play_until(played.end())
  planner.revision
}

// Whether every lifted key that's due has been pressed again.
spec fn Planner.is_settled(self) -> Bool {
  every lifted in @lifted { @revision.notes[lifted.rest].start > @transport.now }
}

fn Planner.press(edit self, index: Size) {
  proved require index < @revision.notes.size and @revision.notes[index].start == @transport.now
  proved require not @down.has(index), every lifted in @lifted { lifted.rest != index }
  claim @down == old @down + [index] and @lifted == old @lifted
  claim @revision == old @revision and @transport.now == old @transport.now
  claim never panics

  note = @revision.notes[index]
  @transport.press(note.key, note.end)
  @down.push(index)
}

fn Planner.play_until(edit self, end: Millis) {
  proved require @is_settled()
  claim @revision.original == old @revision.original
  claim @is_settled() and @transport.now == max(end, old @transport.now)
  claim every index in @down { (old @down).has(index) or index >= @revision.original.size }

  while @transport.now < end {
    look_again = @lift_if_due()
    @advance(min(look_again, end))
    @press_lifted()
  }
}

// Moves on to `limit`, or less far if something happens first.
fn Planner.advance(edit self, limit: Millis) {
  proved require @is_settled() and @transport.now < limit
  claim @revision == old @revision and old @transport.now < @transport.now <= limit
  claim every index in @down { (old @down).has(index) }
  claim never panics

  var stop = limit
  for at, lifted in @lifted {
    invariant @transport.now < stop <= limit
    invariant every earlier in @lifted[..at] { stop <= @revision.notes[earlier.rest].start }

    stop = min(stop, @revision.notes[lifted.rest].start)
  }

  now = @transport.advance(stop).end
  @down.retain(index => @revision.notes[index].end > now)
}

// Presses the lifted keys that are due.
fn Planner.press_lifted(edit self) {
  claim @is_settled() and @revision == old @revision and @transport.now == old @transport.now
  claim every index in @down { (old @down).has(index) or index >= @revision.original.size }
  claim never panics

  now = @transport.now
  while @lifted.find_where(lifted => @revision.notes[lifted.rest].start == now) is some(at) {
    @press(@lifted.remove(at).rest)
  }
}

// Lifts a key if its turn has come. Returns when to look again.
fn Planner.lift_if_due(edit self) -> Int {
  proved require @is_settled() and @transport.now < max_millis
  claim terminates
  claim never panics
  claim @is_settled() and result > @transport.now and @transport.now == old @transport.now
  claim every index in @down { (old @down).has(index) }
  claim @revision.original == old @revision.original

  now = @transport.now
  next_chance = @grid.at_or_after(now)
  if next_chance > now { return next_chance }

  lone = @find_drone()
  if @waiting is some(wait) and wait.drone == lone and wait.until > now { return wait.until }

  needs = @needs(if lone is some(index) { @drone(index).best_release() } else { none })
  times = @turn_times(needs)
  if lone is some(index) {
    @waiting = Wait { drone: index, until: times.first() else max_millis }
  }

  @take_turn(needs, times)
}

// Lifts the first key whose time has come and that has an anchor. Returns when to look again.
fn Planner.take_turn(edit self, needs: [Need], times: [Int]) -> Int {
  proved require @is_settled() and @transport.now < max_millis
  proved require @transport.now == 0 or @grid.has(@transport.now)
  proved require times.size == needs.size,
    every at, need in needs {
      @down.has(need.note) and times[at] > @revision.notes[need.note].start
    }

  claim never panics
  claim @is_settled() and result > @transport.now and @transport.now == old @transport.now
  claim every index in @down { (old @down).has(index) }
  claim @revision.original == old @revision.original

  now = @transport.now
  var look_again = max_millis
  for at, due in times {
    invariant identical(self, old self) and look_again > now

    if due > now {
      look_again = min(look_again, due)
    } else if @try_lift(needs[at]) {
      @make_room_for(needs[at + 1..])
      return @next_release
    } else if @grid.catching(needs[at].key, now) is some(pedalling) {
      look_again = min(look_again, pedalling.up)
    } else if @grid.next_barrier(needs[at].key, now) is some(barrier) {
      look_again = min(look_again, barrier)
    }
  }

  // A key that has just gone down can be an anchor from the next millisecond.
  if @down.any(index => @revision.notes[index].start == now) { now + 1 } else { look_again }
}

// When to lift each key, so that its turn is over before the next one's has to begin.
fn Planner.turn_times(self, needs: [Need]) -> List<Int> {
  proved require needs.size <= key_count, every need in needs { @down.has(need.note) }
  claim never panics
  claim result.size == needs.size and every at, need in needs { result[at] >= need.earliest }

  var times = List.filled(needs.size, 0), next_turn = Int.max_value()
  for at, need in reverse needs {
    invariant next_turn >= -2 * max_millis * (needs.size - at)

    next_turn = @turn_before(need, next_turn)
    soonest = max(max(need.earliest, @next_release), min(@turn_ends, need.latest))
    times[at] = max(next_turn, soonest)
  }

  times
}

// The last time to start a turn that has to be over by `end`.
fn Planner.turn_before(self, need: Need, end: Int) -> Int {
  proved require end >= -2 * max_millis * key_count, @down.has(need.note)
  claim result >= min(end, 0) - 2 * max_millis
  claim never panics

  // A turn is a gap, and then a pause for the player.
  gap = need.turn - @pace
  due = min(need.latest, @grid.at_or_before(@grid.at_or_before(end - @pace) - gap))
  start = min(due, @clear_of_pedal(need.note, due))

  barrier = @grid.next_barrier(need.key, start) else return start
  min(start, @grid.at_or_before(@grid.at_or_before(barrier - 1) - max(gap, @pace)))
}

// If the keys that are waiting haven't time for whole turns, shortens this one to an equal share.
fn Planner.make_room_for(edit self, waiting: [Need]) {
  now = @transport.now
  for ahead, need in waiting {
    @turn_ends = min(@turn_ends, now + (need.latest - now) / (ahead + 1))
  }
}

// A lifted key doesn't count as company, so there's no drone while one is up.
fn Planner.find_drone(self) -> Size? {
  claim if result is some(index) { @down.has(index) }
  claim never panics

  if not @lifted.is_empty() { return none }

  at = try @down.find_where(index => @shortfall(index) > 0)
  if @down[at + 1..].any(index => @shortfall(index) > 0) { none } else { @down[at] }
}

fn Planner.drone(self, index: Size) -> Drone {
  proved require @down.has(index)
  claim never panics

  note = @revision.notes[index]
  strip = @transport.voices[note.key].strip
  Drone {
    note,
    reserve: @reserved[note.key],
    strip_length: strip.length / tape_per_milli,
    runs_out: @transport.now + strip.time_left(),
    earliest: max(@transport.now, note.start + @pace),
    pace: @pace,
    spring: @transport.spring,
    grid: @grid,
    company: @company,
  }
}

// The most urgent comes first.
fn Planner.needs(self, best_release: Millis?) -> List<Need> {
  claim result.size <= key_count
  claim every need in result {
    @down.has(need.note) and need.earliest > @revision.notes[need.note].start
  }

  claim terminates
  claim never panics

  proof pigeonhole_in_range(@down, index => @revision.notes[index].key, 0, key_count)
  @down.filter_map(index => @need(index, best_release)).sorted_by(need => need.latest)
}

// A note is lifted by the time that it runs out, or if it's a drone, by its best release.
fn Planner.need(self, index: Size, best_release: Millis?) -> Need? {
  proved require @down.has(index)
  claim never panics
  claim if result is some(need) {
    need.note == index and need.earliest > @revision.notes[index].start
  }

  if @shortfall(index) <= 0 { return none }

  note = @revision.notes[index]
  strip = @transport.voices[note.key].strip
  now = @transport.now
  earliest = @grid.at_or_after(max(now, note.start + @pace))
  last_press = @grid.at_or_before(note.end - @pace)
  if earliest + @pace > last_press { return none }

  // The key has to be back down before the last of the others comes up, if there's time for that.
  lift_by = if best_release is some(best) { Int(best) } else { now + strip.time_left() }
  alone_at = @company.lasts_until(note.key, min(lift_by, last_press - @pace))
  in_company = @grid.at_or_before(alone_at - 1)
  back_by = if earliest + @pace <= in_company { min(in_company, last_press) } else { last_press }

  // A lift that ends at `back_by` also keeps the tape from being played in the meantime.
  used = strip.position.ceil_div(tape_per_milli)
  until_home = (used + back_by - now).ceil_div(@transport.spring + 1)
  due = @grid.at_or_before(min(lift_by, back_by - @gap(index, until_home)))
  latest = @clear_of_pedal(index, due)
  if latest + @pace > last_press { return none }

  // Lifts overlap only if there are too many keys to take whole turns within one strip's length.
  whole_turn = @gap(index, (used + latest - now).ceil_div(@transport.spring)) + @pace
  share = strip.length / tape_per_milli / @down.size
  Need { note: index, key: note.key, earliest, latest, turn: max(min(whole_turn, share), @pace) }
}

// If a pedal would catch a lift at `due`, moves it to one end of that pedalling.
inline fn Planner.clear_of_pedal(self, index: Size, due: Int) -> Int {
  if @grid.pedals.is_empty() { return due }  // This is the planner's inner loop.

  pedalling = @grid.catching(@revision.notes[index].key, due) else return due
  if @is_worth_lifting_at(index, pedalling.down) { pedalling.down } else { pedalling.up }
}

// An early lift has to win a quarter of a strip, or else enough to outlast the note or the pedal.
// Otherwise a chord that's pedalled just after it's struck would stutter, and still be cut.
fn Planner.is_worth_lifting_at(self, index: Size, time: Millis) -> Bool {
  note = @revision.notes[index]
  now = @transport.now
  if time < max(now, note.start + @pace) { return false }

  strip = @transport.voices[note.key].strip
  runs_out = now + strip.time_left()
  var wanted = min(@shortfall(index), strip.length / tape_per_milli / 4)
  if @grid.catching(note.key, runs_out) is some(pedalling) {
    wanted = min(wanted, pedalling.up - runs_out)
  }

  // It wins the tape that's been used, and plays none while that rewinds.
  used = strip.position / tape_per_milli + time - now
  used + max(used / @transport.spring, @pace) >= wanted
}

// How many milliseconds of tape the note lacks.
fn Planner.shortfall(self, index: Size) -> Int {
  note = @revision.notes[index]
  wanted = note.end - @transport.now + @reserved[note.key]
  wanted - @transport.voices[note.key].strip.time_left()
}

// How long a key should be up: until it has enough tape, or until its tape is home.
fn Planner.gap(self, index: Size, until_home: Int) -> Int {
  until_enough = @shortfall(index).ceil_div(@transport.spring + 1)
  max(min(until_enough, until_home), @pace)
}

// Returns false if the key is another's anchor, it has none that lasts through the shortest
// lift, a pedal or a barrier is in the way, or it's a drone that has to wait for a better chance.
fn Planner.try_lift(edit self, need: Need) -> Bool {
  proved require @down.has(need.note) and @revision.notes[need.note].start < @transport.now
  proved require @is_settled(), @grid.has(@transport.now)
  claim @is_settled() and @transport.now == old @transport.now
  claim every index in @down { (old @down).has(index) }
  claim if result { @next_release > @transport.now } else { identical(self, old self) }
  claim never panics
  claim @revision.original == old @revision.original

  if @lifted.any(lifted => lifted.anchor == need.note) { return false }

  now = @transport.now
  if @grid.catching(@revision.notes[need.note].key, now) is not none { return false }

  others = @down.filter(index => @can_anchor(index, need.note))
  anchor = @best_anchor(others, need.note) else return false
  press = @press_time(need.note, anchor) else return false

  @lift(need.note, anchor, press)
  @next_release = now + @pace
  @turn_ends = min(now + need.turn, press + @pace)
  true
}

// When to press a key again if it's lifted now, or none if it can't be.
fn Planner.press_time(self, lifting: Size, anchor: Size) -> Millis? {
  proved require @down.has(lifting), @down.has(anchor)
  claim never panics
  claim if result is some(press) {
    @transport.now + @pace <= press < min(@revision.notes[lifting].end, @revision.notes[anchor].end)
      and @grid.has(press)
  }

  now = @transport.now
  note = @revision.notes[lifting]
  position = @transport.voices[note.key].strip.position
  gap = @gap(lifting, position.ceil_div(tape_per_milli * @transport.spring))
  too_late = min(@anchors_until(anchor), @grid.next_barrier(note.key, now) else note.end)
  last_press = @grid.at_or_before(min(too_late - 1, note.end - @pace))
  press = min(@grid.at_or_after(now + gap), last_press)
  if press < now + @pace { return none }

  if @find_drone() == lifting { @drone(lifting).press_time(now, press, last_press) } else { press }
}

// Releases a note's key now, until `press`.
fn Planner.lift(edit self, lifting: Size, anchor: Size, press: Millis) {
  proved require @is_settled(), @down.has(lifting), @down.has(anchor), @can_anchor(anchor, lifting)
  proved require every lifted in @lifted { lifted.anchor != lifting }
  proved require @revision.notes[lifting].start < @transport.now < press
  proved require press < @revision.notes[lifting].end, press < @revision.notes[anchor].end
  proved require @grid.has(@transport.now), @grid.has(press)
  proved require not @grid.is_caught(@revision.notes[lifting].key, @transport.now)
  claim @is_settled() and @transport.now == old @transport.now
  claim every index in @down { (old @down).has(index) }
  claim @revision.original == old @revision.original
  claim never panics

  @revision.lift(lifting, anchor, @transport.now, press)
  @transport.release(@revision.notes[lifting].key)
  @down.retain(index => index != lifting)
  @lifted.push(Lifted { rest: @revision.notes.size - 1, anchor })
}

// Which of the others to keep down while a note is lifted. It's usually the one that sounds
// longest.
fn Planner.best_anchor(self, others: [Size], lifting: Size) -> Size? {
  proved require @down.has(lifting), every index in others { @down.has(index) }
  claim never panics
  claim if result is some(anchor) { others.has(anchor) }

  chord = others.filter(index => @revision.are_in_one_chord(index, lifting))

  // A key of its chord that has just come back can take over, but only from the next millisecond.
  is_handing_over = @down.any(index => {
    @revision.notes[index].start == @transport.now
      and @revision.sources[index] != index
      and @revision.are_in_one_chord(index, lifting)
  })

  if is_handing_over and chord.is_empty() { return none }

  // If more of its chord will need lifts, the key has to be back before they've all run out.
  first_press = @grid.at_or_after(@transport.now + @pace)
  keeps_to_chord = chord.any(index => @shortfall(index) > 0 and @anchors_until(index) > first_press)

  others.max_by(index => {
    (keeps_to_chord and @revision.are_in_one_chord(index, lifting), @anchors_until(index))
  })
}

// While a key of a chord is up, a second can be lifted only with a third as its anchor.
fn Planner.can_anchor(self, anchor: Size, lifting: Size) -> Bool {
  proved require @down.has(anchor), @down.has(lifting)
  claim never panics

  anchor != lifting
    and @revision.notes[anchor].start < @transport.now
    and @lifted.all(lifted => @revision.covers(anchor, lifting, lifted.rest))
}

// An anchor has to sound, unless every key that's down has run out.
fn Planner.anchors_until(self, index: Size) -> Int {
  note = @revision.notes[index]
  if @transport.is_silent() { return note.end }

  min(note.end, @transport.now + @transport.voices[note.key].strip.time_left())
}
