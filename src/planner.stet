// Proposes staggered releases, so that long chords can go on.
//
// The planner plays the performance on a transport of its own, and at each event asks whether a key
// is due to be lifted. This file keeps its records, and proves that any lift keeps the rules. The
// choices are made in planner/:
// - chord.stet gives turns to the notes that are short of tape.
// - drone.stet takes over while only one is, and searches for the lift that wins most.
// - Both use held.stet for a note's tape, needs.stet for its deadline, obstacles.stet to keep clear
//   of the pedal and of barriers, and anchors.stet for the key to keep holding.
//
// It looks ahead as if the shaft ran at full speed, so drag can only leave it tape to spare. Keys
// move only on the grid, so a deadline is rounded down to it, and a wait is rounded up.

part planner/anchors, planner/chord, planner/drone, planner/held, planner/needs, planner/obstacles

import ./grid { Grid }
import ./keys { Pitch, key_count }
import ./lookahead { Company, quarters_of }
import ./mechanism { Spring, tape_per_milli }
import ./performance { Millis, Note, Performance, max_millis }
import ./playback
import ./revision { Revision }
import ./transport { Machine, Transport }

// How quick the player is: the shortest time that a suggestion has a key up or down, and the
// shortest between two suggested releases.
pub type Pace = Int where 1 <= it <= max_millis

// Notes are named by their indexes in the revision.
type Planner {
  pace: Pace,
  grid: Grid,
  company: Company,
  transport: Transport,
  revision: Revision,
  down: List<Size> = [],
  lifted: List<Lifted> = [],
  reserved: [Millis; key_count] = [0; key_count],  // The tape that each key's note should end with.
  next_release: Int = 0,  // No key is lifted before this.
  turn_ends: Int = 0,  // Before this, a key is lifted only if it can't wait.
  drone_wait: Wait? = none,
}
  // The keys that are down on the transport are those of the notes in `down`.
  claim @down.all_distinct(index => index)
  claim every index in @down {
    @revision.notes.get(index) is some(note)
      and note.end > @transport.now
      and @transport.voices[note.key].is_playing(note)
  }
  claim every voice in @transport.voices {
    voice.released_at <= @transport.now or any index in @down {
      @revision.notes.get(index) is some(note) and voice.is_playing(note)
    }
  }

  // The rest of a lifted note is new, and hasn't been pressed.
  claim @lifted.all_distinct(lifted => lifted.rest)
  claim every lifted in @lifted {
    @revision.original.size <= lifted.rest < @revision.notes.size
      and not @down.has(lifted.rest)
      and @revision.notes[lifted.rest].start >= @transport.now
  }

  // Each lift that isn't over is in `lifted`, with an anchor that's down until it is.
  claim every rest in @revision.original.size..@revision.notes.size {
    @revision.notes[rest].start <= @transport.now or any lifted in @lifted { lifted.rest == rest }
  }
  claim every lifted in @lifted {
    @revision.notes.get(lifted.anchor) is some(anchor)
      and @revision.notes.get(lifted.rest) is some(rest)
      and anchor.start <= @transport.now
      and rest.start <= anchor.end
  }
  claim every lift in @revision.lifts {
    lift.press <= @transport.now or any lifted in @lifted {
      @revision.notes.get(lifted.anchor)?.key == lift.anchor
        and @revision.notes.get(lifted.rest)?.start == lift.press
    }
  }

  // Keys move only on the grid.
  claim every lift in @revision.lifts { @grid.has(lift.release) and @grid.has(lift.press) }

  // No key is released under a pedal.
  claim every lift in @revision.lifts { not @grid.is_caught(lift.key, lift.release) }

// A key that's up: the note that it will come back with, and the one that's held until then.
data Lifted { rest: Size, anchor: Size }

pub fn stagger(
  played: Performance,
  machine: Machine,
  pace: Pace,
  grid: Grid = Grid {},
) -> Revision {
  // So all that's claimed of a Revision holds between the suggestions and this performance.
  claim result.original == played.notes
  claim every lift in result.lifts { grid.has(lift.release) and grid.has(lift.press) }
  claim every lift in result.lifts { not grid.is_caught(lift.key, lift.release) }
  claim terminates
  claim never panics

  if playback.find_cuts(played, machine).is_empty() { return Revision(played) }

  var planner = Planner {
    pace,
    grid,
    company: Company(played.notes, pace + 2),  // An anchor overlaps a lift at both ends.
    transport: Transport(machine),
    revision: Revision(played),
  }

  reserves = lookahead.reserves(played.notes, machine)
  for index, note in played.notes {
    invariant every later in played.notes[index..] { planner.transport.now <= later.start }
    invariant every held in planner.down { held < index or held >= played.notes.size }

    planner.play_until(note.start)
    planner.press(index)
    planner.reserved[note.key] = reserves[index]
  }

  planner.play_until(played.end())
  planner.revision
}

// Whether every lifted key that's due has been pressed again.
spec fn Planner.is_settled(self) -> Bool {
  every lifted in @lifted { @revision.notes[lifted.rest].start > @transport.now }
}

fn Planner.press(edit self, index: Size) {
  proved require index < @revision.notes.size and @revision.notes[index].start == @transport.now
  proved require not @down.has(index), every lifted in @lifted { lifted.rest != index }
  claim @down == old @down + [index] and @lifted == old @lifted
  claim @revision == old @revision and @transport.now == old @transport.now
  claim never panics

  note = @revision.notes[index]
  @transport.press(note.key, note.end)
  @down.push(index)
}

fn Planner.play_until(edit self, end: Millis) {
  proved require @is_settled()
  claim @revision.original == old @revision.original
  claim @is_settled() and @transport.now == max(end, old @transport.now)
  claim every index in @down { (old @down).has(index) or index >= @revision.original.size }

  while @transport.now < end {
    look_again = @lift_if_due()
    @advance(min(look_again, end))
    @press_lifted()
  }
}

// Moves on to `limit`, or less far if something happens first.
fn Planner.advance(edit self, limit: Millis) {
  proved require @is_settled() and @transport.now < limit
  claim @revision == old @revision and old @transport.now < @transport.now <= limit
  claim every index in @down { (old @down).has(index) }
  claim never panics

  var stop = limit
  for at, lifted in @lifted {
    invariant @transport.now < stop <= limit
    invariant every earlier in @lifted[..at] { stop <= @revision.notes[earlier.rest].start }

    stop = min(stop, @revision.notes[lifted.rest].start)
  }

  now = @transport.advance(stop).end
  @down.retain(index => @revision.notes[index].end > now)
}

// Presses the lifted keys that are due.
fn Planner.press_lifted(edit self) {
  claim @is_settled() and @revision == old @revision and @transport.now == old @transport.now
  claim every index in @down { (old @down).has(index) or index >= @revision.original.size }
  claim never panics

  now = @transport.now
  while @lifted.find_where(lifted => @revision.notes[lifted.rest].start == now) is some(at) {
    @press(@lifted.remove(at).rest)
  }
}

// Lifts a key if its turn has come. Returns when to look again.
fn Planner.lift_if_due(edit self) -> Int {
  proved require @is_settled() and @transport.now < max_millis
  claim terminates
  claim never panics
  claim @is_settled() and result > @transport.now and @transport.now == old @transport.now
  claim every index in @down { (old @down).has(index) }
  claim @revision.original == old @revision.original

  now = @transport.now
  next_chance = @grid.at_or_after(now)
  if next_chance > now { return next_chance }

  if @find_drone() is some(index) { @lift_drone_if_due(index) } else { @take_turns() }
}

// When to look again if nothing was lifted, and nothing is due before `time`.
fn Planner.next_look(self, time: Int) -> Int {
  // A key that has just gone down can be an anchor from the next millisecond.
  now = @transport.now
  if @down.any(index => @revision.notes[index].start == now) { now + 1 } else { time }
}

// Whether lifting a note now, until `press`, would keep the rules.
spec fn Planner.may_lift(self, lifting: Size, anchor: Size, press: Int) -> Bool {
  @down.has(lifting)
    and @down.has(anchor)
    and @can_anchor(anchor, lifting)
    and (every lifted in @lifted { lifted.anchor != lifting })
    and @transport.now < press < min(@revision.notes[lifting].end, @revision.notes[anchor].end)
    and not @grid.is_caught(@revision.notes[lifting].key, @transport.now)
}

// Releases a note's key now, until `press`.
fn Planner.lift(edit self, need: Need, anchor: Size, press: Millis) {
  proved require @is_settled(), @may_lift(need.note, anchor, press)
  proved require @revision.notes[need.note].start < @transport.now
  proved require @grid.has(@transport.now), @grid.has(press)
  claim @is_settled() and @transport.now == old @transport.now and @next_release > @transport.now
  claim every index in @down { (old @down).has(index) }
  claim @revision.original == old @revision.original
  claim never panics

  now = @transport.now
  @revision.lift(need.note, anchor, now, press)
  @transport.release(@revision.notes[need.note].key)
  @down.retain(index => index != need.note)
  @lifted.push(Lifted { rest: @revision.notes.size - 1, anchor })
  @next_release = now + @pace
  @turn_ends = min(now + need.turn, press + @pace)
}
