// Works out by when a note that's short of tape has to be lifted, and how long its turn is.

part of planner

// A note that needs to be lifted. `turn` is how long the next lift should wait for it.
data Need { note: Size, key: Pitch, earliest: Millis, latest: Deadline, turn: Pace }

// A deadline may have passed before the performance began.
type Deadline = Int where -max_millis <= it <= max_millis

// `lift_by` is the last time that's of any use. Returns none if the note has tape enough, or no
// time for a lift.
fn Planner.need(self, index: Size, lift_by: Later) -> Need? {
  proved require @down.has(index)
  claim never panics
  claim if result is some(need) {
    need.note == index and need.earliest > @revision.notes[index].start
  }

  if @shortfall(index) <= 0 { return none }

  note = @revision.notes[index]
  strip = @transport.voices[note.key].strip
  now = @transport.now
  earliest = @grid.at_or_after(max(now, note.start + @pace))
  last_press = @grid.at_or_before(note.end - @pace)
  if earliest + @pace > last_press { return none }

  // The key has to be back down before the last of the others comes up, if there's time for that.
  alone_at = @company.lasts_until(note.key, min(lift_by, last_press - @pace))
  in_company = @grid.at_or_before(alone_at - 1)
  back_by = if earliest + @pace <= in_company { min(in_company, last_press) } else { last_press }

  // A lift that ends at `back_by` also keeps the tape from being played in the meantime.
  used = strip.position.ceil_div(tape_per_milli)
  until_home = (used + back_by - now).ceil_div(@transport.spring + 1)
  due = @grid.at_or_before(min(lift_by, back_by - @gap(index, until_home)))
  latest = @clear_of_pedal(index, due)
  if latest + @pace > last_press { return none }

  // Lifts overlap only if there are too many keys to take whole turns within one strip's length.
  whole_turn = @gap(index, (used + latest - now).ceil_div(@transport.spring)) + @pace
  share = strip.length / tape_per_milli / @down.size
  Need { note: index, key: note.key, earliest, latest, turn: max(min(whole_turn, share), @pace) }
}

// Puts a lift off from `time` until the player is ready for it.
fn Planner.when_ready(self, need: Need, time: Int) -> Int {
  max(max(time, need.earliest), max(@next_release, min(@turn_ends, need.latest)))
}

fn Planner.runs_out(self, index: Size) -> Later {
  @transport.now + @transport.voices[@revision.notes[index].key].strip.time_left()
}

// How many milliseconds of tape the note lacks.
fn Planner.shortfall(self, index: Size) -> Int {
  note = @revision.notes[index]
  wanted = note.end - @transport.now + @reserved[note.key]
  wanted - @transport.voices[note.key].strip.time_left()
}

// How long a key should be up: until it has enough tape, or until its tape is home.
fn Planner.gap(self, index: Size, until_home: Int) -> Int {
  until_enough = @shortfall(index).ceil_div(@transport.spring + 1)
  max(min(until_enough, until_home), @pace)
}
