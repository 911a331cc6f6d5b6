// A note whose key is down, and what its tape and the grid allow.

part of planner

// A time that may be after the end of the performance.
type Later = Int where 0 <= it <= 3 * max_millis

data Held {
  note: Note,
  reserve: Millis,  // The tape that it should end with.
  strip_length: Millis,
  runs_out: Later,
  earliest: Later,  // It isn't lifted before this.
  pace: Pace,
  spring: Spring,
  grid: read Grid,
  company: read Company,
}

inline fn Planner.held(self, index: Size) -> Held {
  note = @revision.notes[index]
  strip = @transport.voices[note.key].strip
  Held {
    note,
    reserve: @reserved[note.key],
    strip_length: strip.length / tape_per_milli,
    runs_out: @transport.now + strip.time_left(),
    earliest: max(@transport.now, note.start + @pace),
    pace: @pace,
    spring: @transport.spring,
    grid: @grid,
    company: @company,
  }
}

// How long its tape should last.
fn Held.wanted_until(self) -> Later { @note.end + @reserve }

// How many milliseconds of tape it lacks.
fn Held.shortfall(self) -> Int { @wanted_until() - @runs_out }

// How many milliseconds of tape it will have used, if its key stays down until `time`.
fn Held.used_by(self, time: Int) -> Int { @strip_length - (@runs_out - time) }

// How long its key should be up, if it's released at `time`.
fn Held.gap_from(self, time: Int) -> Int { @gap(@used_by(time).ceil_div(@spring)) }

// The same, if it's pressed again at `time`. Such a lift also keeps the tape from being played in
// the meantime.
fn Held.gap_until(self, time: Int) -> Int { @gap(@used_by(time).ceil_div(@spring + 1)) }

// A key is up until it has enough tape, or until its tape is home.
fn Held.gap(self, until_home: Int) -> Int {
  until_enough = @shortfall().ceil_div(@spring + 1)
  max(min(until_enough, until_home), @pace)
}

// The last time before `too_late` at which its key could be pressed again.
fn Held.last_press_before(self, too_late: Int) -> Int {
  @grid.at_or_before(min(too_late - 1, @note.end - @pace))
}

// The last time at which a lift that begins at `release` could end. Its anchor, which lasts until
// `anchored_until`, has to outlast it, and it can't reach a barrier.
fn Held.last_press(self, release: Int, anchored_until: Int) -> Int {
  @last_press_before(min(anchored_until, @grid.next_barrier(@note.key, release) else @note.end))
}
