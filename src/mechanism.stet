// The moving parts: the shaft, the springs and a strip. Everything is in fixed point, so a
// performance always plays the same way.

import ./performance { Millis, max_millis }

// The tape that passes the head in a millisecond, when the shaft is at full speed.
pub const tape_per_milli = 1 << 16

pub type Distance = Int where 0 <= it <= max_millis * tape_per_milli

// Tape per millisecond.
pub type Speed = Int where 1 <= it <= tape_per_milli

// How much longer the shaft takes over a turn for each strip after the first, in parts per 10,000.
pub type Drag = Int where 0 <= it <= 10_000

// How many times faster than the shaft's full speed a spring pulls its strip back.
pub type Spring = Int where 1 <= it <= 1_000_000

pub fn shaft_speed(drag: Drag, engaged: u8) -> Speed {
  // One strip plays in tune.
  claim if engaged <= 1 { result == tape_per_milli }

  tape_per_milli * 10_000 / (10_000 + drag * max(Int(engaged) - 1, 0))
}

pub proof fn more_strips_never_speed_up_or_stop_the_shaft(drag: Drag, fewer: u8, more: u8) {
  require fewer <= more
  claim 0 < shaft_speed(drag, more) <= shaft_speed(drag, fewer)
}

// `position` is how much of the strip has been pulled past the head.
pub type Strip { pub readonly length: Distance, pub readonly position: Distance }
  where position <= length

pub fn Strip.new(length: Millis) -> Strip { Strip { length: length * tape_per_milli, position: 0 } }

// How long the strip can play at this speed. It runs out when what's left wouldn't last a
// millisecond at full speed, so that whether it has run out doesn't depend on the other strips.
pub fn Strip.time_left(self, speed: Speed = tape_per_milli) -> Size {
  // Playing for that long never passes the end, and uses all but the last millisecond of tape.
  claim @length - tape_per_milli < @position + result * speed <= @length
  claim (result == 0) == @has_run_out()

  if @has_run_out() { 0 } else { (@length - tape_per_milli - @position) / speed + 1 }
}

pub fn Strip.has_run_out(self) -> Bool { @length - @position < tape_per_milli }

pub fn Strip.pull(edit self, speed: Speed, time: Millis) {
  require @position + speed * time <= @length
  claim @position == old @position + speed * time and @length == old @length

  @position += speed * time
}

pub fn Strip.rewind(edit self, spring: Spring, time: Millis) {
  claim @position <= old @position and @length == old @length

  // The tape doesn't jump home: it's there only once the spring has had time to bring it.
  claim (@position == 0) == (spring * tape_per_milli * time >= old @position)
  claim if @position > 0 { old @position - @position == spring * tape_per_milli * time }

  @position = max(@position - spring * tape_per_milli * time, 0)
}

expect shaft_speed(20, 1) == 65_536 and shaft_speed(20, 2) == 65_405
expect shaft_speed(10_000, 2) == 32_768 and shaft_speed(10_000, 128) == 512

test "a strip is pulled out, springs back, and stops at its start" {
  var strip = Strip(10)
  expect strip.time_left() == 10 and strip.time_left(tape_per_milli / 2) == 19

  strip.pull(tape_per_milli, 10)
  expect strip.has_run_out()
  strip.rewind(2, 3)
  expect strip.time_left() == 6
  strip.rewind(2, 3)
  expect strip.position == 0
}
