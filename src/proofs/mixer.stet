// The sound of a strip, a frame at a time in exact numbers, which the vector code is proved to
// make.

part of mixer

// What a voice adds to a frame of one of a span's milliseconds. All that it takes from the tape is
// `sample`, which is silent beyond the ends of the strip.
spec fn plain_sound(
  voice: Voice,
  tape: Tape,
  start: Int,
  speed: Int,
  milli: Int,
  frame: Int,
) -> Int {
  position = voice.strip.position + milli * speed
  place = coarse(position * tape.density) + frame * coarse(speed * tape.density / frames_per_milli)
  at = place >> lane_fraction_bits
  from = plain_fade(voice, start + milli, position)
  to = plain_fade(voice, start + milli + 1, position + speed)
  blend(tape.sample(at), tape.sample(at + 1), place) * gain_at(from, to, frame)
}

spec fn plain_fade(voice: Voice, time: Int, position: Int) -> Int {
  tape_left = (voice.strip.length - position) / tape_per_milli
  min(min(time - voice.pressed_at, voice.released_at - time), min(tape_left, fade_millis))
}

spec fn gain_at(from: Int, to: Int, frame: Int) -> Int {
  from * frames_per_milli + (to - from) * frame
}

// Drops the bits that a Place has no room for.
spec fn coarse(fixed_point: Int) -> Int { fixed_point >> (fraction_bits - lane_fraction_bits) }

// Linear interpolation, at a place that has `lane_fraction_bits` bits after the point.
spec fn blend(here: Int, next: Int, place: Int) -> Int {
  part = place.floor_mod(1 << lane_fraction_bits) >> (lane_fraction_bits - 15)
  here + (((next - here) * part + (1 << 14)) >> 15)
}

spec fn Place.value(self) -> Int { (Int(@whole) << lane_fraction_bits) + @fraction }

spec fn level_of(pairs: [u32], place: Int) -> Int {
  at = place >> lane_fraction_bits
  blend(sample_of(pairs, at), sample_of(pairs, at + 1), place)
}

// Whether `add_milli` has done the first `done` frames, and left the others alone.
spec fn has_added(
  mix: [i32],
  before: [i32],
  pairs: [u32],
  offset: Int,
  step: Place,
  from: Int,
  to: Int,
  done: Int,
) -> Bool {
  mix.size == before.size and every frame, total in mix {
    added = level_of(pairs, offset + frame * step.value()) * gain_at(from, to, frame)
    total == if frame < done { i32.wrap(before[frame] + added) } else { before[frame] }
  }
}
