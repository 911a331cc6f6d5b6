// Turns the strips' motion into sound, using only integers.

part proofs/mixer

import parallel
import cpu/simd
import ./keys
import ./mechanism { Distance, Speed, tape_per_milli }
import ./motion
import ./performance { Millis, Performance }
import ./playback { Playback }
import ./tapes { Tape, are_chained, fraction_bits, sample_of }
import ./transport { Cut, Machine, Span, Voice }
import ./wav

const frames_per_milli = 48
const loudest = 32_767

// A strip fades in and out over this long, or starting and stopping in mid-wave would click.
const fade_millis = 4

// A fade changes the gain by one in each frame. All 128 strips at this gain still fit in an i32.
const full_gain = fade_millis * frames_per_milli
claim keys.key_count * 32_768 * full_gain < 1 << 31

// Spans are short enough for their mix to stay in the fastest cache, and are shared among the cores
// a batch at a time, so a long performance takes no more memory than a short one.
const span_millis = 100
const spans_per_batch = 256

// How loud one strip is in the output, as a percentage of its tone.
pub type Volume = Int where 1 <= it <= 100

type Fade = Int where 0 <= it <= fade_millis

// A fixed-point number of samples, in halves that each fit a 32-bit vector lane. The fraction
// leaves room to add up a millisecond's steps before they're carried.
data Place { whole: u32, fraction: Fraction }

const lane_fraction_bits = 24

type Fraction = u32 where it < 1 << lane_fraction_bits

inline fn Place.new(fixed_point: Int) -> Place {
  proved require fixed_point >= 0
  claim result.value() == coarse(fixed_point)

  Place {
    whole: u32(fixed_point >> fraction_bits),
    fraction: u32.wrap(fixed_point) >> (fraction_bits - lane_fraction_bits),
  }
}

const lanes = 16

// Adds a millisecond of one strip to the mix, starting `offset` past the first of the pairs. They
// go on to the end of the strip, and no further.
inline fn add_milli(
  pairs: [u32],
  offset: Fraction,
  step: Place,
  from: Fade,
  to: Fade,
  edit mix: [i32],
) {
  require mix.size == frames_per_milli, step.whole < 1 << 16
  require stepped(offset, step, frames_per_milli - 1).whole < pairs.size
  proved require are_chained(pairs), pairs.size < 1 << 31
  claim never panics
  claim has_added(mix, old mix, pairs, offset, step, from, to, frames_per_milli)

  last = u32(pairs.size - 1)
  for row in 0..frames_per_milli / lanes {
    // Written as separate loops, these become one gather instruction.
    var indexes = [u32(0); lanes], loaded = [u32(0); lanes]
    for lane in 0..lanes {
      indexes[lane] = stepped(offset, step, u32(row * lanes + lane)).whole
    }

    for lane in 0..lanes { loaded[lane] = pairs[indexes[lane]] }

    // After the strip's last sample there's silence, even if its tone goes on.
    for lane in 0..lanes {
      if indexes[lane] == last { loaded[lane] &= 0xffff }
    }

    for lane in 0..lanes {
      invariant has_added(mix, old mix, pairs, offset, step, from, to, row * lanes + lane)

      frame = row * lanes + lane
      spec place = offset + frame * step.value()
      prove indexes[lane] == place >> lane_fraction_bits
      prove i16.wrap(loaded[lane]) == sample_of(pairs, indexes[lane])
      prove i16.wrap(loaded[lane] >> 16) == sample_of(pairs, indexes[lane] + 1)
      level = interpolate(loaded[lane], stepped(offset, step, u32(frame)).fraction)
      gain = i32(from * frames_per_milli) + i32(to - from) * i32(frame)
      prove level == level_of(pairs, place)
      prove gain == gain_at(from, to, frame)

      // This never wraps (see `full_gain`), and a check would add half to the rendering time.
      mix[frame] +%= level * gain
    }
  }
}

inline fn stepped(offset: Fraction, step: Place, frames: u32) -> Place {
  claim result.value() == offset + frames * step.value()

  fractions = offset + frames * step.fraction
  Place {
    whole: frames * step.whole + (fractions >> lane_fraction_bits),
    fraction: fractions % (1 << lane_fraction_bits),
  }
}

// The level that's part of the way from a pair's first sample to its second, rounded.
inline fn interpolate(pair: u32, part: Fraction) -> i32 {
  claim result == blend(i16.wrap(pair), i16.wrap(pair >> 16), part)
  claim -32_768 <= result <= 32_767
  claim never panics

  here = i32.wrap(pair <<% 16) >> 16
  next = i32.wrap(pair) >> 16
  here + (((next - here) * i32(part >> (lane_fraction_bits - 15)) + (1 << 14)) >> 15)
}

// How far the voice has faded in, at a time when its strip is at this position.
inline fn fade(voice: Voice, time: Int, position: Distance) -> Fade {
  to_key_movement = min(time - voice.pressed_at, voice.released_at - time)
  to_end_of_tape = (voice.strip.length - position) / tape_per_milli
  min(min(to_key_movement, to_end_of_tape), fade_millis)
}

simd fn add_voice(voice: Voice, tape: Tape, start: Millis, speed: Speed, edit mix: [i32]) {
  spec millis = old mix.size / frames_per_milli
  proved require voice.strip.length == tape.length * tape_per_milli
  proved require voice.strip.position + speed * millis <= voice.strip.length
  proved require voice.pressed_at <= start and start + millis <= voice.released_at
  claim never panics
  claim every at in 0..millis * frames_per_milli {
    mix[at] == i32.wrap(
      (old mix)[at]
        + plain_sound(voice, tape, start, speed, at / frames_per_milli, at % frames_per_milli)
    )
  }

  simd.enable_gathers()
  pairs = tape.pairs_on_strip()
  step = Place(speed * tape.density / frames_per_milli)
  var position = voice.strip.position, from = fade(voice, start, position)
  for milli in 0..mix.size / frames_per_milli {
    invariant position == voice.strip.position + milli * speed
    invariant from == plain_fade(voice, start + milli, position)
    invariant every at in 0..mix.size {
      mix[at]
        == if at < milli * frames_per_milli {
          i32.wrap(
            (old mix)[at]
              + plain_sound(voice, tape, start, speed, at / frames_per_milli, at % frames_per_milli)
          )
        } else {
          (old mix)[at]
        }
    }

    prove position + speed <= voice.strip.length
    prove (position + speed) * tape.density <= tape.length * tape_per_milli * tape.density
    spec last_read = (coarse(position * tape.density) + (frames_per_milli - 1) * step.value())
      >> lane_fraction_bits
    prove tape.is_on_strip(last_read)
    to = fade(voice, start + milli + 1, position + speed)
    edit frames = mix[milli * frames_per_milli..(milli + 1) * frames_per_milli]
    first = Place(position * tape.density)
    add_milli(pairs[first.whole..], first.fraction, step, from, to, edit frames)
    position += speed
    from = to
  }
}

// `peak` is the highest level that the samples would reach at a volume of 100, if nothing clipped.
data Sound { bytes: List<u8>, peak: Int }

simd fn encode(mix: [i32], volume: Volume) -> Sound {
  var bytes = List.filled(2 * mix.size, u8(0)), peak = u32(0)
  for frame, total in mix {
    level = total / full_gain
    peak = max(peak, level.abs())
    bytes.store_le16(2 * frame, u16.wrap((level * i32(volume) / 100).clamp(-loudest, loudest)))
  }

  Sound { bytes, peak }
}

fn mix_span(span: Span, dubbed: [Tape], volume: Volume) -> Sound {
  proved require dubbed.size == keys.key_count
  proved require every voice in span.voices {
    voice.strip.length == dubbed[voice.key].length * tape_per_milli
  }

  claim never panics

  var mix = List.filled((span.end - span.start) * frames_per_milli, i32(0))
  for voice in span.voices {
    add_voice(voice, dubbed[voice.key], span.start, span.speed, edit mix)
  }

  encode(mix, volume)
}

// Above `highest_clean_volume`, the sound clips.
pub data Rendered { cuts: List<Cut>, highest_clean_volume: Int }

// Passes `write` a WAV file of the performance, a piece at a time.
pub fn render<E>(
  played: Performance,
  machine: Machine,
  dubbed: [Tape],
  volume: Volume,
  write: fn([u8]) fails E,
) -> Rendered {
  proved require machine.has_strips_of(dubbed)
  claim if succeeds { motion.lists_cuts(result.cuts, played.notes, machine) }

  write(wav.header(1000 * frames_per_milli, played.end() * frames_per_milli))

  var playing = Playback(played, machine), peak = 1
  while not playing.is_over() {
    var batch = List<Span>()
    while batch.size < spans_per_batch and not playing.is_over() {
      batch.push(playing.next_span(span_millis))
    }

    for sound in parallel.map(batch, span => mix_span(span, dubbed, volume)) {
      write(sound.bytes)
      peak = max(peak, sound.peak)
    }
  }

  Rendered { cuts: playing.cuts(), highest_clean_volume: loudest * 100 / peak }
}
