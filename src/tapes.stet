// The sound that's on each key's strip.

import ./keys { Pitch, key_count }
import ./mechanism { tape_per_milli }
import ./performance { Millis }
import ./wav { Recording }

// Each item has a sample in its low half and the next in its high half, so that one load fetches
// both sides of an interpolation. The last sample is paired with silence.
pub type SamplePairs = List<u32> where it.size < 1 << 31

pub spec fn are_chained(pairs: [u32]) -> Bool {
  every at in 1..pairs.size { pairs[at - 1] >> 16 == pairs[at] % (1 << 16) }
}

// The sample that the pair at `at` starts with, or silence if there's no such pair.
pub spec fn sample_of(pairs: [u32], at: Int) -> Int { i16.wrap(pairs.get(at) else 0) }

// A place among a tone's samples has this many bits after the point.
pub const fraction_bits = 32

// How far that place moves for each unit of a `Distance`.
pub type Density = Int where 1 <= it < 1 << 37

// A recording of one key.
pub type Tone { pub readonly key: Pitch, rate: wav.Rate, pairs: Frozen<SamplePairs> }
  claim are_chained(@pairs)

pub fn Tone.new(key: Pitch, recording: Recording) -> Tone {
  claim result.pairs.size == recording.samples.size
  claim every at, sample in recording.samples { sample_of(result.pairs, at) == sample }

  samples = recording.samples
  pairs: SamplePairs = List.filled_by(samples.size, at => {
    u32(u16.wrap(samples[at])) | (u32(u16.wrap(samples.get(at + 1) else 0)) << 16)
  })

  Tone { key, rate: recording.rate, pairs: Frozen.of(pairs) }
}

// The whole tone is shared among the keys, so it may go on past the end of this one's strip.
pub type Tape {
  pairs: Frozen<SamplePairs>,
  pub readonly density: Density,
  pub readonly length: Millis,
}
  // There's sound all the way to the end of the strip.
  claim @length * tape_per_milli * @density <= @pairs.size << fraction_bits
  claim are_chained(@pairs)

pub spec fn Tape.is_on_strip(self, at: Int) -> Bool {
  0 <= at and at << fraction_bits < @length * tape_per_milli * @density
}

// What's recorded on the strip. Beyond its ends there's only silence.
pub spec fn Tape.sample(self, at: Int) -> Int {
  if @is_on_strip(at) { sample_of(@pairs, at) } else { 0 }
}

// The pairs that start before the end of the strip. The second sample of the last one is beyond it.
pub fn Tape.pairs_on_strip(self) -> [u32] {
  claim never panics
  claim are_chained(result) and result.size < 1 << 31
  claim every at: Int { (0 <= at < result.size) == @is_on_strip(at) }
  claim every at: Int { sample_of(result, at) == @sample(at) }

  @pairs[..(@length * tape_per_milli * @density).ceil_div(1 << fraction_bits)]
}

// Records the tone onto a key's strip, faster or slower so that it has that key's pitch.
fn Tone.dub(self, key: Pitch, longest: Millis) -> Tape {
  // The strip has every whole millisecond of the tone, up to the limit.
  claim result.pairs == @pairs and result.length <= longest
  claim result.length == longest
    or (result.length + 1) * tape_per_milli * result.density > @pairs.size << fraction_bits

  density = density_for(@rate, key - @key)
  length = min((@pairs.size << fraction_bits) / (density * tape_per_milli), longest)
  Tape { pairs: @pairs, density, length }
}

fn density_for(rate: wav.Rate, semitones_up: Int) -> Density {
  samples_per_milli = F64(rate) / 1000.0 * F64(2).pow(F64(semitones_up) / 12.0)
  density = samples_per_milli * F64((1 << fraction_bits) / tape_per_milli)
  density.floor().to_int() else panic("no rate or interval is that large")
}

// Returns a tape for every key, made from the nearest tone. Of two that are as near, it takes the
// higher, since slowing a tone down makes it last longer.
pub fn dub_all(tones: [Tone], longest: Millis) -> List<Tape> {
  require not tones.is_empty()
  claim result.size == key_count and every tape in result { tape.length <= longest }

  List.filled_by(key_count, key => {
    nearest = tones.min_by(tone => ((tone.key - key).abs(), -tone.key)) else never
    nearest.dub(key, longest)
  })
}
