import ./keys { Pitch }
import ./mechanism { Drag }
import ./model
import ./performance { Note }
import ./sketches { Build, Stroke, note, performance_of, uniform }
import ./tapes { Tone }
import ./wav { Recording }

data Heard { samples: List<Int>, highest_clean_volume: Int }

fn listen(notes: List<Note>, machine: Machine, dubbed: [Tape], volume: Volume = 100) -> Heard {
  var file = List<u8>()
  rendered = render(Performance(notes), machine, dubbed, volume, piece => file.extend(piece))
  expect Int(file.load_le32(40)) == file.size - 44
  samples = List.filled_by(file.size / 2 - 22, at => Int(i16.wrap(file.load_le16(44 + 2 * at))))
  Heard { samples, highest_clean_volume: rendered.highest_clean_volume }
}

// The same tone on every key, with one sample for each millisecond.
fn on_every_key(samples: List<i16>) -> List<Tape> {
  tape = tapes.dub_all([Tone(0, Recording { rate: 1000, samples })], samples.size)[0]
  List.filled(128, tape)
}

// On this tone, the level shows how far along the tape is.
fn ramp() -> List<Tape> { on_every_key(List.filled_by(100, at => i16(at * 96))) }

test "a key that's pressed while it rewinds is heard from where its tape has reached" {
  heard = listen([note(60, 0, 50), note(60, 60, 90)], uniform(100, spring: 2), ramp())
  expect [10, 55, 70].map(time => heard.samples[time * 48]) == [10 * 96, 0, (50 - 20 + 10) * 96]
  expect heard.samples[10 * 48 + 24] == 10 * 96 + 48
}

test "two strips on a shaft at half speed each go half as far" {
  heard = listen([note(60, 0, 50), note(64, 0, 50)], uniform(100, drag: 10_000), ramp())
  expect heard.samples[20 * 48] == 2 * 10 * 96
}

test "a strip fades out as it ends, and nothing beyond its end is heard" {
  tone = List.filled(20, i16(192)) + List.filled(20, i16(30_000))
  dubbed = tapes.dub_all([Tone(60, Recording { rate: 1000, samples: tone })], 20)
  samples = listen([note(60, 0, 40)], Machine(dubbed, 0, 1), dubbed).samples

  // In the last millisecond, the level also falls from the last sample to silence.
  expect samples == List.filled_by(40 * 48, frame => {
    left = 20 * 48 - frame
    min(frame, left).clamp(0, 192) * (4 * left).clamp(0, 192) / 192
  })
}

test "a slowed tone isn't heard from just beyond a shortened strip" {
  // Four octaves down, each sample lasts 16 ms, so the strip ends before the sixth.
  tone = Recording { rate: 1000, samples: List.filled(5, i16(0)) + List.filled(5, i16(30_000)) }
  dubbed = tapes.dub_all([Tone(60, tone)], each(65, 79, 80))
  expect listen([note(12, 0, 100)], Machine(dubbed, 0, 1), dubbed).samples.all(level => level == 0)
}

test "the strip's last sample is heard" {
  tone = Recording { rate: 1000, samples: List.filled(4, i16(0)) + List.filled(5, i16(30_000)) }
  dubbed = tapes.dub_all([Tone(60, tone)], 80)
  samples = listen([note(12, 0, 100)], Machine(dubbed, 0, 1), dubbed).samples
  expect samples[64 * 48] == 30_000 and samples[72 * 48] == 15_000
}

test "every key at full scale clips, and doesn't wrap round" {
  level = each(i16(32_767), i16(-32_768))
  heard = listen(
    List.filled_by(128, key => note(key, 0, 10)),
    uniform(10),
    on_every_key(List.filled(10, level)),
  )
  expect heard.samples[5 * 48] == Int(level).sign() * 32_767 and heard.highest_clean_volume == 0
}

test "no span is lost or moved between batches" {
  count = each(128, 129, 300)
  notes = List.filled_by(count, at => note(60, 3 * at + 1, 3 * at + 3))
  samples = listen(notes, uniform(100), ramp()).samples
  expect samples[2 * 48] == 24
  expect samples == List.filled_by(count * 144, frame => samples[frame % 144])
}

test "any tone can be played to its end on any key" (
  recorded: Pitch,
  key: Pitch,
  rate: wav.Rate,
  size: u8,
  drag: Drag,
) {
  tone = Recording { rate, samples: List.filled(Int(size) * 8 + 1, i16(100)) }
  dubbed = tapes.dub_all([Tone(recorded, tone)], 10)
  notes: List<Note> = [note(key, 0, 21), note(recorded, 0, 21)]
  samples = listen(notes, Machine(dubbed, drag, 1), dubbed).samples
  expect samples.all(level => 0 <= level <= 200) and samples[20 * 48..].all(level => level == 0)
}

test "the longest step fits a lane" {
  tone = Recording { rate: 1_000_000, samples: List.filled(3_100_000, i16(192)) }
  dubbed = tapes.dub_all([Tone(0, tone)], 10)
  samples = listen([note(127, 0, 3)], Machine(dubbed, 0, 1), dubbed).samples
  expect samples == List.filled_by(3 * 48, frame => max(min(frame, 96 - frame), 0))
}

// The sound of a tone that was recorded on middle C, worked out a frame at a time in floats.
fn float_sound(played: Performance, machine: Machine, tone: Recording) -> List<F64> {
  var sound = List.filled(played.end() * 48, 0.0)
  for reading in model.run(played.notes, machine).readings {
    held = played.notes.last_where(n => n.key == reading.key and n.start <= reading.time)
      else panic("a key is down")
    samples_per_second = F64(tone.rate) * F64(2).pow(F64(reading.key - 60) / 12.0)
    samples_per_milli = samples_per_second / 1000.0
    strip_samples = samples_per_second * F64(machine.strip_lengths[held.key]) / 1000.0
    gains = [0, 1].map(edge => {
      time = reading.time + edge
      tape_left = machine.strip_lengths[held.key] * 65_536 - reading.position - edge * reading.speed
      F64(min(min(time - held.start, held.end - time), min(tape_left / 65_536, 4))) / 4.0
    })

    for frame in 0..48 {
      part = F64(frame) / 48.0
      place = (F64(reading.position) + part * F64(reading.speed)) / 65_536.0 * samples_per_milli
      at = place.floor().to_int() else panic("it's small")
      next = if F64(at + 1) < strip_samples { tone.samples[at + 1] } else { 0 }
      level = between(F64(tone.samples[at]), F64(next), place - F64(at))
      sound[reading.time * 48 + frame] += level * between(gains[0], gains[1], part)
    }
  }

  sound
}

fn between(from: F64, to: F64, part: F64) -> F64 { from + (to - from) * part }

test "fixed point matches floating point" (strokes: List<Stroke>, build: Build, volume: Volume) {
  // A frame moves less than a sample at the first rate, and several at the second.
  rate = each(11_025, 176_400)
  tone = Recording {
    rate,
    samples: List.filled_by(300 * rate / 11_025, at => i16((at * at) % 4001 - 2000)),
  }

  dubbed = tapes.dub_all([Tone(60, tone)], build.lengths[0])
  machine = Machine(dubbed, build.drag, build.spring)

  played = performance_of(strokes)
  samples = listen(played.notes, machine, dubbed, volume).samples
  expected = float_sound(played, machine, tone)
  expect samples.size == expected.size

  // Each of four strips may be rounded by 1, and be 1/2,000 of a sample behind on a slope of
  // 4,000. Scaling the mix rounds twice more.
  for frame, level in expected {
    expect (F64(samples[frame]) - level * F64(volume) / 100.0).abs()
      <= 4.0 * 3.0 * F64(volume) / 100.0 + 2.0
  }
}
