import random
import ./model
import ./pedal { Pedal, Pedalling }
import ./playback
import ./revision { Lift }
import ./sketches { Build, Stroke, is_down, machine_of, note, performance_of, uniform }
import ./tempo { Tempo, TempoMap, TicksPerBeat }

fn lifts_for(notes: List<Note>, machine: Machine = uniform(8000)) -> List<Lift> {
  stagger(Performance(notes), machine, 50).lifts
}

fn cuts_left(notes: List<Note>, machine: Machine = uniform(8000)) -> Int {
  revised = Performance(stagger(Performance(notes), machine, 50).notes)
  playback.find_cuts(revised, machine).size
}

fn chord(size: Size, start: Millis, end: Millis) -> List<Note> {
  List.filled_by(size, key => note(key, start, end))
}

test "two keys take turns, as late and as briefly as they can" {
  // Each lacks 3,400 ms, and a millisecond up is worth 17.
  expect lifts_for(chord(2, 0, 11_400)) == [
    Lift { key: 0, release: 7750, press: 7950, anchor: 1 },
    Lift { key: 1, release: 8000, press: 8200, anchor: 0 },
  ]
}

test "nothing is suggested if no note is cut, even if that's thanks to drag" {
  expect lifts_for(chord(3, 0, 8000)) == []
  expect lifts_for(chord(3, 0, 9000), uniform(8000, drag: 1000)) == []
  expect lifts_for([]) == []
}

test "a note by itself is never lifted" {
  expect lifts_for([note(60, 0, 20_000), note(64, 20_000, 40_000)]) == []
}

test "a note that will be left alone is lifted while it still has company" {
  notes: List<Note> = [note(60, 0, 11_400), note(64, 0, 5000)]
  expect lifts_for(notes) == [Lift { key: 60, release: 4799, press: 4999, anchor: 64 }]
  expect cuts_left(notes) == 0
}

test "a note that has run out comes back once it has company" {
  expect lifts_for([note(60, 0, 13_401), note(64, 10_000, 12_000)])
    == [Lift { key: 60, release: 10_001, press: 10_201, anchor: 64 }]
}

test "a drone goes on under a tune, whether that's joined up or detached" {
  length = each(120, 250)
  tune = List.filled_by(160, at => note(72 + at % 5, 250 * at, 250 * at + length))
  expect cuts_left(tune + [note(48, 0, 40_000)]) == 0
}

test "a drone that needs two lifts doesn't spend one on a short note before a rest" {
  tune: List<Note> = [note(64, 0, 7000), note(65, 13_000, 14_000)]
  notes = tune + [note(48, 0, 20_000)]
  expect lifts_for(notes + [note(67, 7500, 7500 + each(60, 150, 300))]) == lifts_for(notes)
  expect cuts_left(notes) == 0
}

test "a chord goes on for as long as it's held" {
  machine = uniform(8000, drag: each(0, 20), spring: each(2, 16))
  expect cuts_left(chord(each(2, 3, 10), 0, each(8001, 8200, 16_500, 60_000)), machine) == 0
}

test "a chord goes on although its strips have different lengths" {
  var machine = uniform(8000, drag: 20)
  for key, length in [1500, 8000, 3100, 5000] { machine.strip_lengths[key] = length }
  expect cuts_left(chord(4, 0, 60_000), machine) == 0
}

test "a chord goes on when it's struck again with no time to rewind" {
  size = each(2, 3, 10)
  bar = each(1000, 4000, 8000, 11_000)
  notes = List.filled_by(33_000 / bar, at => chord(size, at * bar, (at + 1) * bar)).join([])
  expect cuts_left(notes, uniform(8000, drag: 20)) == 0
}

test "an anchor isn't lifted while another key relies on it" {
  played = Performance([note(61, 1, 6), note(60, 2, 5), note(62, 0, 5)])
  lifts = stagger(played, machine_of(Build { lengths: [3, 4, 2, 0], drag: 0, spring: 1 }), 1).lifts
  expect lifts == [Lift { key: 62, release: 2, press: 4, anchor: 61 }]
}

test "the keys of a chord aren't all up together while other notes sound" {
  // The second key may be a little late, as it is when a person plays.
  late = each(0, 30)
  notes: List<Note> = [note(48, 0, 15_400), note(55, late, 15_400)]
  above: List<Note> = [note(72, 2100, 10_200), note(76, 2100, 10_200)]
  machine = uniform(8000, drag: 20, spring: 2)
  revised = stagger(Performance(notes + above), machine, 50).notes
  expect cuts_left(notes + above, machine) == 0
  for time in 0..15_400 {
    expect is_down(revised, 48, time) or is_down(revised, 55, time)
  }
}

fn steady(ticks_per_beat: TicksPerBeat, micros_per_beat: u32) -> Grid {
  Grid {
    tempo_map: TempoMap.of(ticks_per_beat, [Tempo { tick: 0, micros_per_beat }])
      else panic("it isn't late"),
  }
}

test "with ticks, a key goes up at the one before its time, and down at the one after" {
  expect stagger(Performance(chord(2, 0, 11_400)), uniform(8000), 50, steady(1, 150_000)).lifts == [
    Lift { key: 0, release: 7500, press: 7800, anchor: 1 },
    Lift { key: 1, release: 7950, press: 8250, anchor: 0 },
  ]
}

test "a chord goes on at any ordinary length of tick" {
  grid = steady(each(24, 96, 480, 960), each(333_333, 1_000_000))
  played = Performance(chord(each(2, 3, 10), 0, each(8100, 16_500, 60_000)))
  machine = uniform(8000, drag: each(0, 20), spring: each(2, 16))
  expect playback.find_cuts(stagger(played, machine, 50, grid).performance(), machine) == []
}

test "a release is left out if no two ticks fit inside the note" {
  grid = steady(1, each(0, 6_000_000, 16_000_000))
  expect stagger(Performance(chord(2, 0, 12_000)), uniform(8000), 50, grid).lifts == []
}

test "a chord is saved wherever a barrier falls, and no lift crosses it" {
  played = Performance(chord(each(2, 3), 0, each(8400, 12_000)))
  key = each(0, 1)
  for barrier in 7000..8400 by 10 {
    suggested = stagger(played, uniform(8000), 50, Grid { barriers: [(key, barrier)] })
    expect not suggested.lifts.any(lift => lift.key == key and lift.release < barrier <= lift.press)
    expect playback.find_cuts(suggested.performance(), uniform(8000)) == []
  }
}

// Every key has the same pedal.
fn pedalled(times: [(Millis, Millis)]) -> Grid {
  Grid { pedals: List.filled(key_count, Pedal(times.map(((down, up)) => Pedalling { down, up }))) }
}

test "keys take their turns before a pedal would catch them" {
  suggested =
    stagger(Performance(chord(2, 0, 11_400)), uniform(8000), 50, pedalled([(5000, 11_400)]))
  expect suggested.lifts == [
    Lift { key: 0, release: 4750, press: 4950, anchor: 1 },
    Lift { key: 1, release: 5000, press: 5200, anchor: 0 },
  ]
}

test "a lift that would win little waits for the pedal to come up, or is left out" {
  played = Performance(chord(2, 0, 15_400) + [note(72, 11_000, 15_400)])
  expect stagger(played, uniform(8000), 50, pedalled([(300, 15_400)])).lifts == []
  expect stagger(played, uniform(8000), 50, pedalled([(300, 12_000)])).lifts == [
    Lift { key: 0, release: 12_000, press: 12_200, anchor: 72 },
    Lift { key: 1, release: 12_201, press: 12_390, anchor: 72 },  // Once its chord can take over.
  ]
}

test "an early lift is made if it wins a quarter of a strip, even if the note is still cut" {
  lifts =
    stagger(Performance(chord(2, 0, 30_000)), uniform(8000), 50, pedalled([(5000, 30_000)])).lifts
  expect lifts.map(lift => lift.key) == [0, 1] and lifts[1].release == 5000
}

test "an early lift is made if it lets a chord outlast the pedal" {
  played = Performance(chord(each(2, 3), 0, each(8500, 20_000)))
  suggested = stagger(played, uniform(8000), 50, pedalled([(1200, 8500)]))
  expect playback.find_cuts(suggested.performance(), uniform(8000)) == []
}

test "a drone stays up after its tape is home, if nothing shorter would save it" {
  played = Performance([note(48, 0, 14_000), note(64, 0, 7000)])
  expect stagger(played, uniform(8000), 50, pedalled([(5000, 14_000)])).lifts
    == [Lift { key: 48, release: 5000, press: 6000, anchor: 64 }]
}

test "a drone stays up only long enough to reach its next lift" {
  played = Performance([note(48, 0, 12_000), note(64, 0, 7000), note(67, 8500, 12_000)])
  expect stagger(played, uniform(8000), 50, pedalled([(300, 9000)])).lifts == [
    Lift { key: 48, release: 300, press: 1000, anchor: 64 },
    Lift { key: 48, release: 9000, press: 9177, anchor: 67 },
  ]
}

test "a drone can be lifted just as a late note of its own chord is struck" {
  played = Performance([note(64, 0, 5000), note(48, 1000, 9100), note(55, 1050, 2000)])
  expect stagger(played, uniform(8000), 50, pedalled([(1050, 9100)])).lifts
    == [Lift { key: 48, release: 1050, press: 1100, anchor: 64 }]
}

test "a chord goes on through changes of pedal, and is lifted only at them" {
  up_for = each(0, 100, 600)
  grid = pedalled(List.filled_by(30, bar => (2000 * bar + up_for, 2000 * bar + 2000)))
  machine = uniform(8000, drag: 20)
  suggested = stagger(Performance(chord(each(2, 3), 0, 60_000)), machine, 50, grid)
  expect suggested.lifts.all(lift => lift.release % 2000 <= up_for)
  expect playback.find_cuts(suggested.performance(), machine) == []
}

type QuickPace = Int where 1 <= it <= 4
type TickMicros = Int where 300 <= it <= 9000

test "suggestions keep the music, and can be played" (
  strokes: List<Stroke>,
  build: Build,
  pace: QuickPace,
  tick: TickMicros?,
) {
  played = performance_of(strokes)
  machine = machine_of(build)
  suggested = stagger(
    played,
    machine,
    pace,
    if tick is some(micros) { steady(1, u32(micros)) } else { Grid {} },
  )
  lifts = suggested.lifts
  revised = Performance(suggested.notes).notes
  expect revised == suggested.notes.sorted_by(part => (part.start, part.key))

  for key in 60..=63 {
    for time in 0..140 {
      is_lifted = lifts.any(lift => lift.key == key and lift.release <= time < lift.press)
      expect is_down(revised, key, time) == (is_down(played.notes, key, time) and not is_lifted)
    }
  }

  readings = model.run(revised, machine).readings
  for at, lift in lifts {
    expect lift.press - lift.release >= pace
    expect at == 0 or lift.release - lifts[at - 1].release >= pace
    if tick is some(micros) {
      for time in [lift.release, lift.press] {
        expect any count in 0..500 { (count * micros + 500) / 1000 == time }
      }
    }

    // The anchor is heard until the lifted key is back, unless every key that was down had run out.
    had_tape = readings.any(heard => {
      heard.time == lift.release
        or (heard.time == lift.release - 1
          and heard.key == lift.key
          and heard.position + heard.speed + 65_536 <= machine.strip_lengths[lift.key] * 65_536)
    })

    expect not had_tape
      or readings.count(
        heard => heard.key == lift.anchor and lift.release <= heard.time < lift.press
      ) == lift.press - lift.release
  }

  expect revised.all(part => part.end - part.start >= pace or played.notes.has(part))
}

test "held keys aren't all left silent when one of them could be released" (
  strokes: List<Stroke>,
  build: Build,
  pace: QuickPace,
  tick: TickMicros,
) {
  played = performance_of(strokes)
  machine = machine_of(build)
  suggested = stagger(played, machine, pace, steady(1, u32(tick)))
  heard = Set.of(model.run(suggested.notes, machine).readings.map(reading => reading.time))
  ticks = List.filled_by(500, count => (count * tick + 500) / 1000)
  for now in ticks.filter(time => time < 140 and not heard.has(time)) {
    if suggested.lifts.any(lift => lift.release <= now <= lift.press) { continue }

    press = ticks.first_where(time => time >= now + pace) else panic("the ticks outlast the notes")
    held = played.notes.filter(part => part.start < now and press < part.end)
    expect held.size < 2 or not held.any(part => {
      part.start + pace <= now
        and press + pace <= part.end
        and not suggested.lifts.any(lift => lift.key == part.key and now - pace < lift.press <= now)
    })
  }
}

test "without drag, suggestions never cut a note that had enough tape" (
  strokes: List<Stroke>,
  build: Build,
  pace: QuickPace,
) {
  played = performance_of(strokes)
  machine = machine_of(Build { ..build, drag: 0 })
  cut_before = model.run(played.notes, machine).cuts
  for cut in model.run(stagger(played, machine, pace).notes, machine).cuts {
    expect cut_before.any(was => was.note.key == cut.note.key and was.at <= cut.at < was.note.end)
  }
}

// Chords of up to 128 keys, some of them for a minute, which overlap and are often struck again.
fn whole_keyboard_piece(edit rng: random.Rng) -> List<Note> {
  var notes = List<Note>(), start = 0
  for _ in 0..6 {
    size = [1, 2, 4, 10, 40, 128][rng.below(6)]
    lowest = rng.below(129 - size)
    hold = 1 + rng.below([300, 9000, 60_000][rng.below(3)])
    for key in lowest..lowest + size {
      spread = rng.below(2) * rng.below(200)
      notes.push(note(key, start + spread, start + spread + hold))
    }

    start += [hold, hold + rng.below(500), rng.below(hold)][rng.below(3)]
  }

  notes
}

test "on the whole keyboard, lifts keep the pace, and an anchor is silent only if all keys are" (
  seed: u64,
) {
  set_time_limit(120s)
  var rng = random.new(seed)
  var machine = uniform(8000, drag: [0, 20, 1000][rng.below(3)], spring: [1, 3, 16][rng.below(3)])
  for edit length in machine.strip_lengths {
    if rng.below(4) == 0 { length = rng.below(8000) }
  }

  pace = [10, 50, 400][rng.below(3)]
  suggested = stagger(Performance(whole_keyboard_piece(edit rng)), machine, pace)
  cuts = playback.find_cuts(suggested.performance(), machine)
  for at, lift in suggested.lifts {
    expect lift.press - lift.release >= pace
    expect at == 0 or lift.release - suggested.lifts[at - 1].release >= pace

    // The anchor is proved to be down, so it's heard unless it has run out. Then so have the rest.
    if cuts.any(
      cut => cut.note.key == lift.anchor and cut.at < lift.press and lift.release < cut.note.end
    ) {
      expect cuts.count(cut => cut.at <= lift.release < cut.note.end)
        == suggested.notes.count(held => held.start <= lift.release < held.end)
    }
  }
}

test "a chord is saved at the very end of the longest performance" {
  expect cuts_left(chord(3, max_millis - 20_000, max_millis)) == 0
}

test "a pace that's as long as the longest performance leaves no time to lift a key" {
  expect stagger(Performance(chord(3, 0, max_millis)), uniform(8000), max_millis).lifts == []
}

// A long note on key 48, under a tune whose notes all have tape enough.
data Accompanied {
  drone: Note,
  others: List<Note>,
  strip: Millis,
  spring: Spring,
  pace: Pace,
  tick: u32,  // In microseconds.
  pedals: List<(Millis, Millis)>,
  barriers: List<Millis>,
}

fn accompanied_drone(edit rng: random.Rng) -> Accompanied {
  strip = 20 + rng.below(60)
  start = rng.below(70)
  drone = note(48, start, start + strip + 1 + rng.below(strip + 20))

  // On a coarse beat, notes and pedals often move together.
  beat = [1, 1, 5][rng.below(3)]
  var others = List<Note>(), pedals = List<(Millis, Millis)>()
  for key in 60..60 + rng.below(9) {
    at = rng.below(drone.end / beat) * beat
    others.push(note(key, at, at + (1 + rng.below([6, strip][rng.below(2)] / beat)) * beat))
  }

  for _ in 0..rng.below(4) {
    at = rng.below(drone.end / beat) * beat
    pedals.push((at, at + (1 + rng.below(drone.end / beat)) * beat))
  }

  // The drone's key may soon be wanted again.
  if rng.below(3) == 0 {
    others.push(note(48, drone.end, drone.end + 1 + rng.below(strip)))
  }

  Accompanied {
    drone,
    others,
    strip,
    spring: [1, 2, 16][rng.below(3)],
    pace: 1 + rng.below(4),
    tick: [u32(1000), 1000, 2500, 5208][rng.below(4)],
    pedals,
    barriers: List.filled_by(rng.below(3), _ => Millis(rng.below(drone.end))).sorted(),
  }
}

// Tries every pair of ticks. This shares nothing with the planner.
fn Accompanied.is_saved_by_one_release(self) -> Bool {
  ticks = List
    .filled_by(@drone.end, count => (count * @tick + 500) / 1000)
    .filter(time => @drone.start + @pace <= time <= @drone.end - @pace)
  ticks.any(release => {
    used = release - @drone.start
    used <= @strip and not @pedals.any(((down, up)) => down < release < up) and ticks.any(press => {
      press - release >= @pace
        and @strip - max(used - (press - release) * @spring, 0) >= @drone.end - press
        and @others.any(held => held.start < release and press < held.end)
        and not @barriers.any(at => release < at <= press)
    })
  })
}

test "a lone long note is saved whenever one allowed release would save it" (seed: u64) {
  set_time_limit(120s)
  var rng = random.new(seed)
  for _ in 0..40 {
    piece = accompanied_drone(edit rng)
    if not piece.is_saved_by_one_release() { continue }

    grid = Grid {
      tempo_map: steady(1, piece.tick).tempo_map,
      barriers: piece.barriers.map(at => (piece.drone.key, at)),
      pedals: pedalled(piece.pedals).pedals,
    }

    machine = uniform(piece.strip, drag: [0, 20, 2000][rng.below(3)], spring: piece.spring)
    suggested = stagger(Performance(piece.others + [piece.drone]), machine, piece.pace, grid)
    cuts = playback.find_cuts(suggested.performance(), machine)
    expect cuts.all(cut => cut.note.key == 48 and cut.at >= piece.drone.end)
  }
}
