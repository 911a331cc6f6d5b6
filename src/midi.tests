import ./choice { Channels, Tracks }
import ./pedal { Pedalling }
import ./sketches { is_down, midi_file, note }

fn notes_in(tracks: [Str]) -> List<Note> { parse(midi_file(tracks)).played.notes }

test "running status, both kinds of release, and events that don't matter" {
  track = "00 ff0302 6869  00 c005  00 f0027ef7  00 903c40  02 4040  08 3c00  00 b0407f  8100 804000  00 ff2f00"
  expect notes_in([track]) == [note(60, 0, 50), note(64, 10, 690)]
}

test "a change of tempo in one track applies to the others" {
  // After one beat of half a second, each lasts a second.
  expect notes_in(["00 903c40  8148 3c00", "64 ff5103 0f4240"]) == [note(60, 0, 1500)]
}

test "a key that's struck twice is neither stuck nor released early" {
  expect notes_in(["00 903c40  0a 3c40  0a 3c00  64 ff2f00"])
    == [note(60, 0, 50), note(60, 50, 100)]
  expect notes_in(["00 903c40  0a 3c40  00 3c00  0a 3c00"]) == [note(60, 0, 50), note(60, 50, 100)]
}

test "a key that was struck twice and released stays up until it's struck again" {
  expect notes_in(["00 903c40  0a 3c40  0a 3c00  9f20 3c40  0a 3c00"])
    == [note(60, 0, 50), note(60, 50, 100), note(60, 20_100, 20_150)]
}

type Wait = Int where 0 <= it <= 3
type TwoKeys = Int where 60 <= it <= 61
data Movement { wait: Wait, key: TwoKeys, is_strike: Bool }

// Whether a key is down between its `past` and `future` movements, where true is a strike. After a
// release it's up, unless an earlier strike is still open and a release is coming for that too.
fn is_held_between(past: [Bool], future: [Bool]) -> Bool {
  has_open_strike = any from in 0..past.size { surplus_strikes(past[from..]) > 0 }
  has_spare_release = any to in 0..future.size { surplus_strikes(future[..to + 1]) < 0 }
  past.last() == true or (has_open_strike and has_spare_release)
}

fn surplus_strikes(movements: [Bool]) -> Int {
  movements.sum(is_strike => if is_strike { 1 } else { -1 })
}

test "a key is down just when the file holds it, however its strikes and releases pair up" (
  movements: List<Movement>,
) {
  events = movements.map(
    move => "{move.wait.hex(2)} {if move.is_strike { "90" } else { "80" }} {move.key.hex(2)} 40"
  )
  notes = notes_in([events.join(" ") + " 01 ff2f00"])

  var tick = 0
  for at, move in movements {
    tick += move.wait
    if movements.get(at + 1)?.wait == 0 { continue }

    for key in 60..=61 {
      past = movements[..at + 1].filter(other => other.key == key).map(other => other.is_strike)
      future = movements[at + 1..].filter(other => other.key == key).map(other => other.is_strike)

      // This looks in the middle of the tick, since even an instant note lasts a millisecond.
      expect is_down(notes, key, 5 * tick + 2) == is_held_between(past, future)
    }
  }
}

test "drums, stray releases, instant notes and notes that never end" {
  expect notes_in(["00 992440  00 803c00  02 903e40  00 3e00  00 4040  08 ff2f00"])
    == [note(62, 10, 11), note(64, 10, 50)]
}

test "a file that can't be used says why" {
  expect notes_in([
    each("00 3c40", "00 90ff40", "8080808000 903c40", "00 ff5101 00"),
  ]) fails :damaged
  expect notes_in(["ffffff7f 903c40"]) fails :too_late

  expect notes_in(["00 903c40  00"]) fails :truncated

  // A note that starts after exactly 12 hours has no time to last.
  expect notes_in(["848fac00 903c40"]) fails :too_late
  expect notes_in(["848fab7f 903c40"]) == [note(60, 43_199_995, 43_199_996)]

  var file = midi_file(["00 903c40"])
  for size in 0..file.size { expect parse(file[..size]) fails :truncated }
  file[each(9, 12)] = 0xe7
  expect parse(file) fails :unsupported
}

test "a note that isn't chosen can't make the performance too long" {
  file = midi_file(["00 903c40  02 3c00", "ffffff7f 903e40"])
  expect parse(file, Choice { tracks: Tracks { numbers: [1] } }).played.notes == [note(60, 0, 10)]
}

test "with no choice, a file without notes is silent" { expect notes_in(["00 ff2f00"]) == [] }

fn pedalled(tracks: [Str], chosen: Choice = Choice {}) -> List<Note> {
  parse(midi_file(tracks), Choice { ..chosen, with_pedal: true }).played.notes
}

test "the pedal is controller 64, which is down from 64 up" {
  track = "00 903c40  01 b04040  01 803c00  01 b0407f  07 403f  0a ff2f00"
  expect pedalled([track]) == [note(60, 0, 50)]
  expect notes_in([track]) == [note(60, 0, 10)]
  expect pedalled(["00 903c40  01 b0{each("403f", "427f")}  01 803c00  0a ff2f00"])
    == [note(60, 0, 10)]
}

test "a pedal holds only its own track and channel, until that track ends" {
  expect pedalled([
    "00 b0407f  00 903c40  00 913e40  02 803c00  00 813e00  08 ff2f00",
    "00 904040  02 4000  20 ff2f00",
  ]) == [note(60, 0, 50), note(62, 0, 10), note(64, 0, 10)]
}

test "a release is caught by the millisecond, whatever the order of events within it" {
  for events in ["b0407f  00 803c00", "803c00  00 b0407f"] {
    expect pedalled(["00 903c40  02 {events}  08 ff2f00"]) == [note(60, 0, 10)]
  }

  for events in ["803c00  00 b04000  00 407f", "b04000  00 407f  00 803c00"] {
    expect pedalled(["00 b0407f  00 903c40  02 {events}  08 ff2f00"]) == [note(60, 0, 10)]
  }

  // With ticks of 0.1 ms, the pedal goes down a tick earlier, but in the same millisecond.
  expect pedalled(["00 ff5103 002710  00 903c40  64 b0407f  01 803c00  64 ff2f00"])
    == [note(60, 0, 10)]
}

test "an instant note is caught by when it was released, and not by the millisecond that it's given" {
  expect pedalled(["00 b0407f  00 903c40  00 3c00  02 3e40  00 3e00  08 ff2f00"])
    == [note(60, 0, 1), note(62, 10, 50)]
}

test "the pedal sounds no key for a stray release or a drum" {
  expect pedalled(["00 b0407f  00 b9407f  00 992440  02 2400  00 803c00  08 ff2f00"]) == []
}

test "a pedal makes the performance too long only if it holds a note for too long" {
  late = "ffffff7f ff2f00"
  caught = "00 903c40  01 b0407f  01 803c00  {late}"
  expect pedalled([caught]) fails :too_late
  expect notes_in([caught]) == [note(60, 0, 10)]
  for pedalling in ["00 b0407f", "ffffff7f b0407f"] {
    expect pedalled(["00 903c40  02 3c00  {pedalling}  {late}"]) == [note(60, 0, 10)]
  }

  second = Choice { channels: Channels { numbers: [2] } }
  expect pedalled(["00 913e40  02 3e00  {caught}"], second) == [note(62, 0, 10)]
}

type Use = strike(TwoKeys) | release(TwoKeys) | pedal_down | pedal_up

test "a track's pedal plays like a score's" (movements: List<(Wait, Use)>) {
  var track = "", pedallings = List<Pedalling>(), down: Millis? = none, time = 0
  for (wait, use) in movements {
    time += 5 * wait
    track.add(
      wait.hex(2) + match use {
        :strike(key) => "90{key.hex(2)}40"
        :release(key) => "80{key.hex(2)}40"
        :pedal_down => "b04040"
        :pedal_up => "b0403f"
      }
    )

    if use is :pedal_down { down = down else time }
    if use is :pedal_up and down.take() is some(since) {
      pedallings.push(Pedalling { down: since, up: time })
    }
  }

  if down is some(since) { pedallings.push(Pedalling { down: since, up: time }) }

  // Only an instant note lasts one millisecond here, and it was released at its start.
  written = parse(midi_file([track])).strikes.map(strike => strike.note)
  held = written.map(was => {
    released = if was.end == was.start + 1 { was.start } else { was.end }
    Note {
      ..was,
      end: pedallings.first_where(pedalling => pedalling.down < released < pedalling.up)?.up
        else was.end,
    }
  })

  expect pedalled([track]) == Performance(held).notes
}
