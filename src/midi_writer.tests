import codec
import random
import ./choice { Channels, Choice, Tracks }
import ./midi_grid
import ./performance { max_millis }
import ./planner
import ./sketches { Stroke, from_hex, midi_file, note, performance_of, uniform }

test "a score becomes one track, with releases before presses" {
  file = write(Performance([note(64, 0, 200), note(60, 200, 201), note(64, 200, 20_000)]))
  wanted = "4d546864 00000006 0000 0001 01f4  4d54726b 00000026  00 ff5103 07a120"
    + "00 904050  8148 804050  00 903c50  00 904050  01 803c50  819a57 804050  00 ff2f00"
  expect file == from_hex(wanted)
}

test "a score reads back from MIDI as it was" (strokes: List<Stroke>) {
  played = performance_of(strokes)
  expect midi.parse(write(played)).played.notes == played.notes
}

test "waits of every size read back" {
  end = each(127, 128, 16_383, 16_384, 2_097_151, 2_097_152, max_millis)
  expect midi.parse(write(Performance([note(0, 0, end)]))).played.notes == [note(0, 0, end)]
}

test "the check before saving refuses other notes, another part and a damaged file" {
  played = Performance([note(60, 0, 10)])
  file = write(played)
  expect reads_back(file, Choice {}, played)
  expect not reads_back(file, Choice {}, Performance([note(60, 0, 11)]))
  expect not reads_back(file, Choice { channels: Channels { numbers: [2] } }, played)
  expect not reads_back(file[..file.size - 1], Choice {}, played)
}

// Lifts C4. With `midi_file`'s ticks, that's from tick 10 to tick 20.
const c4_lift = Lift { key: 60, release: 50, press: 100, anchor: 64 }

fn with_c4_lifted(tracks: [Str], chosen: Choice = Choice {}) -> List<u8> {
  revise(midi.parse(midi_file(tracks), chosen), [c4_lift])
}

test "a lift splits the waits, follows the events at its ticks, and restores a running status" {
  expect with_c4_lifted(["00 923c21  00 4022  0a b2407f  05 ff0101 41  00 4000  8100 823c00"])
    == midi_file([
      "00 923c21  00 4022  0a b2407f  00 823c21  05 ff0101 41  00 b24000  05 923c21  7b 823c00",
    ])
}

test "a release goes ahead of its own pedal, even to an earlier tick of the same millisecond" {
  // From 50 ms, three ticks pass in no time. Channel 2's pedal goes down on the second of them.
  pause = "0a ff5103 000000  01 b1407f"
  rest = "01 b0407f  01 ff5103 07a120"
  expect with_c4_lifted(["00 913c01 {pause} {rest} 1e 813c00"], Choice { with_pedal: true })
    == midi_file(["00 913c01  0a ff5103 000000  01 813c01  00 b1407f {rest} 0a 913c01  14 813c00"])
}

test "a key isn't released while a player would hold a doubling note of it with the pedal" {
  // Track 1 lets go of C4 at 50 ms, as its pedal goes down until 125. Track 2 goes on holding it.
  (order, wanted) = each(("0a 803c00  00 b0407f", 100), ("0a b0407f  00 803c00", 45))
  song = midi.parse(
    midi_file(["00 903c01 {order} 0f b04000", "00 903c03  00 4004  14 4305  04 4000  04 ff2f00"]),
    Choice { with_pedal: true },
  )

  var machine = uniform(1000, spring: 4)
  machine.strip_lengths[60] = 100
  grid = midi_grid.of(song, keeps_pedals: true)
  lifts = planner.stagger(song.played, machine, 10, grid).lifts
  expect lifts.map(lift => lift.release) == [wanted]
}

test "every chosen note that holds the key is released, and pressed again if it has time left" {
  chosen = Choice { tracks: Tracks { numbers: [1, 2, 3] }, channels: Channels { numbers: [1, 2] } }
  others = ["00 923c03  28 3c00", "00 903c04  28 3c00"]
  expect with_c4_lifted(["00 903c01  28 3c00", "00 913c02  14 3c00"] + others, chosen) == midi_file(
    ["00 903c01  0a 803c01  0a 903c01  14 3c00", "00 913c02  0a 813c02  0a 913c00"] + others
  )
}

test "a key that was struck twice is released twice, and each note keeps its velocity and end" {
  expect with_c4_lifted(["00 903c01  02 3c02  1c 3c00  0a 3c00"]) == midi_file([
    "00 903c01  02 3c02  08 803c01  00 803c02  0a 903c01  00 903c02  0a 3c00  0a 3c00",
  ])
}

test "a note that's never released is pressed again, and one that it ended is left alone" {
  expect with_c4_lifted(["00 903c01  02 3c02  26 ff2f00"])
    == midi_file(["00 903c01  02 3c02  08 803c02  0a 903c02  14 ff2f00"])
}

test "bytes that mean nothing here are kept" {
  // A long header, a chunk of another kind, a padded wait, and bytes after the track and the file.
  opening = "4d546864 00000008 0000 0001 0064 abcd  58595a5a 00000001 ee  4d54726b"
  file = from_hex("{opening} 0000000e  808000 903c01  28 ff2f00 00 903e40  1234")
  song = midi.parse(file)
  expect revise(song, []) == file
  expect revise(song, [c4_lift]) == from_hex(
    "{opening} 00000016  808000 903c01  0a 803c01  0a 903c01  14 ff2f00 00 903e40  1234"
  )
}

test "a release that's left in the file doesn't bring back a strike that was never released" {
  // Track 1 strikes C4 twice and releases it once, at 90 ms, while track 2 goes on holding it.
  song = midi.parse(midi_file(["00 903c01  00 3c02  12 3c00", "00 903c03  00 4004  1e ff2f00"]))
  grid = midi_grid.of(song, keeps_pedals: false)
  suggested = planner.stagger(song.played, uniform(100, spring: 1), 10, grid)
  expect suggested.lifts.any(lift => lift.key == 60)
  expect midi.parse(revise(song, suggested.lifts)).played.notes == suggested.performance().notes
}

test "a doubling note that the pedal will catch isn't left released by a lift" {
  // Track 1 lets go of C4 at 90 ms, under a pedal that went down at 85 and outlasts track 2's C4.
  chosen = Choice { with_pedal: true }
  song = midi.parse(
    midi_file([
      "00 903c01  11 b0407f  01 803c00  0c ff2f00",
      "00 903c03  00 4004  1a 3c00  04 ff2f00",
    ]),
    chosen,
  )
  grid = midi_grid.of(song, keeps_pedals: true)
  suggested = planner.stagger(song.played, uniform(100, spring: 1), 10, grid)
  expect suggested.lifts.any(lift => lift.key == 60)
  expect reads_back(revise(song, suggested.lifts), chosen, suggested.performance())
}

// Generated songs are kept as events, which have their status and no wait.
data Event { tick: Int, message: List<u8> }

// Few keys and channels, so that notes double each other, and strikes and releases don't pair up.
fn random_message(edit rng: random.Rng) -> List<u8> {
  channel = [u8(0), 0, 0, 1, 9][rng.below(5)]
  key = u8(60 + rng.below(3))
  match rng.below(14) {
    0..=4 => [0x90 + channel, key, u8(1 + rng.below(127))]
    5 | 6 => [0x90 + channel, key, 0]
    7 | 8 => [0x80 + channel, key, 64]
    9 | 11 | 12 => [0xb0 + channel, 64, [u8(0), 63, 64, 127][rng.below(4)]]
    10 => from_hex(["c005", "f0027ef7", "ff030141"][rng.below(3)])
    // A tick is from nothing to 3 ms long.
    else =>
      concat([[0xff, 0x51, 3], u32([0, 30, 100, 130, 300][rng.below(5)] * 1000).be_bytes()[1..]])
  }
}

fn random_track(edit rng: random.Rng) -> List<Event> {
  var events: List<Event> = [Event { tick: 0, message: from_hex("ff5103 0186a0") }]
  var tick = 0
  for _ in 0..rng.below(20) {
    events.push(Event { tick, message: random_message(edit rng) })
    tick += rng.below([1, 4, 30][rng.below(3)])
  }

  events + [Event { tick, message: [0xff, 0x2f, 0] }]
}

// Leaves out every status that it can.
fn encode(events: [Event]) -> Text {
  var track = List<u8>(), tick = 0, status = u8(0)
  for event in events {
    track.push(u8(event.tick - tick))
    track.extend(event.message[if event.message[0] == status { 1 } else { 0 }..])
    if event.message[0] < 0xf0 { status = event.message[0] }
    tick = event.tick
  }

  codec.hex(track)
}

// This shares nothing with the real reader, and knows only the short waits that `encode` writes.
fn decode(track: [u8]) -> List<Event> {
  var events = List<Event>(), at = 0, tick = 0, status = u8(0)
  while at < track.size {
    tick += track[at]
    opening = if track[at + 1] < 0x80 { status } else { track[at + 1] }
    at += if track[at + 1] < 0x80 { 1 } else { 2 }
    if opening < 0xf0 { status = opening }
    size = match opening {
      0xff => 2 + Int(track[at + 1])
      0xf0 => 1 + Int(track[at])
      0xc0 => 1
      else => 2
    }

    events.push(Event { tick, message: concat([[opening], track[at..at + size]]) })
    at += size
  }

  events
}

// A player that takes one track's events in order. Its keys are pairs of a channel and a pitch.
data Player {
  pedals: Set<Int> = Set(),
  fingers: Set<(Int, Int)> = Set(),
  caught: Set<(Int, Int)> = Set(),
}

fn Player.play(edit self, event: Event) {
  [status, first, second] = event.message else return
  (channel, key) = (Int(status % 16) + 1, Int(first))
  match status / 16 {
    9 if second > 0 => _ = @fingers.add((channel, key))
    8 | 9 => if @fingers.has((channel, key)) {
      @fingers.retain(held => held != (channel, key))
      if @pedals.has(channel) { @caught.add((channel, key)) }
    }
    0xb if second >= 64 => _ = @pedals.add(channel)
    0xb => {
      @pedals.retain(down => down != channel)
      @caught.retain(((on, _)) => on != channel)
    }
    else => if status == 0xff and first == 0x2f { self = Player {} }
  }
}

// Expects each release to leave its key free, in the chosen channels of a track.
fn expect_keys_freed(song: Song, track: Size, saved: [Event], lifts: [Lift]) {
  var player = Player {}, next = 0
  for lift in lifts {
    while saved.get(next) is some(event)
        and song.tempo_map.millis(event.tick) is some(time)
        and time <= lift.release {
      player.play(event)
      next += 1
    }

    expect not player.fingers.union(player.caught)
      .any(((channel, key)) => key == lift.key and song.chosen.includes(track, channel))
  }
}

// Expects all that was written to be there, at its tick and in its order. Returns the rest, each
// with the channels whose pedals are down when it comes.
fn added_to(written: [Event], saved: [Event]) -> List<(Event, Set<Int>)> {
  var added = List<(Event, Set<Int>)>(), found = 0, player = Player {}
  for event in saved {
    if written.get(found) == event { found += 1 } else { added.push((event, player.pedals)) }
    player.play(event)
  }

  expect found == written.size
  added
}

fn check_random_song(edit rng: random.Rng, with_pedal: Bool) {
  tracks = List.filled_by(3, _ => random_track(edit rng))
  chosen = Choice {
    tracks: if rng.below(2) == 0 { Tracks { numbers: [1, 3] } } else { none },
    channels: if rng.below(2) == 0 { Channels { numbers: [1] } } else { none },
    with_pedal,
  }

  hex = tracks.map(events => encode(events))
  file = midi_file([hex[0], hex[1], hex[2]])
  song = midi.parse(file, chosen) catch midi.NoSuchPart(_) { return }
  machine = uniform(4 + rng.below(20), drag: 100, spring: 1 + rng.below(4))
  grid = midi_grid.of(song, keeps_pedals: true)
  suggested = planner.stagger(song.played, machine, 1 + rng.below(3), grid)
  saved = revise(song, suggested.lifts)
  expect midi.parse(saved, chosen).played.notes == suggested.performance().notes
  expect saved == file or not suggested.lifts.is_empty()

  var reader = cursor.new(saved)
  expect reader.bytes(14) == file[..14]
  for index, written in tracks {
    expect reader.bytes(4) == "MTrk".bytes
    events = decode(reader.bytes(reader.be32()))
    if with_pedal { expect_keys_freed(song, index + 1, events, suggested.lifts) }
    for (event, pedals) in added_to(written, events) {
      [status, key, velocity] = event.message else panic("only notes are added")
      channel = status % 16 + 1
      expect status / 16 is 8 | 9 and channel != 10
      if with_pedal and status / 16 == 8 { expect not pedals.has(channel) }
      expect (chosen.tracks is none or index != 1) and (chosen.channels is none or channel == 1)
      expect written.any(
        was => was.message == [status | 0x10, key, velocity] and was.tick < event.tick
      )
      expect suggested.lifts.any(lift => {
        time = if status / 16 == 9 { lift.press } else { lift.release }
        lift.key == key and song.tempo_map.millis(event.tick) == time
      })
    }
  }

  expect reader.is_at_end()
}

test "a saved song reads back as described, keeps its events, and gains only the lifts" (
  seed: u64,
) {
  var rng = random.new(seed)
  for _ in 0..10 {
    for with_pedal in [false, true] { check_random_song(edit rng, with_pedal) }
  }
}
