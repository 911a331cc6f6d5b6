// Writes Standard MIDI Files.

import cursor
import ./choice { Choice }
import ./keys { Pitch }
import ./midi { Song, Strike }
import ./midi_reader { Channel }
import ./performance { Performance }
import ./revision { Lift }

// A track has more bytes than its header can count.
pub data TooLarge {}

// A key goes down or comes up.
data Movement {
  tick: Size,
  is_press: Bool,
  channel: Channel,
  key: Pitch,
  velocity: u8,
  ahead_of: Size? = none,  // The offset of a message at its tick that it has to come before.
}

fn Movement.status(self) -> u8 {
  u8((if @is_press { 0x90 } else { 0x80 }) + @channel - 1)
}

// Format 0, with one track and 500 ticks in a beat.
const score_header: [u8; 10] = [0, 0, 0, 6, 0, 0, 0, 1, 0x01, 0xf4]

// A beat lasts 500,000 microseconds, so a tick is a millisecond.
const score_tempo: [u8; 7] = [0, 0xff, 0x51, 3, 0x07, 0xa1, 0x20]

const end_of_track: [u8; 4] = [0, 0xff, 0x2f, 0]

// A new file that holds just these notes.
pub fn write(played: Performance) -> List<u8> {
  var movements = List<Movement>()
  for note in played.notes {
    press = Movement { tick: note.start, is_press: true, channel: 1, key: note.key, velocity: 80 }
    movements.push(press)
    movements.push(Movement { ..press, tick: note.end, is_press: false })
  }

  // At any one tick, releases come before presses.
  movements.sort_by(movement => (movement.tick, movement.is_press))

  var body = concat([score_tempo]), tick: Size = 0
  for movement in movements { put_movement(edit body, edit tick, movement) }
  body.extend(end_of_track)

  var file = concat(["MThd", score_header, "MTrk"])
  put_sized(edit file, body)
  file
}

// The song's own file, with the lifts put in. They have to be on its grid, in order of release.
pub fn revise(song: Song, lifts: [Lift]) -> List<u8> {
  var file = List<u8>(), copied = 0
  for index, added in movements_by_track(song, lifts) {
    extent = song.extents[index]
    body = splice(song.file[extent.start..][..extent.size], added) catch _ {
      panic("this track has been read before")
    }

    // The four bytes before a track's events are their size.
    file.extend(song.file[copied..extent.start - 4])
    put_sized(edit file, body)
    copied = extent.start + extent.size
  }

  file.extend(song.file[copied..])
  file
}

// What to add to each track, in order.
fn movements_by_track(song: Song, lifts: [Lift]) -> List<List<Movement>> {
  // Nothing is added outside the chosen part.
  claim every index, added in result {
    every movement in added { song.chosen.includes(index + 1, movement.channel) }
  }

  lifts_by_key = lifts.group_by(lift => lift.key)
  var tracks = List.filled(song.extents.size, List<Movement>())

  // A release is for the latest strike, so the note that's released last is pressed again first.
  for strike in reverse song.strikes {
    Strike { track, channel, velocity, note, .. } = strike
    on_key = lifts_by_key.get(note.key) else continue
    for lift in on_key[on_key.partition_point(lift => lift.release <= note.start)..] {
      if lift.release >= note.end { break }

      tick = song.tempo_map.ticks_around(lift.release).last
      release = Movement { tick, is_press: false, channel, key: note.key, velocity }

      // A player that takes events in order would catch it if it followed the pedal.
      tracks[track - 1].push(match song.pedals.get((track, channel))?.fall_at(lift.release) {
        some(fall) => Movement { ..release, tick: fall.tick, ahead_of: fall.offset }
        none => release
      })

      if lift.press < note.end {
        again = song.tempo_map.ticks_around(lift.press).last
        tracks[track - 1].push(Movement { ..release, tick: again, is_press: true })
      }
    }
  }

  // Unless a pedal comes between, a key comes back before the one that was held for it is let go.
  for edit added in tracks {
    added.sort_by(
      movement => (movement.tick, movement.ahead_of else Int.max_value(), not movement.is_press)
    )
  }

  tracks
}

// Puts each movement after the track's own events at its tick, or ahead of the one that it names.
// Those keep their bytes, except for a wait that's been split, and a status that can no longer be
// left out.
fn splice(track: [u8], added: [Movement]) -> List<u8> {
  var reader = cursor.new(track), body = List<u8>(), next = 0, tick: Size = 0
  var status_read = u8(0), status_written = u8(0)
  while not reader.is_at_end() {
    wait_at = reader.position()
    due = tick + midi_reader.read_number(edit reader)
    message_at = reader.position()
    event = midi_reader.read_event(edit reader, edit status_read)
    message = track[message_at..reader.position()]

    first = next
    while added.get(next) is some(movement)
        and (movement.tick < due or movement.ahead_of == message_at) {
      put_movement(edit body, edit tick, movement)
      status_written = movement.status()
      next += 1
    }

    if next > first {
      put_wait(edit body, edit tick, due)
    } else {
      body.extend(track[wait_at..message_at])
    }

    tick = due

    if message[0] < 0x80 and status_written != status_read { body.push(status_read) }
    if message[0] < 0xf0 { status_written = status_read }
    body.extend(message)
    if event is :end_of_track { break }
  }

  body.extend(reader.rest)
  body
}

// Whether the chosen part of the file has exactly these notes.
pub fn reads_back(file: [u8], chosen: Choice, wanted: Performance) -> Bool {
  song = midi.parse(file, chosen) catch _ { return false }
  song.played.notes == wanted.notes
}

// `tick` is that of the last event that was written.
fn put_movement(edit body: List<u8>, edit tick: Size, movement: Movement) {
  put_wait(edit body, edit tick, movement.tick)
  body.extend([movement.status(), u8(movement.key), movement.velocity])
}

// Up to four bytes of seven bits each, highest first. All but the last have their top bit set.
fn put_wait(edit body: List<u8>, edit tick: Size, until: Size) {
  require 0 <= until - tick < 1 << 28

  wait = until - tick
  for shift in [21, 14, 7] {
    if wait >> shift > 0 { body.push(u8(0x80 + (wait >> shift) % 0x80)) }
  }

  body.push(u8(wait % 0x80))
  tick = until
}

fn put_sized(edit file: List<u8>, body: [u8]) {
  file.put_be32(u32.of(body.size) else fail TooLarge {})
  file.extend(body)
}
