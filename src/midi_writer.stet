// Writes Standard MIDI Files.

import ./keys { Pitch }
import ./midi { Channel }
import ./performance { Performance }

// A track has more bytes than its header can count.
pub data TooLarge {}

// A key goes down or comes up.
data Movement { tick: Size, is_press: Bool, channel: Channel, key: Pitch, velocity: u8 }

fn Movement.status(self) -> u8 {
  u8((if @is_press { 0x90 } else { 0x80 }) + @channel - 1)
}

// Format 0, with one track and 500 ticks in a beat.
const score_header: [u8; 10] = [0, 0, 0, 6, 0, 0, 0, 1, 0x01, 0xf4]

// A beat lasts 500,000 microseconds, so a tick is a millisecond.
const score_tempo: [u8; 7] = [0, 0xff, 0x51, 3, 0x07, 0xa1, 0x20]

const end_of_track: [u8; 4] = [0, 0xff, 0x2f, 0]

// A new file that holds just these notes.
pub fn write(played: Performance) -> List<u8> {
  var movements = List<Movement>()
  for note in played.notes {
    press = Movement { tick: note.start, is_press: true, channel: 1, key: note.key, velocity: 80 }
    movements.push(press)
    movements.push(Movement { ..press, tick: note.end, is_press: false })
  }

  // At any one tick, releases come before presses.
  movements.sort_by(movement => (movement.tick, movement.is_press))

  var body = concat([score_tempo]), tick: Size = 0
  for movement in movements { put_movement(edit body, edit tick, movement) }
  body.extend(end_of_track)

  var file = concat(["MThd", score_header, "MTrk"])
  put_sized(edit file, body)
  file
}

// `tick` is that of the last event that was written.
fn put_movement(edit body: List<u8>, edit tick: Size, movement: Movement) {
  put_wait(edit body, edit tick, movement.tick)
  body.extend([movement.status(), u8(movement.key), movement.velocity])
}

// Up to four bytes of seven bits each, highest first. All but the last have their top bit set.
fn put_wait(edit body: List<u8>, edit tick: Size, until: Size) {
  require 0 <= until - tick < 1 << 28

  wait = until - tick
  for shift in [21, 14, 7] {
    if wait >> shift > 0 { body.push(u8(0x80 + (wait >> shift) % 0x80)) }
  }

  body.push(u8(wait % 0x80))
  tick = until
}

fn put_sized(edit file: List<u8>, body: [u8]) {
  file.put_be32(u32.of(body.size) else fail TooLarge {})
  file.extend(body)
}
