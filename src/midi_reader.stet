// Decodes the bytes of a Standard MIDI File into tracks, whose times are still in ticks. Only
// notes, tempos and the sustain pedal matter to this keyboard.

must not panic

import cursor { Cursor }
import ./keys { Pitch }
import ./tempo { Tempo, TicksPerBeat }

pub table Unreadable | message: Str {
  truncated          | "the MIDI file is incomplete"
  damaged            | "the MIDI file is damaged"
  unsupported        | "only MIDI files of format 0 or 1 that are timed in beats can be read"
  too_late           | "a performance can't be longer than 12 hours"
}

pub Unreadable is Shown {
  fn text(self) -> Text { @message }
}

pub type Channel = Int where 1 <= it <= 16

// `end` is none if nothing has ended the note yet.
pub data TickNote {
  channel: Channel,
  key: Pitch,
  velocity: u8,
  start: Size,
  end: Size? = none,
  off_offset: Size? = none,         // Where its note-off is, if it has one.
  covers_unreleased: Bool = false,  // An earlier strike of its key and channel is never released.
}

// When an event happens, and where its message starts among its track's bytes.
pub data Place { tick: Size, offset: Size }

// `up` is none while the pedal is down.
pub data TickPedalling { down: Place, up: Size? = none }

// Where a track's events are in the file.
pub data Extent { start: Size, size: Size }

pub data Track {
  number: Size,  // Tracks count from 1.
  extent: Extent,
  notes: List<TickNote> = [],
  pedallings: Map<Channel, List<TickPedalling>> = Map(),
  tempos: List<Tempo> = [],
  end: Size = 0,
}

pub type Event =
  | on(channel: Channel, key: Pitch, velocity: u8)
  | off(channel: Channel, key: Pitch)
  | pedal(channel: Channel, is_down: Bool)
  | tempo(u32)
  | end_of_track
  | other

const sustain_controller = 64

pub fn is_midi(file: [u8]) -> Bool { file.starts_with("MThd") }

pub fn read_tracks(file: [u8]) -> (TicksPerBeat, List<Track>) fails Unreadable {
  read_chunks(file) catch cursor.Error(_) { fail Unreadable.truncated }
}

fn read_chunks(file: [u8]) -> (TicksPerBeat, List<Track>) {
  var reader = cursor.new(file)
  _ = reader.bytes(4)
  var header = cursor.new(reader.bytes(reader.be32()))
  if header.be16() > 1 { fail Unreadable.unsupported }
  track_count = header.be16()
  ticks_per_beat = TicksPerBeat.of(header.be16()) else fail Unreadable.unsupported

  var tracks = List<Track>()
  while tracks.size < track_count {
    name = reader.bytes(4)
    size = reader.be32()
    extent = Extent { start: reader.position(), size }
    body = reader.bytes(size)
    if name == "MTrk".bytes { tracks.push(read_track(body, tracks.size + 1, extent)) }
  }

  (ticks_per_beat, tracks)
}

fn read_track(body: [u8], number: Size, extent: Extent) -> Track {
  var reader = cursor.new(body), track = Track { number, extent }, running_status = u8(0)
  var unreleased = Map<(Channel, Pitch), List<TickNote>>()
  while not reader.is_at_end() {
    track.end = Size.of(track.end + read_number(edit reader)) else fail Unreadable.too_late
    now = track.end
    offset = reader.position()
    match read_event(edit reader, edit running_status) {
      :on(channel, key, velocity) => {
        // Some files strike a key twice and release it once, which mustn't leave it stuck.
        edit held = unreleased.get_or_insert((channel, key), [])
        if edit held.last() is some(earlier) { earlier.end = earlier.end else now }
        held.push(TickNote { channel, key, velocity, start: now })
      }
      :off(channel, key) => if unreleased.get_or_insert((channel, key), []).pop() is some(note) {
        track.notes.push(TickNote { ..note, end: now, off_offset: offset })
      }
      :pedal(channel, is_down) => {
        edit pedallings = track.pedallings.get_or_insert(channel, [])
        if edit pedallings.last() is some(pedalling) and pedalling.up is none {
          if not is_down { pedalling.up = now }
        } else if is_down {
          pedallings.push(TickPedalling { down: Place { tick: now, offset } })
        }
      }
      :tempo(micros_per_beat) => track.tempos.push(Tempo { tick: now, micros_per_beat })
      :end_of_track => break
      :other => {}
    }
  }

  for edit note in track.notes {
    oldest = unreleased.get((note.channel, note.key))?.first() else continue
    note.covers_unreleased = note.end is some(end) and oldest.start < end
  }

  for _, held in unreleased { track.notes.extend(held) }
  track
}

// A channel's event may leave out its status byte if it's the same as the last one's.
pub fn read_event(edit reader: Cursor, edit running_status: u8) -> Event {
  var status = running_status
  if (reader.rest.first() else fail Unreadable.truncated) >= 0x80 { status = reader.u8() }
  match status {
    0x80..=0xef => {
      running_status = status
      read_channel_event(edit reader, status >> 4, (status & 0xf) + 1)
    }
    0xf0 | 0xf7 => {
      _ = reader.bytes(read_number(edit reader))  // System exclusive
      :other
    }
    0xff => read_meta_event(edit reader)
    else => fail Unreadable.damaged
  }
}

fn read_channel_event(edit reader: Cursor, kind: u8, channel: Channel) -> Event {
  first = reader.u8()

  // A program or a pressure has one byte.
  second = if kind is 0xc | 0xd { u8(0) } else { reader.u8() }
  if first >= 0x80 or second >= 0x80 { fail Unreadable.damaged }

  match kind {
    0x9 if second > 0 => :on(channel, first, second)
    0x8 | 0x9 => :off(channel, first)
    0xb if first == sustain_controller => :pedal(channel, second >= 64)
    else => :other
  }
}

fn read_meta_event(edit reader: Cursor) -> Event {
  kind = reader.u8()
  match (kind, reader.bytes(read_number(edit reader))) {
    (0x2f, _) => :end_of_track
    (0x51, [high, middle, low]) => :tempo((u32(high) << 16) | (u32(middle) << 8) | u32(low))
    (0x51, _) => fail Unreadable.damaged
    else => :other
  }
}

// Up to four bytes of seven bits each, highest first. All but the last have their top bit set.
pub fn read_number(edit reader: Cursor) -> u32 {
  var number = u32(0)
  for _ in 0..4 {
    byte = reader.u8()
    number = number * 0x80 + byte % 0x80
    if byte < 0x80 { return number }
  }

  fail Unreadable.damaged
}
