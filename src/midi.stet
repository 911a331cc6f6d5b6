// Reads a performance from a Standard MIDI File. Only notes, tempos and the sustain pedal matter to
// this keyboard.

must not panic

import cursor { Cursor }
import ./choice { Choice }
import ./grid { Grid }
import ./keys { Pitch, key_count }
import ./pedal { Pedal, Pedalling }
import ./performance { Millis, Note, Performance, max_millis }
import ./tempo { Tempo, TempoMap, TicksPerBeat }

pub table Unreadable | message: Str {
  truncated          | "the MIDI file is incomplete"
  damaged            | "the MIDI file is damaged"
  unsupported        | "only MIDI files of format 0 or 1 that are timed in beats can be read"
  too_late           | "a performance can't be longer than 12 hours"
}

pub Unreadable is Shown {
  fn text(self) -> Text { @message }
}

// The file can be read, but lacks the part that was chosen.
pub type NoSuchPart = no_track(Int) | no_notes

pub NoSuchPart is Shown {
  fn text(self) -> Text {
    match self {
      :no_track(number) => "it has no track {number}"
      :no_notes => "the chosen part has no notes"
    }
  }
}

pub type Channel = Int where 1 <= it <= 16

// `end` is none if nothing has ended the note yet.
data TickNote {
  channel: Channel,
  key: Pitch,
  velocity: u8,
  start: Size,
  end: Size? = none,
  release_offset: Size = 0,         // Where its note-off is, if it has one.
  covers_unreleased: Bool = false,  // An earlier strike of its key and channel is never released.
}

// When an event happens, and where its message starts among its track's bytes.
pub data Place { tick: Size, offset: Size }

// `up` is none while the pedal is down.
data TickPedalling { down: Place, up: Size? = none }

// Where a track's events are in the file.
pub data Extent { start: Size, size: Size }

data Track {
  extent: Extent,
  notes: List<TickNote> = [],
  pedallings: Map<Channel, List<TickPedalling>> = Map(),
  tempos: List<Tempo> = [],
  end: Size = 0,
}

pub type Event =
  | on(channel: Channel, key: Pitch, velocity: u8)
  | off(channel: Channel, key: Pitch)
  | pedal(channel: Channel, is_down: Bool)
  | tempo(u32)
  | end_of_track
  | other

const sustain_controller = 64

// A note as the file has it, which may overlap others on its key. A pedal may hold it for longer.
pub data Strike {
  track: Size,
  channel: Channel,
  velocity: u8,
  note: Note,
  held_until: Millis,
  follows_pedal: Bool,  // Its note-off comes after a pedal that goes down in the same millisecond.
} where note.end <= held_until

fn Strike.held(self) -> Note { Note { ..@note, end: @held_until } }

// A file, and the part of it that was chosen.
pub type Song {
  pub readonly file: List<u8>,
  pub readonly extents: List<Extent>,
  pub readonly tempo_map: TempoMap,
  pub readonly chosen: Choice,
  pub readonly strikes: List<Strike>,  // Each track's are in order of release.
  pub readonly played: Performance,
  pedals: Map<(Size, Channel), Pedal>,  // By track and channel.
  // Where the pedal of a track and channel last goes down within a millisecond.
  pub readonly pedal_falls: Map<(Size, Channel, Millis), Place>,
  barriers: List<(Pitch, Millis)>,
}
  claim every strike in @strikes { @chosen.includes(strike.track, strike.channel) }
  claim pedal.only_holds_longer(@strikes.map(strike => strike.note), @played.notes)
  claim @chosen.with_pedal or every strike in @strikes { strike.held_until == strike.note.end }

pub fn Song.grid(self) -> Grid { Grid { tempo_map: @tempo_map, barriers: @barriers } }

// The grid for suggestions that go into the file itself, where its pedals act on them too.
pub fn Song.grid_with_pedals(self) -> Grid {
  if @pedals.is_empty() { return @grid() }

  var caught = List.filled(key_count, List<Pedalling>()), barriers = @barriers
  for place, strikes in @strikes.group_by(strike => (strike.track, strike.channel)) {
    sustain = @pedals.get(place) else continue
    for note in Performance(strikes.map(strike => strike.held())).notes {
      caught[note.key].append(sustain.during(note))
    }

    for strike in strikes {
      Note { key, end, .. } = strike.note

      // If a lift had already released such a note, the pedal would have nothing to catch.
      if strike.held_until > end { barriers.push((key, end)) }

      // A player that takes events in order catches this one, so no release would free its key.
      if strike.follows_pedal and end < max_millis {
        caught[key].push(Pedalling { down: end - 1, up: sustain.lets_go(end + 1) })
      }
    }
  }

  barriers.sort()
  Grid { tempo_map: @tempo_map, barriers, pedals: caught.map(pedallings => Pedal(pedallings)) }
}

pub fn is_midi(file: [u8]) -> Bool { file.starts_with("MThd") }

pub fn parse(file: [u8], chosen: Choice = Choice {}) -> Song fails Unreadable | NoSuchPart {
  claim if succeeds { result.file == file and result.chosen == chosen }

  (ticks_per_beat, tracks) = read_chunks(file) catch cursor.Error(_) { fail Unreadable.truncated }
  if chosen.tracks?.numbers.max() is some(last) and last > tracks.size {
    fail NoSuchPart.no_track(last)
  }

  tempo_map = TempoMap.of(ticks_per_beat, tracks.flat_map(track => track.tempos))
    else fail Unreadable.too_late
  var strikes = List<Strike>(), barriers = List<(Pitch, Millis)>()
  var pedals = Map<(Size, Channel), Pedal>(), pedal_falls = Map<(Size, Channel, Millis), Place>()
  for index, track in tracks {
    invariant chosen.with_pedal or pedals.is_empty()
    invariant chosen.with_pedal or every strike in strikes { strike.held_until == strike.note.end }

    if chosen.with_pedal {
      for channel, pedallings in track.pedallings {
        if not chosen.includes(index + 1, channel) { continue }

        pedals[(index + 1, channel)] = track.pedal(channel, tempo_map)
        for pedalling in pedallings {
          time = tempo_map.millis(pedalling.down.tick) else break
          pedal_falls[(index + 1, channel, time)] = pedalling.down
        }
      }
    }

    for note in track.notes {
      invariant chosen.with_pedal
        or every strike in strikes { strike.held_until == strike.note.end }

      if not chosen.includes(index + 1, note.channel) { continue }

      start = tempo_map.millis(note.start) else fail Unreadable.too_late
      released = tempo_map.millis(note.end else track.end) else fail Unreadable.too_late

      // However brief a note is, its pitch is kept.
      end = Millis.of(max(released, start + 1)) else fail Unreadable.too_late
      let_go = pedals.get((index + 1, note.channel))?.lets_go(released) else released
      fall = pedal_falls.get((index + 1, note.channel, released))
      strikes.push(Strike {
        track: index + 1,
        channel: note.channel,
        velocity: note.velocity,
        note: Note { key: note.key, start, end },
        held_until: max(let_go, end),
        follows_pedal: fall is some(place) and place.offset < note.release_offset,
      })

      // If a lift had already released this note, its own release would go to that earlier strike,
      // which would then be held until here.
      if note.covers_unreleased { barriers.push((note.key, end)) }
    }
  }

  if strikes.is_empty() and chosen.names_a_part() { fail NoSuchPart.no_notes }
  barriers.sort()
  played = Performance(strikes.map(strike => strike.held()))
  extents = tracks.map(track => track.extent)
  Song { file, extents, tempo_map, chosen, strikes, played, pedals, pedal_falls, barriers }
}

fn Track.pedal(self, channel: Channel, tempo_map: TempoMap) -> Pedal fails Unreadable {
  var pedallings = List<Pedalling>()
  for pedalling in @pedallings.get(channel) else [] {
    down = tempo_map.millis(pedalling.down.tick) else break
    if tempo_map.millis(pedalling.up else @end) is some(up) {
      pedallings.push(Pedalling { down, up })
      continue
    }

    // It stays down for too long, which matters only if it catches a note.
    for note in @notes {
      if note.channel == channel
          and tempo_map.millis(note.end else @end) is some(at)
          and at > down {
        fail :too_late
      }
    }
  }

  Pedal(pedallings)
}

fn read_chunks(file: [u8]) -> (TicksPerBeat, List<Track>) {
  var reader = cursor.new(file)
  _ = reader.bytes(4)
  var header = cursor.new(reader.bytes(reader.be32()))
  if header.be16() > 1 { fail Unreadable.unsupported }
  track_count = header.be16()
  ticks_per_beat = TicksPerBeat.of(header.be16()) else fail Unreadable.unsupported

  var tracks = List<Track>()
  while tracks.size < track_count {
    name = reader.bytes(4)
    size = reader.be32()
    extent = Extent { start: reader.position(), size }
    body = reader.bytes(size)
    if name == "MTrk".bytes { tracks.push(read_track(body, extent)) }
  }

  (ticks_per_beat, tracks)
}

fn read_track(body: [u8], extent: Extent) -> Track {
  var reader = cursor.new(body), track = Track { extent }, running_status = u8(0)
  var unreleased = Map<(Channel, Pitch), List<TickNote>>()
  while not reader.is_at_end() {
    track.end = Size.of(track.end + read_number(edit reader)) else fail Unreadable.too_late
    now = track.end
    offset = reader.position()
    match read_event(edit reader, edit running_status) {
      :on(channel, key, velocity) => {
        // Some files strike a key twice and release it once, which mustn't leave it stuck.
        edit held = unreleased.get_or_insert((channel, key), [])
        if edit held.last() is some(earlier) { earlier.end = earlier.end else now }
        held.push(TickNote { channel, key, velocity, start: now })
      }
      :off(channel, key) => if unreleased.get_or_insert((channel, key), []).pop() is some(note) {
        track.notes.push(TickNote { ..note, end: now, release_offset: offset })
      }
      :pedal(channel, is_down) => {
        edit pedallings = track.pedallings.get_or_insert(channel, [])
        if edit pedallings.last() is some(pedalling) and pedalling.up is none {
          if not is_down { pedalling.up = now }
        } else if is_down {
          pedallings.push(TickPedalling { down: Place { tick: now, offset } })
        }
      }
      :tempo(micros_per_beat) => track.tempos.push(Tempo { tick: now, micros_per_beat })
      :end_of_track => break
      :other => {}
    }
  }

  for edit note in track.notes {
    oldest = unreleased.get((note.channel, note.key))?.first() else continue
    note.covers_unreleased = note.end is some(end) and oldest.start < end
  }

  for _, held in unreleased { track.notes.extend(held) }
  track
}

// A channel's event may leave out its status byte if it's the same as the last one's.
pub fn read_event(edit reader: Cursor, edit running_status: u8) -> Event {
  var status = running_status
  if (reader.rest.first() else fail Unreadable.truncated) >= 0x80 { status = reader.u8() }
  match status {
    0x80..=0xef => {
      running_status = status
      read_channel_event(edit reader, status >> 4, (status & 0xf) + 1)
    }
    0xf0 | 0xf7 => {
      _ = reader.bytes(read_number(edit reader))  // System exclusive
      :other
    }
    0xff => read_meta_event(edit reader)
    else => fail Unreadable.damaged
  }
}

fn read_channel_event(edit reader: Cursor, kind: u8, channel: Channel) -> Event {
  first = reader.u8()

  // A program or a pressure has one byte.
  second = if kind is 0xc | 0xd { u8(0) } else { reader.u8() }
  if first >= 0x80 or second >= 0x80 { fail Unreadable.damaged }

  match kind {
    0x9 if second > 0 => :on(channel, first, second)
    0x8 | 0x9 => :off(channel, first)
    0xb if first == sustain_controller => :pedal(channel, second >= 64)
    else => :other
  }
}

fn read_meta_event(edit reader: Cursor) -> Event {
  kind = reader.u8()
  match (kind, reader.bytes(read_number(edit reader))) {
    (0x2f, _) => :end_of_track
    (0x51, [high, middle, low]) => :tempo((u32(high) << 16) | (u32(middle) << 8) | u32(low))
    (0x51, _) => fail Unreadable.damaged
    else => :other
  }
}

// Up to four bytes of seven bits each, highest first. All but the last have their top bit set.
pub fn read_number(edit reader: Cursor) -> u32 {
  var number = u32(0)
  for _ in 0..4 {
    byte = reader.u8()
    number = number * 0x80 + byte % 0x80
    if byte < 0x80 { return number }
  }

  fail Unreadable.damaged
}
