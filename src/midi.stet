// Works out what the chosen part of a MIDI file plays.

must not panic

import ./choice { Choice }
import ./midi_reader { Channel, Extent, Place, Track, Unreadable }
import ./pedal { Pedal, Pedalling }
import ./performance { Millis, Note, Performance }
import ./tempo { TempoMap }

// The file can be read, but lacks the part that was chosen.
pub type NoSuchPart = no_track(Int) | no_notes

pub NoSuchPart is Shown {
  fn text(self) -> Text {
    match self {
      :no_track(number) => "it has no track {number}"
      :no_notes => "the chosen part has no notes"
    }
  }
}

// A note as the file has it, which may overlap others on its key. A pedal may hold it for longer.
pub data Strike {
  track: Size,
  channel: Channel,
  velocity: u8,
  note: Note,
  covers_unreleased: Bool,  // An earlier strike of its key and channel is never released.
  held_until: Millis,
  follows_pedal: Bool,  // Its note-off comes after a pedal that goes down in the same millisecond.
} where note.end <= held_until

pub fn Strike.held(self) -> Note { Note { ..@note, end: @held_until } }

// A file, and the part of it that was chosen.
pub type Song {
  pub readonly file: List<u8>,
  pub readonly extents: List<Extent>,
  pub readonly tempo_map: TempoMap,
  pub readonly chosen: Choice,
  pub readonly strikes: List<Strike>,  // Each track's are in order of release.
  pub readonly played: Performance,
  pub readonly pedals: Map<(Size, Channel), Pedal>,  // By track and channel.
  // Where the pedal of a track and channel last goes down within a millisecond.
  pub readonly pedal_falls: Map<(Size, Channel, Millis), Place>,
}
  claim every strike in @strikes { @chosen.includes(strike.track, strike.channel) }
  claim pedal.only_holds_longer(@strikes.map(strike => strike.note), @played.notes)
  claim @chosen.with_pedal or every strike in @strikes { strike.held_until == strike.note.end }

pub fn parse(file: [u8], chosen: Choice = Choice {}) -> Song fails Unreadable | NoSuchPart {
  claim if succeeds { result.file == file and result.chosen == chosen }

  (ticks_per_beat, tracks) = midi_reader.read_tracks(file)
  if chosen.tracks?.numbers.max() is some(last) and last > tracks.size {
    fail NoSuchPart.no_track(last)
  }

  tempo_map = TempoMap.of(ticks_per_beat, tracks.flat_map(track => track.tempos))
    else fail Unreadable.too_late
  var strikes = List<Strike>()
  var pedals = Map<(Size, Channel), Pedal>(), pedal_falls = Map<(Size, Channel, Millis), Place>()
  for index, track in tracks {
    invariant chosen.with_pedal or pedals.is_empty()
    invariant chosen.with_pedal or every strike in strikes { strike.held_until == strike.note.end }

    if chosen.with_pedal {
      for channel, pedallings in track.pedallings {
        if not chosen.includes(index + 1, channel) { continue }

        pedals[(index + 1, channel)] = pedal_of(track, channel, tempo_map)
        for pedalling in pedallings {
          time = tempo_map.millis(pedalling.down.tick) else break
          pedal_falls[(index + 1, channel, time)] = pedalling.down
        }
      }
    }

    for note in track.notes {
      invariant chosen.with_pedal
        or every strike in strikes { strike.held_until == strike.note.end }

      if not chosen.includes(index + 1, note.channel) { continue }

      start = tempo_map.millis(note.start) else fail Unreadable.too_late
      released = tempo_map.millis(note.end else track.end) else fail Unreadable.too_late

      // However brief a note is, its pitch is kept.
      end = Millis.of(max(released, start + 1)) else fail Unreadable.too_late
      let_go = pedals.get((index + 1, note.channel))?.lets_go(released) else released
      fall = pedal_falls.get((index + 1, note.channel, released))
      strikes.push(Strike {
        track: index + 1,
        channel: note.channel,
        velocity: note.velocity,
        note: Note { key: note.key, start, end },
        covers_unreleased: note.covers_unreleased,
        held_until: max(let_go, end),
        follows_pedal: fall is some(place) and place.offset < note.release_offset,
      })
    }
  }

  if strikes.is_empty() and chosen.names_a_part() { fail NoSuchPart.no_notes }
  played = Performance(strikes.map(strike => strike.held()))
  extents = tracks.map(track => track.extent)
  Song { file, extents, tempo_map, chosen, strikes, played, pedals, pedal_falls }
}

fn pedal_of(track: Track, channel: Channel, tempo_map: TempoMap) -> Pedal fails Unreadable {
  var pedallings = List<Pedalling>()
  for pedalling in track.pedallings.get(channel) else [] {
    down = tempo_map.millis(pedalling.down.tick) else break
    if tempo_map.millis(pedalling.up else track.end) is some(up) {
      pedallings.push(Pedalling { down, up })
      continue
    }

    // It stays down for too long, which matters only if it catches a note.
    for note in track.notes {
      if note.channel == channel
          and tempo_map.millis(note.end else track.end) is some(at)
          and at > down {
        fail :too_late
      }
    }
  }

  Pedal(pedallings)
}
