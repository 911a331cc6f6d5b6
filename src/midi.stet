// Works out what the chosen part of a MIDI file plays.

must not panic

import ./choice { Choice }
import ./midi_pedal { ChannelPedal, Hold }
import ./midi_reader { Channel, Extent, TickNote, Track, Unreadable }
import ./pedal
import ./performance { Millis, Note, Performance }
import ./tempo { TempoMap }

// The file can be read, but lacks the part that was chosen.
pub type NoSuchPart = no_track(Int) | no_notes

pub NoSuchPart is Shown {
  fn text(self) -> Text {
    match self {
      :no_track(number) => "it has no track {number}"
      :no_notes => "the chosen part has no notes"
    }
  }
}

// A note as the file has it, which may overlap others on its key. A pedal may hold it for longer.
pub data Strike {
  track: Size,
  channel: Channel,
  velocity: u8,
  note: Note,
  covers_unreleased: Bool,  // An earlier strike of its key and channel is never released.
  hold: Hold,
} where if hold is :until(up) { note.end < up } else { true }

// The note for as long as its key is down.
pub fn Strike.held(self) -> Note {
  if @hold is :until(up) { Note { ..@note, end: up } } else { @note }
}

// By track and channel.
pub type Pedals = Map<(Size, Channel), ChannelPedal>

// A file, and the part of it that was chosen.
pub type Song {
  pub readonly file: List<u8>,
  pub readonly extents: List<Extent>,
  pub readonly tempo_map: TempoMap,
  pub readonly chosen: Choice,
  pub readonly strikes: List<Strike>,  // Each track's are in order of release.
  pub readonly played: Performance,
  pub readonly pedals: Pedals,
}
  claim every strike in @strikes { @chosen.includes(strike.track, strike.channel) }
  claim pedal.only_holds_longer(@strikes.map(strike => strike.note), @played.notes)
  claim @chosen.with_pedal or every strike in @strikes { strike.hold is :free }

pub fn parse(file: [u8], chosen: Choice = Choice {}) -> Song fails Unreadable | NoSuchPart {
  claim if succeeds { result.file == file and result.chosen == chosen }

  (ticks_per_beat, tracks) = midi_reader.read_tracks(file)
  if chosen.tracks?.numbers.max() is some(last) and last > tracks.size {
    fail NoSuchPart.no_track(last)
  }

  tempo_map = TempoMap.of(ticks_per_beat, tracks.flat_map(track => track.tempos))
    else fail Unreadable.too_late
  pedals = if chosen.with_pedal { chosen_pedals(tracks, chosen, tempo_map) } else { Pedals() }
  strikes = chosen_strikes(tracks, chosen, tempo_map, pedals)
  if strikes.is_empty() and chosen.names_a_part() { fail NoSuchPart.no_notes }

  played = Performance(strikes.map(strike => strike.held()))
  extents = tracks.map(track => track.extent)
  Song { file, extents, tempo_map, chosen, strikes, played, pedals }
}

fn chosen_pedals(tracks: [Track], chosen: Choice, tempo_map: TempoMap) -> Pedals {
  var pedals = Pedals()
  for track in tracks {
    for channel, _ in track.pedallings {
      if chosen.includes(track.number, channel) {
        pedals[(track.number, channel)] = ChannelPedal(track, channel, tempo_map)
      }
    }
  }

  pedals
}

fn chosen_strikes(
  tracks: [Track],
  chosen: Choice,
  tempo_map: TempoMap,
  pedals: Pedals,
) -> List<Strike> {
  claim if succeeds {
    every strike in result {
      chosen.includes(strike.track, strike.channel)
        and if pedals.is_empty() { strike.hold is :free }
    }
  }

  var strikes = List<Strike>()
  for track in tracks {
    for written in track.notes {
      if chosen.includes(track.number, written.channel) {
        strikes.push(strike_of(written, track, tempo_map, pedals))
      }
    }
  }

  strikes
}

fn strike_of(written: TickNote, track: Track, tempo_map: TempoMap, pedals: Pedals) -> Strike {
  TickNote { channel, key, velocity, covers_unreleased, .. } = written
  start = tempo_map.millis(written.start) else fail Unreadable.too_late
  released = tempo_map.millis(written.end else track.end) else fail Unreadable.too_late

  // However brief a note is, its pitch is kept.
  end = Millis.of(max(released, start + 1)) else fail Unreadable.too_late
  note = Note { key, start, end }
  hold = pedals.get((track.number, channel))?.hold(note, released, written.off_offset) else :free
  Strike { track: track.number, channel, velocity, note, covers_unreleased, hold }
}
