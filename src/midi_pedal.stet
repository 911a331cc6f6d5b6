// The sustain pedal of one track and channel of a MIDI file, and what it does to their notes.
//
// This keyboard goes by the millisecond, so a pedal catches only a later millisecond's release. A
// sequencer goes by the order of events, so it also catches one that follows in the same
// millisecond. That doesn't change what's played here, but saved suggestions have to allow for it.

must not panic

import ./midi_reader { Channel, Place, Track, Unreadable }
import ./pedal { Pedal, Pedalling }
import ./performance { Millis, Note, max_millis }
import ./tempo { TempoMap }

// `falls` has where the pedal last goes down within each millisecond.
pub type ChannelPedal { pedal: Pedal, falls: Map<Millis, Place> }

// What a pedal does when a note is released.
pub type Hold =
  | free
  | until(Millis)
  | in_sequencer(Pedalling)  // Only a player that takes events in order keeps the key down.

pub fn ChannelPedal.new(track: Track, channel: Channel, tempo_map: TempoMap) -> ChannelPedal
    fails Unreadable {
  var pedallings = List<Pedalling>(), falls = Map<Millis, Place>()
  for written in track.pedallings.get(channel) else [] {
    down = tempo_map.millis(written.down.tick) else break
    falls[down] = written.down
    if tempo_map.millis(written.up else track.end) is some(up) {
      pedallings.push(Pedalling { down, up })
      continue
    }

    // It stays down for too long, which matters only if it catches a note.
    for note in track.notes {
      if note.channel == channel
          and tempo_map.millis(note.end else track.end) is some(at)
          and at > down {
        fail :too_late
      }
    }
  }

  ChannelPedal { pedal: Pedal(pedallings), falls }
}

// `released` is the note's end, unless it was given a millisecond for having no length.
// `off_offset` is where its note-off is, if it has one.
pub fn ChannelPedal.hold(self, note: Note, released: Millis, off_offset: Size?) -> Hold {
  claim if result is :until(up) { note.end < up }

  up = @pedal.lets_go(released)
  if note.end < up { return :until(up) }

  follows_fall = @fall_at(released) is some(fall) and off_offset is some(off) and fall.offset < off
  if follows_fall and note.end < max_millis {
    :in_sequencer(@as_if_earlier(note.end))
  } else {
    :free
  }
}

// The pedal goes down at `end`, just ahead of a note-off. To a sequencer, that's as if it had gone
// down a millisecond before, and it holds the key until the pedal lets later releases go.
fn ChannelPedal.as_if_earlier(self, end: Millis) -> Pedalling {
  proved require 0 < end < max_millis

  Pedalling { down: end - 1, up: @pedal.lets_go(end + 1) }
}

// Where the pedal goes down in this millisecond, if it does. A sequencer catches a release that's
// written after that.
pub fn ChannelPedal.fall_at(self, time: Millis) -> Place? { @falls.get(time) }

pub fn ChannelPedal.during(self, note: Note) -> List<Pedalling> { @pedal.during(note) }
