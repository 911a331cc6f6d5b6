// Builds the grid that a song's suggestions have to keep to.

must not panic

import ./grid { Grid }
import ./keys { Pitch, key_count }
import ./midi { Song }
import ./pedal { Pedal, Pedalling }
import ./performance { Millis, Performance }

// `keeps_pedals` is for suggestions that go into the file itself, where its pedals act on them too.
pub fn of(song: Song, keeps_pedals: Bool) -> Grid {
  Grid {
    tempo_map: song.tempo_map,
    barriers: barriers(song, keeps_pedals),
    pedals: if keeps_pedals and not song.pedals.is_empty() { pedals_by_key(song) } else { [] },
  }
}

// The note-offs that would do something else if a lift had already released their notes. One that
// covers an unreleased strike would go to that strike, which would then be held until there. One
// that a pedal catches would leave the pedal nothing to hold.
fn barriers(song: Song, keeps_pedals: Bool) -> List<(Pitch, Millis)> {
  song.strikes
    .filter(strike => strike.covers_unreleased or (keeps_pedals and strike.hold is :until(_)))
    .map(strike => (strike.note.key, strike.note.end))
    .sorted()
}

// A pedal can catch a key only while a note of its own track and channel holds that key.
fn pedals_by_key(song: Song) -> List<Pedal> {
  var caught = List.filled(key_count, List<Pedalling>())
  for place, strikes in song.strikes.group_by(strike => (strike.track, strike.channel)) {
    sustain = song.pedals.get(place) else continue
    for note in Performance(strikes.map(strike => strike.held())).notes {
      caught[note.key].append(sustain.during(note))
    }

    // While a sequencer holds one note of a key, releasing the others wouldn't free it.
    for strike in strikes {
      if strike.hold is :in_sequencer(pedalling) { caught[strike.note.key].push(pedalling) }
    }
  }

  caught.map(pedallings => Pedal(pedallings))
}
