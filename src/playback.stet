// Plays a whole performance on a transport.

import ./performance { Millis, Performance }
import ./transport { Cut, Machine, Span, Transport }

// A performance that's being played, of whose notes the first `pressed` have begun.
type Playback { played: read Performance, transport: Transport, pressed: Size = 0 }

// Presses the keys that are due, and moves on to the next change, or at most to `limit`.
fn Playback.next_span(edit self, limit: Millis) -> Span {
  while @played.notes.get(@pressed) is some(note) and note.start == @transport.now {
    @transport.press(note.key, note.end)
    @pressed += 1
  }

  next_press = @played.notes.get(@pressed)?.start else limit
  @transport.advance(min(next_press, limit))
}

// Passes `listen` the whole performance in order, silences too, in spans of at most `longest`.
// Returns the notes that were cut short, in order of when they ran out and then of key.
pub fn play<E>(
  played: Performance,
  machine: Machine,
  longest: Millis,
  listen: fn(take Span) fails E,
) -> List<Cut> {
  require longest > 0

  var playback = Playback { played, transport: Transport(machine) }
  end = played.end()
  while playback.transport.now < end {
    listen(playback.next_span(min(playback.transport.now + longest, end)))
  }

  playback.transport.cuts.sorted_by(cut => (cut.at, cut.note.key))
}

pub fn find_cuts(played: Performance, machine: Machine) -> List<Cut> {
  play(played, machine, performance.max_millis, (take _span) => {})
}
