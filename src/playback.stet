// Plays a whole performance on a transport.

part proofs/playback

import ./keys { key_count }
import ./mechanism { tape_per_milli }
import ./motion
import ./performance { Millis, Note, Performance, is_down }
import ./transport { Cut, Machine, Span, Transport, Voice }

// A performance that's being played, of whose notes the first `pressed` have begun.
pub type Playback {
  played: read Performance,
  machine: ProofOnly<Machine>,
  end: Millis,
  transport: Transport,
  pressed: Size = 0,
}
  claim @end == @played.end()
  claim @transport.drag == @machine.drag and @transport.spring == @machine.spring
  claim is_up_to(@played.notes, @pressed, @transport.now)
  claim hold_latest_notes(@transport.voices, @played.notes, @pressed)
  claim are_in_place(@transport.voices, @played.notes, @machine, @transport.now)
  claim are_true_cuts(@transport.cuts, @played.notes, @machine, @pressed, @transport.now)
  claim have_every_cut(@transport.cuts, @played.notes, @machine, @pressed, @transport.now)

// Whether the span has just the strips that are being pulled, where they are and at their speed.
pub spec fn is_faithful(span: Span, notes: [Note], machine: Machine) -> Bool {
  span.voices.all_distinct(voice => voice.key)
    and (every voice in span.voices { voice.strip.length == motion.length(machine, voice.key) })
    and (every time in span.start..span.end {
      span.speed == motion.speed(notes, machine, time)
        and (every key in 0..key_count {
          motion.is_pulled(notes, machine, key, time)
            == any voice in span.voices { voice.key == key }
        })
        and (every voice in span.voices {
          voice.strip.position + span.speed * (time - span.start)
            == motion.position(notes, machine, voice.key, time)
        })
    })
}

pub fn Playback.new(played: Performance, machine: Machine) -> Playback {
  Playback {
    played,
    machine: proof_only(machine),
    end: played.end(),
    transport: Transport(machine),
  }
}

fn Playback.press_next(edit self) {
  proved require @pressed < @played.notes.size and @played.notes[@pressed].start == @transport.now
  claim @transport.now == old @transport.now and @pressed == old @pressed + 1
  claim never panics

  note = @played.notes[@pressed]
  @transport.press(note.key, note.end)
  @pressed += 1
}

fn Playback.advance(edit self, limit: Millis) -> Span {
  proved require @transport.now < limit
  proved require @pressed == @played.notes.size or limit <= @played.notes[@pressed].start
  claim result.start == old @transport.now and result.end == @transport.now <= limit
  claim is_faithful(result, @played.notes, @machine)

  spec before = @transport.voices
  spec listed = @transport.cuts
  span = @transport.advance(limit)
  proof down_until_released(before, @played.notes, @pressed, span.start, span.end)
  proof span_has_one_voice_for_each_key(span, before)
  prove every time in span.start..=span.end {
    is_as_predicted(before, @played.notes, @machine, span, time)
  } by {
    moves_steadily(before, @played.notes, @machine, span, time)
  }

  // The span's voices are the sounding ones, so what's predicted of those is true of the span.
  prove every key, voice in before {
    voice.is_sounding(span.start) == any heard in span.voices { heard.key == key }
  } by {
    prove span.voices.has(voice) == voice.is_sounding(span.start)
  }

  prove is_as_predicted(before, @played.notes, @machine, span, span.end)
  proof cuts_after_span(
    before, @transport.voices, @played.notes, @machine, @pressed, span, listed, @transport.cuts,
  )
  span
}

// Returns the next stretch of the performance, which may be a silence, and is at most `longest`.
pub fn Playback.next_span(edit self, longest: Millis) -> Span {
  proved require not @is_over() and longest > 0
  claim result.start == old @transport.now and result.end == @transport.now
  claim result.end - result.start <= longest
  claim is_faithful(result, @played.notes, @machine)

  while @played.notes.get(@pressed) is some(note) and note.start == @transport.now { @press_next() }

  next_press = @played.notes.get(@pressed)?.start else @end
  @advance(min(next_press, @transport.now + longest))
}

pub fn Playback.is_over(self) -> Bool { @transport.now >= @end }

// The notes that were cut short, in order of when they ran out and then of key.
pub fn Playback.cuts(self) -> List<Cut> {
  proved require @is_over()
  claim motion.lists_cuts(result, @played.notes, @machine)

  @transport.cuts.sorted_by(cut => (cut.at, cut.note.key))
}

pub fn find_cuts(played: Performance, machine: Machine) -> List<Cut> {
  claim motion.lists_cuts(result, played.notes, machine)
  claim never panics

  var playing = Playback(played, machine)
  while not playing.is_over() { _ = playing.next_span(performance.max_millis) }
  playing.cuts()
}
