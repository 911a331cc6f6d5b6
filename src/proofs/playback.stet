// Why jumping from one event to the next gives the motion that's in motion.stet.

part of playback

// The first `pressed` notes have begun, and none of the others is late.
spec fn is_up_to(notes: [Note], pressed: Int, now: Int) -> Bool {
  0 <= pressed <= notes.size and every index, note in notes {
    if index < pressed { note.start <= now } else { note.start >= now }
  }
}

// A voice that has been used has one of its key's notes, and none that has begun ends later.
spec fn hold_latest_notes(voices: [Voice], notes: [Note], pressed: Int) -> Bool {
  voices.size == key_count
    and 0 <= pressed <= notes.size
    and (every voice in voices {
      voice.released_at == 0 or any index in 0..pressed { voice.is_playing(notes[index]) }
    })
    and (every index in 0..pressed {
      voices[notes[index].key].is_playing(notes[index])
        or notes[index].end <= voices[notes[index].key].pressed_at
    })
}

// Where a strip has reached at `now`. While its key is up, `voice` has it as it was when released.
spec fn reached(voice: Voice, spring: Int, now: Int) -> Int {
  max(voice.strip.position - spring * tape_per_milli * max(now - voice.released_at, 0), 0)
}

spec fn are_in_place(voices: [Voice], notes: [Note], machine: Machine, now: Int) -> Bool {
  every key, voice in voices {
    voice.pressed_at <= now
      and voice.strip.length == motion.length(machine, key)
      and reached(voice, machine.spring, now) == motion.position(notes, machine, key, now)
  }
}

spec fn are_down_until_released(voices: [Voice], notes: [Note], start: Int, end: Int) -> Bool {
  every key, voice in voices {
    every time in start..end { is_down(notes, key, time) == (time < voice.released_at) }
  }
}

proof fn down_until_released(voices: [Voice], notes: [Note], pressed: Int, start: Int, end: Int) {
  require hold_latest_notes(voices, notes, pressed), is_up_to(notes, pressed, start), 0 <= start
  require every key, voice in voices { voice.key == key and voice.pressed_at <= start }
  require every index in pressed..notes.size { end <= notes[index].start }
  claim are_down_until_released(voices, notes, start, end)
}

spec fn count_sounding(voices: [Voice], now: Millis) -> Int {
  range_list(0, key_count).count(key => voices.get(key) is some(voice) and voice.is_sounding(now))
}

proof fn span_has_one_voice_for_each_key(span: Span, voices: [Voice]) {
  require voices.size == key_count, every key, voice in voices { voice.key == key }
  require span.voices.all_distinct(voice => voice.key)
  require every voice: Voice {
    span.voices.has(voice) == (voice == voices[voice.key] and voice.is_sounding(span.start))
  }

  claim span.voices.size == count_sounding(voices, span.start)

  sounding = range_list(0, key_count)
    .filter(key => voices.get(key) is some(voice) and voice.is_sounding(span.start))
  heard = span.voices.map(voice => Int(voice.key))

  // Neither list has a repeat, and each has all of the other's keys.
  prove every key in heard { range_list(0, key_count)[key] == key and sounding.has(key) }
  pigeonhole(heard, key => key, sounding)
  pigeonhole(sounding, key => key, heard)
}

// Where the transport has a voice at a time during the span.
spec fn predicted(voice: Voice, spring: Int, span: Span, time: Int) -> Int {
  if voice.is_sounding(span.start) {
    voice.strip.position + span.speed * (time - span.start)
  } else {
    reached(voice, spring, time)
  }
}

spec fn is_as_predicted(
  voices: [Voice],
  notes: [Note],
  machine: Machine,
  span: Span,
  time: Int,
) -> Bool {
  (every key, voice in voices {
    motion.position(notes, machine, key, time) == predicted(voice, machine.spring, span, time)
  })
    and (time == span.end
      or (motion.speed(notes, machine, time) == span.speed and every key, voice in voices {
        motion.is_pulled(notes, machine, key, time) == voice.is_sounding(span.start)
      }))
}

// By induction on the time. The same strips are pulled throughout, so the speed doesn't change.
proof fn moves_steadily(voices: [Voice], notes: [Note], machine: Machine, span: Span, time: Int) {
  require voices.size == key_count, span.start <= time <= span.end
  require are_in_place(voices, notes, machine, span.start)
  require are_down_until_released(voices, notes, span.start, span.end)
  require span.speed == motion.speed_with(machine.drag, count_sounding(voices, span.start))
  require every voice in voices {
    if voice.is_sounding(span.start) {
      span.end <= voice.released_at
        and voice.strip.position + span.speed * (span.end - span.start - 1) + tape_per_milli
          <= voice.strip.length
    }
  }

  claim is_as_predicted(voices, notes, machine, span, time)
  decreases time - span.start

  if time > span.start { moves_steadily(voices, notes, machine, span, time - 1) }
  prove every key, voice in voices {
    motion.position(notes, machine, key, time) == predicted(voice, machine.spring, span, time)
  }

  if time < span.end {
    prove every key, voice in voices {
      motion.is_pulled(notes, machine, key, time) == voice.is_sounding(span.start)
    }
  }
}

// Each cut is of a different note that has begun, and has happened.
spec fn are_true_cuts(
  cuts: [Cut],
  notes: [Note],
  machine: Machine,
  pressed: Int,
  now: Int,
) -> Bool {
  0 <= pressed <= notes.size and cuts.all_distinct(cut => cut.note) and every cut in cuts {
    (any index in 0..pressed { notes[index] == cut.note })
      and motion.runs_out(notes, machine, cut.note, cut.at)
      and cut.at <= now
      and (cut.note.end <= now or not motion.has_tape(notes, machine, cut.note.key, now))
  }
}

spec fn has_lasted(notes: [Note], machine: Machine, note: Note, now: Int) -> Bool {
  every time in note.start..note.end {
    time > now or motion.has_tape(notes, machine, note.key, time)
  }
}

spec fn have_every_cut(
  cuts: [Cut],
  notes: [Note],
  machine: Machine,
  pressed: Int,
  now: Int,
) -> Bool {
  0 <= pressed <= notes.size and every index in 0..pressed {
    (any cut in cuts { cut.note == notes[index] }) or has_lasted(notes, machine, notes[index], now)
  }
}

// From what `Transport.advance` claims, the cuts are still right at the end of its span.
proof fn cuts_after_span(
  before: [Voice],
  after: [Voice],
  notes: [Note],
  machine: Machine,
  pressed: Int,
  span: Span,
  listed: [Cut],
  cuts: [Cut],
) {
  require hold_latest_notes(before, notes, pressed), after.size == key_count
  require every key, voice in before { voice.key == key }
  require are_in_place(before, notes, machine, span.start)
  require are_true_cuts(listed, notes, machine, pressed, span.start)
  require have_every_cut(listed, notes, machine, pressed, span.start)
  require every time in span.start..=span.end {
    is_as_predicted(before, notes, machine, span, time)
  }

  require are_in_place(after, notes, machine, span.end)
  require every key, voice in after { voice == Voice { ..before[key], strip: voice.strip } }
  require listed.is_prefix_of(cuts), cuts[listed.size..].all_distinct(cut => cut.note.key)
  require every cut in cuts[listed.size..] {
    before[cut.note.key].is_sounding(span.start)
      and after[cut.note.key].is_spent(span.end)
      and after[cut.note.key].is_playing(cut.note)
      and cut.at == span.end
  }

  require every key, voice in after {
    if before[key].is_sounding(span.start) and voice.is_spent(span.end) {
      any cut in cuts[listed.size..] { cut.note.key == key }
    }
  }

  claim are_true_cuts(cuts, notes, machine, pressed, span.end)
  claim have_every_cut(cuts, notes, machine, pressed, span.end)

  added = cuts[listed.size..]
  prove every key, voice in before {
    every time in span.start..span.end {
      if voice.is_sounding(span.start) { motion.has_tape(notes, machine, key, time) }
    }
  } by {
    // A strip that sounded at the start is pulled throughout, so it has tape.
    prove is_as_predicted(before, notes, machine, span, time)
  }

  prove every index in 0..pressed {
    if has_lasted(notes, machine, notes[index], span.start) {
      (any cut in added { cut.note == notes[index] })
        or has_lasted(notes, machine, notes[index], span.end)
    }
  } by {
    note = notes[index]
    if note.end > span.start { prove motion.has_tape(notes, machine, note.key, span.start) }
  }
}
