import ./model { Reading }
import ./sketches { Build, Hold, Stroke, machine_of, note, performance_of, uniform }

fn cut_times(notes: List<Note>, machine: Machine) -> List<Int> {
  find_cuts(Performance(notes), machine).map(cut => cut.at)
}

test "a note is cut only if it outlasts its strip" {
  expect cut_times([note(60, 500, 8500)], uniform(8000)) == []
  expect cut_times([note(60, 500, 8501)], uniform(8000)) == [8500]
}

test "a key that's pressed while it rewinds gets only the tape that has come back" {
  expect cut_times([note(60, 0, 8000), note(60, 8100, 20_000)], uniform(8000)) == [9700]
  expect cut_times([note(60, 0, 8000), note(60, 8000, 20_000)], uniform(8000)) == [8000]
  expect cut_times([note(60, 0, 8000), note(60, 9000, 20_000)], uniform(8000)) == [17_000]
}

test "a second strip slows the shaft, until the first runs out" {
  notes: List<Note> = [note(60, 0, 9000), note(64, 500, 9000)]
  expect cut_times(notes, uniform(1000, drag: 10_000)) == [1499, 1999]
}

test "jumping between events matches moving every strip every millisecond" (
  strokes: List<Stroke>,
  build: Build,
  longest: Hold,
) {
  played = performance_of(strokes)
  machine = machine_of(build)
  var readings = List<Reading>(), reached = 0
  var playing = Playback(played, machine)
  while not playing.is_over() {
    span = playing.next_span(longest)
    expect span.start == reached and span.end - span.start <= longest
    reached = span.end
    for time in span.start..span.end {
      for voice in span.voices.sorted_by(each_voice => each_voice.key) {
        position = voice.strip.position + (time - span.start) * span.speed
        readings.push(Reading { time, key: voice.key, position, speed: span.speed })
      }
    }
  }

  expected = model.run(played.notes, machine)
  expect readings == expected.readings and reached == played.end()
  expect playing.cuts() == expected.cuts and find_cuts(played, machine) == expected.cuts
}
