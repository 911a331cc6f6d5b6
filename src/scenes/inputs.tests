// Reading a performance and its tones.
import server/scenarios { run_command, write_file }
import ../main { refusal, with_tool }
import ../sketches { midi_file, timed_track, wav_file }

test "a performance that can't be read is named" with scenarios {
  with_tool(() => {
    write_file("bad.txt", "0 1 C4\n1 0 C4\n")
    expect run_command("cuts bad.txt tones")
      == refusal("bad.txt: line 2: a note's length can't be 0")
    expect run_command("cuts x tones") == refusal("\"x\": no such file or folder")
  })
}

test "a tone that can't be used is named" with scenarios {
  with_tool(() => {
    for name in ["a/._C4.wav", "b/C9.wav", "b/flute.wav", "c/C#4.wav", "c/Db4.WAV"] {
      write_file(name, wav_file(1000, [0]))
    }

    write_file("d/C4.wav", "hello")
    expect run_command("cuts chord.txt a") == refusal("a: it has no tones, such as C4.wav")
    for command in ["cuts", "render -o out.wav"] {
      expect run_command("{command} chord.txt b")
        == refusal("b/flute.wav: a tone has to be named for its key, as in C4.wav or F#3.wav")
    }

    expect run_command("cuts chord.txt c") == refusal("c/Db4.WAV: there's already a tone for C#4")
    expect run_command("cuts chord.txt d") == refusal("d/C4.wav: it isn't a WAV file")
  })
}

test "a MIDI file plays like the same score" with scenarios {
  with_tool(() => {
    // The keys are never released, so they come up when the track ends, after 300 ticks of 5 ms.
    chord = timed_track([(0, "903c40"), (0, "4040"), (0, "4340"), (300, "ff2f00")])
    write_file("chord.mid", midi_file([chord]))
    write_file("bad.mid", "MThd")
    expect run_command("cuts chord.mid tones") == run_command("cuts chord.txt tones")
    expect run_command("cuts bad.mid tones") == refusal("bad.mid: the MIDI file is incomplete")
  })
}
