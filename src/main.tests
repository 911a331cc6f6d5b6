// These tests run the real main on a simulated machine.
import server/scenarios { CommandResult, run_command, write_file }
import ./sketches { wav_file }

// Each key of a C major triad has a steady tone that lasts one second.
fn with_tool(scene: fn()) {
  scenarios.run(main, autostart: false, () => {
    write_file("chord.txt", "0 1.5 C4 E4 G4\n")
    write_file("short.txt", "0.01 0.02 C4\n")
    write_file("tones/README", "")
    for key in ["C4", "E4", "G4"] {
      write_file("tones/{key}.wav", wav_file(1000, [20_000; 1000]))
    }

    scene()
  })
}

fn refusal(message: Str) -> CommandResult {
  CommandResult { exit_code: 1, stderr: "tapestrip: {message}\n" }
}

test "cuts lists the notes that run out" with scenarios {
  with_tool(() => {
    expect run_command("cuts short.txt tones") == CommandResult { stdout: "No notes cut short.\n" }
    stdout = """
      3 notes cut short:
      key  pressed  runs out  released   lost
      C4     0.000     1.004     1.500  0.496
      E4     0.000     1.004     1.500  0.496
      G4     0.000     1.004     1.500  0.496

      """
    expect run_command("cuts chord.txt tones") == CommandResult { stdout }
  })
}

test "options change the keyboard" with scenarios {
  with_tool(() => {
    write_file("again.txt", "0 1 C4\n1.1 1 C4\n")
    expect run_command("cuts chord.txt tones --strip 0.25 --drag 0").stdout.contains(" 0.250 ")
    expect run_command("cuts chord.txt tones --drag 50").stdout == "No notes cut short.\n"
    expect run_command("cuts again.txt tones").stdout == "No notes cut short.\n"
    expect run_command("cuts again.txt tones --spring 3").stdout.contains(" 1.400 ")
    for option in ["--strip 0", "--spring 0", "--drag 101"] {
      expect run_command("cuts chord.txt tones {option}").exit_code == 2
    }
  })
}

test "a performance that can't be read is named" with scenarios {
  with_tool(() => {
    write_file("bad.txt", "0 1 C4\n1 0 C4\n")
    expect run_command("cuts bad.txt tones")
      == refusal("bad.txt: line 2: a note's length can't be 0")
    expect run_command("cuts x tones") == refusal("\"x\": no such file or folder")
  })
}

test "a tone that can't be used is named" with scenarios {
  with_tool(() => {
    for name in ["a/._C4.wav", "b/flute.wav", "c/C#4.wav", "c/Db4.WAV"] {
      write_file(name, wav_file(1000, [0]))
    }

    write_file("d/C4.wav", "hello")
    expect run_command("cuts chord.txt a") == refusal("a: it has no tones, such as C4.wav")
    expect run_command("cuts chord.txt b")
      == refusal("b/flute.wav: a tone has to be named for its key, as in C4.wav or F#3.wav")
    expect run_command("cuts chord.txt c") == refusal("c/Db4.WAV: there's already a tone for C#4")
    expect run_command("cuts chord.txt d") == refusal("d/C4.wav: it isn't a WAV file")
  })
}
