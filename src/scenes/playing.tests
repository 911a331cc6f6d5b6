// What `cuts` lists and `render` writes, and the options that change the keyboard.
import server/scenarios { CommandResult, read_file_bytes, run_command, write_file }
import ../main { with_tool, write_high_tone }
import ../sketches { wav_file }
import ../wav

test "cuts lists the notes that run out" with scenarios {
  with_tool(() => {
    expect run_command("cuts short.txt tones") == CommandResult { stdout: "No notes cut short.\n" }
    stdout = """
      3 notes cut short:
      key  pressed  runs out  released   lost
      C4     0.000     1.004     1.500  0.496
      E4     0.000     1.004     1.500  0.496
      G4     0.000     1.004     1.500  0.496

      """
    expect run_command("cuts chord.txt tones") == CommandResult { stdout }
  })
}

test "options change the keyboard" with scenarios {
  with_tool(() => {
    write_file("again.txt", "0 1 C4\n1.1 1 C4\n")
    expect run_command("cuts chord.txt tones --strip 0.25 --drag 0").stdout.contains(" 0.250 ")
    expect run_command("cuts chord.txt tones --drag 50").stdout == "No notes cut short.\n"
    expect run_command("cuts again.txt tones").stdout == "No notes cut short.\n"
    expect run_command("cuts again.txt tones --spring 3").stdout.contains(" 1.400 ")
    for option in ["--strip 0", "--spring 0", "--drag 101"] {
      expect run_command("cuts chord.txt tones {option}").exit_code == 2
    }
  })
}

test "a strip is as long as the nearest tone is at its key's pitch" with scenarios {
  with_tool(() => {
    write_file("brief/C4.wav", wav_file(1024, [0x4141; 128]))
    write_file("brief/E4.wav", wav_file(1024, [0x4141; 256]))
    write_file("brief/notes.txt", "not a tone\n")
    write_file("scale.txt", "0 1 C4\n2 1 D4\n4 1 E5\n6 0.25 E4\n")
    stdout = """
      3 notes cut short:
      key  pressed  runs out  released   lost
      C4     0.000     0.125     1.000  0.875
      D4     2.000     2.280     3.000  0.720
      E5     4.000     4.125     5.000  0.875

      """
    expect run_command("cuts scale.txt brief") == CommandResult { stdout }
  })
}

test "a slow spring brings a cut forward, and heavy drag puts one off" with scenarios {
  with_tool(() => {
    write_high_tone()
    write_file("slow.txt", "# a slow spring\r\n3.5 8 A#2\r\n0 3 Bb2 # first\r\n20 13 c3 g3\r\n")
    stdout = """
      3 notes cut short:
      key  pressed  runs out  released   lost
      A#2    3.500     9.500    11.500  2.000
      C3    20.000    31.999    33.000  1.001
      G3    20.000    31.999    33.000  1.001

      """
    expect run_command("cuts slow.txt high --spring 2 --drag 50") == CommandResult { stdout }
  })
}

test "render writes the sound, and says if it clips" with scenarios {
  with_tool(() => {
    expect run_command("render short.txt tones -o out.wav")
      == CommandResult { stderr: "No notes cut short.\n" }
    sound = wav.decode(read_file_bytes("out.wav") else panic("it wasn't written"))
    expect sound.rate == 48_000 and sound.samples.size == 30 * 48
    expect sound.samples[5 * 48] == 0 and sound.samples[20 * 48] == 5000

    write_file("loud.txt", "0 0.02 C4 E4")
    expect run_command("render loud.txt tones -o out.wav --volume 82").stderr
      == "No notes cut short.\nThe sound is clipped. It wouldn't be with --volume 81.\n"
    expect run_command("render loud.txt tones -o out.wav --volume 81").stderr
      == "No notes cut short.\n"
  })
}

test "render says what volume would fit a chord whose tone is slowed down" with scenarios {
  with_tool(() => {
    write_high_tone()
    write_file("loud.txt", "0 0.5 C3 E3 G3\n")
    stderr = "No notes cut short.\nThe sound is clipped. It wouldn't be with --volume 65.\n"
    expect run_command("render loud.txt high --volume 100 -o out.wav") == CommandResult { stderr }
  })
}
