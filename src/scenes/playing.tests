// What `cuts` lists and `render` writes, and the options that change the keyboard.
import server/scenarios { CommandResult, read_file_bytes, run_command, write_file }
import ../main { with_tool }
import ../wav

test "cuts lists the notes that run out" with scenarios {
  with_tool(() => {
    expect run_command("cuts short.txt tones") == CommandResult { stdout: "No notes cut short.\n" }
    stdout = """
      3 notes cut short:
      key  pressed  runs out  released   lost
      C4     0.000     1.004     1.500  0.496
      E4     0.000     1.004     1.500  0.496
      G4     0.000     1.004     1.500  0.496

      """
    expect run_command("cuts chord.txt tones") == CommandResult { stdout }
  })
}

test "options change the keyboard" with scenarios {
  with_tool(() => {
    write_file("again.txt", "0 1 C4\n1.1 1 C4\n")
    expect run_command("cuts chord.txt tones --strip 0.25 --drag 0").stdout.contains(" 0.250 ")
    expect run_command("cuts chord.txt tones --drag 50").stdout == "No notes cut short.\n"
    expect run_command("cuts again.txt tones").stdout == "No notes cut short.\n"
    expect run_command("cuts again.txt tones --spring 3").stdout.contains(" 1.400 ")
    for option in ["--strip 0", "--spring 0", "--drag 101"] {
      expect run_command("cuts chord.txt tones {option}").exit_code == 2
    }
  })
}

test "render writes the sound, and says if it clips" with scenarios {
  with_tool(() => {
    expect run_command("render short.txt tones -o out.wav")
      == CommandResult { stderr: "No notes cut short.\n" }
    sound = wav.decode(read_file_bytes("out.wav") else panic("it wasn't written"))
    expect sound.rate == 48_000 and sound.samples.size == 30 * 48
    expect sound.samples[5 * 48] == 0 and sound.samples[20 * 48] == 5000

    write_file("loud.txt", "0 0.02 C4 E4")
    expect run_command("render loud.txt tones -o out.wav --volume 82").stderr
      == "No notes cut short.\nThe sound is clipped. It wouldn't be with --volume 81.\n"
    expect run_command("render loud.txt tones -o out.wav --volume 81").stderr
      == "No notes cut short.\n"
  })
}
