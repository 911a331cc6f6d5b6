// No output replaces an input, or is left half written.
import server/scenarios {
  check_all_or_nothing, read_file, read_file_bytes, run_command, write_file,
}
import ../main { refusal, song, with_tool }

test "an input is never overwritten" with scenarios {
  command = each("render", "stagger")
  with_tool(() => {
    expect run_command("{command} short.txt tones -o tones/../short.txt")
      == refusal("tones/../short.txt: the output can't be the performance")
    expect run_command("{command} short.txt tones -o tones/C4.wav")
      == refusal("tones/C4.wav: the output can't be in the folder of tones")
    expect read_file("short.txt") == "0.01 0.02 C4\n"
    expect read_file_bytes("tones/C4.wav") == read_file_bytes("tones/E4.wav")
  })
}

test "whatever fails, the sound is written whole or not at all" with scenarios {
  with_tool(() => check_all_or_nothing("render short.txt tones -o out.wav"))
}

test "a song is never overwritten, and is saved whole or not at all" with scenarios {
  with_tool(() => {
    write_file("song.mid", song())
    expect run_command("stagger song.mid tones -o song.mid")
      == refusal("song.mid: the output can't be the performance")
    check_all_or_nothing("stagger song.mid tones -o new.mid")
  })
}
