// Choosing a part of a MIDI file, with --track and --channel.
import server/scenarios { read_file_bytes, run_command, write_file }
import ../main { refusal, song, with_tool }

test "a chosen part plays like a score of just its notes" with scenarios {
  (options, keys_played) = each(
    ("--track 1,2,3,4", "C4 E4 G4"),
    ("--track 2", "C4 E4"),
    ("--track 3,1,3", "G4"),
    ("--channel 2", "E4 G4"),
    ("--channel 16,1", "C4"),
    ("--track 2 --channel 2", "E4"),
  )

  with_tool(() => {
    write_file("song.mid", song())
    write_file("part.txt", "0 1.5 {keys_played}")
    expect run_command("cuts song.mid tones {options}") == run_command("cuts part.txt tones")
    for command in ["render", "stagger"] {
      expect run_command("{command} song.mid tones --drag 0 -o got {options}")
        == run_command("{command} part.txt tones --drag 0 -o wanted")
      expect read_file_bytes("got") == read_file_bytes("wanted")
    }
  })
}

test "a list that could name no part is a wrong command line" with scenarios {
  with_tool(() => {
    for list in ["", "0", "1,0", "-1", "+1", "x", "1,", ",1", "1,,2", "1-2", "1.0"] {
      expect run_command("cuts chord.txt tones --track={list}").exit_code == 2
      expect run_command("cuts chord.txt tones --channel={list}").exit_code == 2
    }

    for list in ["10", "1,10", "17"] {
      expect run_command("cuts chord.txt tones --channel {list}").exit_code == 2
    }
  })
}

test "a part that isn't there is refused, and nothing is written" with scenarios {
  command = each("cuts", "render -o out", "stagger -o out")
  with_tool(() => {
    write_file("song.mid", song())
    expect run_command("{command} song.mid tones --track 5,2")
      == refusal("song.mid: it has no track 5")
    for options in ["--track 1", "--track 4", "--channel 3", "--track 3 --channel 1"] {
      expect run_command("{command} song.mid tones {options}")
        == refusal("song.mid: the chosen part has no notes")
    }

    for options in ["--track 1", "--channel 1"] {
      expect run_command("{command} chord.txt tones {options}")
        == refusal("chord.txt: choosing a track or a channel needs a MIDI file")
    }

    expect read_file_bytes("out") is none
  })
}
