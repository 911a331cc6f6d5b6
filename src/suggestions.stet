// What `stagger` suggests for a piece, and the file and the report that are made from it.

import ./inputs { Piece }
import ./midi_writer
import ./motion
import ./performance { Performance }
import ./planner { Pace }
import ./playback
import ./report
import ./revision { Lift }
import ./score
import ./transport { Machine }

// `revised` is the performance that following the lifts would give.
pub type Suggestions {
  pub readonly piece: read Piece,
  pub readonly machine: Machine,
  pub readonly saves_midi: Bool,
  pub readonly lifts: List<Lift>,
  pub readonly revised: Performance,
}
  // So the rules on suggestions hold of the notes that are saved, and of those that are replayed.
  claim revision.keeps_rules(@piece.played().notes, @revised.notes, @lifts)

// The format is settled first, because a song that's saved as MIDI is planned around its pedals.
pub fn Suggestions.new(
  piece: Piece,
  machine: Machine,
  pace: Pace,
  saves_midi: Bool,
) -> Suggestions {
  claim identical(result.piece, piece) and result.machine == machine
  claim any Piece.grid(_, _) returned grid {
    every lift in result.lifts { grid.has(lift.release) and grid.has(lift.press) }
  }

  planned = planner.stagger(piece.played(), machine, pace, piece.grid(saves_midi))
  Suggestions { piece, machine, saves_midi, lifts: planned.lifts, revised: planned.performance() }
}

pub fn Suggestions.file(self) -> List<u8> {
  // It's a score of the revised notes, or MIDI that reads back as them.
  claim if succeeds {
    (any score.write(saved) returned text {
      saved.notes == @revised.notes and result == text.bytes
    }) or midi_writer.reads_back(result, @piece.chosen(), @revised)
  }

  if @saves_midi { @as_midi() } else { score.write(@revised).into_bytes() }
}

fn Suggestions.as_midi(self) -> List<u8> {
  claim if succeeds { midi_writer.reads_back(result, @piece.chosen(), @revised) }

  file = match @piece {
    :text(_, _) => midi_writer.write(@revised)
    :song(song) => midi_writer.revise(song, @lifts)
  }

  if not midi_writer.reads_back(file, @piece.chosen(), @revised) {
    panic("the MIDI file wouldn't play as suggested")
  }

  file
}

// Lists the lifts, and the notes that would still be cut.
pub fn Suggestions.summary(self) -> Text {
  claim before report.list_lifts(lifts) { lifts == @lifts }
  claim before report.list_cuts(cuts) { motion.lists_cuts(cuts, @revised.notes, @machine) }

  still_cut = playback.find_cuts(@revised, @machine)
  "{report.list_lifts(@lifts)}\n{report.list_cuts(still_cut)}"
}
