// The tapestrip command.

import cli
import io
import system
import ./choice { Channels, Choice, Tracks }
import ./inputs { BadInput, Piece }
import ./mechanism { Spring }
import ./midi_writer { TooLarge }
import ./mixer
import ./motion
import ./performance { Performance }
import ./planner
import ./playback
import ./report
import ./revision { Lift }
import ./saving
import ./score
import ./tapes { Tape }
import ./transport { Machine }

// Plays a keyboard that has a strip of tape under every key.
data Options {
  strip: Seconds = 8,       // the most tape that a key has
  spring: Spring = 16,      // how many times faster a strip rewinds than it plays
  drag: DragPercent = 0.2,  // how much each extra strip slows the shaft
  track: Tracks?,           // play only these tracks of a MIDI file, as in 2,3
  channel: Channels?,       // play only these channels of a MIDI file
  pedal: Bool,              // let the sustain pedal hold keys down
  command: Command,
}

type Command =
  | render(performance: cli.File, tones: cli.File, Render)    // make a WAV file of the performance
  | cuts(performance: cli.File, tones: cli.File)              // list the notes whose strips run out
  | stagger(performance: cli.File, tones: cli.File, Stagger)  // suggest releases for long chords

data Render {
  out: cli.File,              // the WAV file to write
  volume: mixer.Volume = 25,  // how loud each strip is
}

data Stagger {
  out: cli.File?,        // also write the performance with the suggestions in it
  pace: Seconds = 0.05,  // the least time between the movements that it suggests
  midi: Bool,            // write MIDI, even if the name doesn't end in .mid or .midi
}

type Seconds = Decimal(3) where 0.001 <= it <= 43_200
type DragPercent = Decimal(2) where 0 <= it <= 100

Options is cli.Cli {
  strip as "--strip SECONDS",
  spring as "--spring TIMES",
  drag as "--drag PERCENT",
  track as "--track NUMBERS",
  channel as "--channel NUMBERS",
  command as "COMMAND"
}

Render is cli.Cli { out as "-o --out", volume as "--volume PERCENT" }
Stagger is cli.Cli { out as "-o --out", pace as "--pace SECONDS" }

// A performance, and the keyboard that it's played on.
type Session { piece: Piece, tapes: List<Tape>, machine: Machine }
  claim @machine.has_strips_of(@tapes)

fn load(options: Options, performance: cli.File, tones: cli.File) -> Session {
  chosen = Choice { tracks: options.track, channels: options.channel, with_pedal: options.pedal }
  piece = inputs.read_performance(performance.path(), chosen)
  dubbed = tapes.dub_all(inputs.read_tones(tones.path()), options.strip.units)
  machine = Machine(dubbed, options.drag.units, options.spring)
  Session { piece, tapes: dubbed, machine }
}

fn list_cuts(session: Session) {
  claim before report.list_cuts(cuts) {
    motion.lists_cuts(cuts, session.piece.played().notes, session.machine)
  }

  io.write_stdout(report.list_cuts(playback.find_cuts(session.piece.played(), session.machine)))
}

fn render(session: Session, settings: Render) {
  var summary = ""
  saving.save(settings.out.path(), add => { summary = write_sound(session, settings.volume, add) })
  io.print_error(summary.trim_end())
}

// Returns what to tell the musician about it.
fn write_sound(session: Session, volume: mixer.Volume, add: fn([u8]) fails io.Error) -> Text {
  claim before report.list_cuts(cuts) {
    motion.lists_cuts(cuts, session.piece.played().notes, session.machine)
  }

  rendered = mixer.render(session.piece.played(), session.machine, session.tapes, volume, add)
  report.list_cuts(rendered.cuts) + report.clipping(volume, rendered.highest_clean_volume)
}

fn stagger(session: Session, settings: Stagger) {
  // The rules on suggestions hold of the score that's saved, and of the one that's replayed.
  claim before score.write(saved) {
    any planner.stagger(_, _, _, _) returned suggested {
      revision.keeps_rules(session.piece.played().notes, saved.notes, suggested.lifts)
    }
  }

  // What's saved is that score, or MIDI that reads back as the performance that's replayed.
  claim before saving.save_bytes(_, contents) {
    (any score.write(_) returned text { contents == text.bytes })
      or any revision.Revision.performance(suggested) returned revised {
        midi_writer.reads_back(contents, session.piece.chosen(), revised)
          and revision.keeps_rules(session.piece.played().notes, revised.notes, suggested.lifts)
      }
  }

  claim never uses saving.save except [saving.save_bytes]

  claim before report.list_lifts(lifts) {
    any Piece.grid(_, _) returned grid {
      every lift in lifts { grid.has(lift.release) and grid.has(lift.press) }
    }
  }

  claim before report.list_lifts(lifts) {
    any playback.find_cuts(replayed, _) returned _ {
      revision.keeps_rules(session.piece.played().notes, replayed.notes, lifts)
    }
  }

  claim before report.list_cuts(cuts) {
    any revision.Revision.performance(_) returned revised {
      motion.lists_cuts(cuts, revised.notes, session.machine)
    }
  }

  saves_midi = settings.out is some(out) and (settings.midi or is_named_as_midi(out.text()))
  suggested = planner.stagger(
    session.piece.played(),
    session.machine,
    settings.pace.units,
    session.piece.grid(saves_midi),
  )
  revised = suggested.performance()
  var is_stdout_taken = false
  if settings.out is some(out) {
    is_stdout_taken = saving.is_stdout(out.path())
    contents = if saves_midi {
      as_midi(session.piece, suggested.lifts, revised) catch TooLarge(_) {
        fail io.error(out.path(), :too_large)
      }
    } else {
      score.write(revised).into_bytes()
    }

    saving.save_bytes(out.path(), contents)
  }

  still_cut = playback.find_cuts(revised, session.machine)
  summary = "{report.list_lifts(suggested.lifts)}\n{report.list_cuts(still_cut)}"
  if is_stdout_taken { io.print_error(summary.trim_end()) } else { io.write_stdout(summary) }
}

fn as_midi(piece: Piece, lifts: [Lift], revised: Performance) -> List<u8> {
  claim if succeeds { midi_writer.reads_back(result, piece.chosen(), revised) }

  file = match piece {
    :text(_, _) => midi_writer.write(revised)
    :song(song) => midi_writer.revise(song, lifts)
  }

  if not midi_writer.reads_back(file, piece.chosen(), revised) {
    panic("the MIDI file wouldn't play as suggested")
  }

  file
}

fn is_named_as_midi(name: Str) -> Bool {
  [".mid", ".midi"].any(ending => name.lower_ascii().ends_with(ending))
}

// Nothing is written until its path has been compared with the inputs that were read.
claim never uses files except [files.read, io.save_or_print]

claim before io.save_or_print(out, _) {
  any saving.protect(performance, tones, checked) returned _ {
    out == checked
      and (every inputs.read_performance(path, _) returned _ { path == performance })
      and (every inputs.read_tones(path) returned _ { path == tones })
  }
}

fn run(options: Options) {
  match options.command {
    :render(performance, tones, settings) => {
      saving.protect(performance.path(), tones.path(), settings.out.path())
      render(load(options, performance, tones), settings)
    }
    :cuts(performance, tones) => list_cuts(load(options, performance, tones))
    :stagger(performance, tones, settings) => {
      if settings.out is some(out) { saving.protect(performance.path(), tones.path(), out.path()) }
      stagger(load(options, performance, tones), settings)
    }
  }
}

fn main() -> u8 {
  options = cli.read<Options>("tapestrip") catch e { return cli.report(e) }
  if options.command is :stagger(_, _, settings) and settings.midi and settings.out is none {
    return cli.report(cli.invalid("tapestrip", "--midi needs -o"))
  }

  run(options) catch e {
    return match e {
      BadInput(bad) => io.report(1, "tapestrip: {system.unquoted_line(bad.message)}")
      io.Error(failure) => io.report(1, "tapestrip: {failure}")
    }
  }

  0
}
