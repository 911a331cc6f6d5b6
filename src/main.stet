// The tapestrip command.

import cli
import io
import system
import ./choice { Channels, Choice, Tracks }
import ./inputs { BadInput, Piece }
import ./mechanism { Spring }
import ./midi_writer { TooLarge }
import ./mixer
import ./motion
import ./playback
import ./report
import ./saving { Stream }
import ./suggestions { Suggestions }
import ./tapes { Tape }
import ./transport { Machine }

// Plays a keyboard that has a strip of tape under every key.
data Options {
  strip: Seconds = 8,       // the most tape that a key has
  spring: Spring = 16,      // how many times faster a strip rewinds than it plays
  drag: DragPercent = 0.2,  // how much each extra strip slows the shaft
  track: Tracks?,           // play only these tracks of a MIDI file, as in 2,3
  channel: Channels?,       // play only these channels of a MIDI file
  pedal: Bool,              // let the sustain pedal hold keys down
  command: Command,
}

type Command =
  | render(performance: cli.File, tones: cli.File, Render)    // make a WAV file of the performance
  | cuts(performance: cli.File, tones: cli.File)              // list the notes whose strips run out
  | stagger(performance: cli.File, tones: cli.File, Stagger)  // suggest releases for long chords

data Render {
  out: cli.File,              // the WAV file to write
  volume: mixer.Volume = 25,  // how loud each strip is
}

data Stagger {
  out: cli.File?,        // also write the performance with the suggestions in it
  pace: Seconds = 0.05,  // the least time between the movements that it suggests
  midi: Bool,            // write MIDI, even if the name doesn't end in .mid or .midi
}

type Seconds = Decimal(3) where 0.001 <= it <= 43_200
type DragPercent = Decimal(2) where 0 <= it <= 100

Options is cli.Cli {
  strip as "--strip SECONDS",
  spring as "--spring TIMES",
  drag as "--drag PERCENT",
  track as "--track NUMBERS",
  channel as "--channel NUMBERS",
  command as "COMMAND"
}

Render is cli.Cli { out as "-o --out", volume as "--volume PERCENT" }
Stagger is cli.Cli { out as "-o --out", pace as "--pace SECONDS" }

fn Stagger.saves_midi(self) -> Bool {
  name = (@out else return false).text().lower_ascii()
  @midi or name.ends_with(".mid") or name.ends_with(".midi")
}

// A performance, and the keyboard that it's played on.
type Session { piece: Piece, tapes: List<Tape>, machine: Machine }
  claim @machine.has_strips_of(@tapes)

fn load(options: Options, performance: cli.File, tones: cli.File) -> Session {
  chosen = Choice { tracks: options.track, channels: options.channel, with_pedal: options.pedal }
  piece = inputs.read_performance(performance.path(), chosen)
  dubbed = tapes.dub_all(inputs.read_tones(tones.path()), options.strip.units)
  machine = Machine(dubbed, options.drag.units, options.spring)
  Session { piece, tapes: dubbed, machine }
}

fn list_cuts(session: Session) {
  claim before report.list_cuts(cuts) {
    motion.lists_cuts(cuts, session.piece.played().notes, session.machine)
  }

  io.write_stdout(report.list_cuts(playback.find_cuts(session.piece.played(), session.machine)))
}

fn render(session: Session, settings: Render) {
  var summary = ""
  saving.save(settings.out.path(), add => { summary = write_sound(session, settings.volume, add) })
  Stream.stderr.print(summary)
}

// Returns what to tell the musician about it.
fn write_sound(session: Session, volume: mixer.Volume, add: fn([u8]) fails io.Error) -> Text {
  claim before report.list_cuts(cuts) {
    motion.lists_cuts(cuts, session.piece.played().notes, session.machine)
  }

  rendered = mixer.render(session.piece.played(), session.machine, session.tapes, volume, add)
  report.list_cuts(rendered.cuts) + report.clipping(volume, rendered.highest_clean_volume)
}

fn stagger(session: Session, settings: Stagger) {
  // What's saved and what's printed both come from the suggestions for this session.
  claim before saving.save_bytes(_, contents) {
    any Suggestions.file(made) returned file { contents == file and is_for(made, session) }
  }

  claim before Stream.print(_, text) {
    any Suggestions.summary(made) returned summary { text == summary and is_for(made, session) }
  }

  claim never uses saving.save except [saving.save_bytes]

  suggested =
    Suggestions(session.piece, session.machine, settings.pace.units, settings.saves_midi())
  stream = saving.stream_for_report(settings.out?.path())
  if settings.out is some(out) {
    contents = suggested.file() catch TooLarge(_) { fail io.error(out.path(), :too_large) }
    saving.save_bytes(out.path(), contents)
  }

  stream.print(suggested.summary())
}

spec fn is_for(suggested: Suggestions, session: Session) -> Bool {
  identical(suggested.piece, session.piece) and suggested.machine == session.machine
}

// Nothing is written until its path has been compared with the inputs that were read.
claim never uses files except [files.read, io.save_or_print]

claim before io.save_or_print(out, _) {
  any saving.protect(performance, tones, checked) returned _ {
    out == checked
      and (every inputs.read_performance(path, _) returned _ { path == performance })
      and (every inputs.read_tones(path) returned _ { path == tones })
  }
}

fn run(options: Options) {
  match options.command {
    :render(performance, tones, settings) => {
      saving.protect(performance.path(), tones.path(), settings.out.path())
      render(load(options, performance, tones), settings)
    }
    :cuts(performance, tones) => list_cuts(load(options, performance, tones))
    :stagger(performance, tones, settings) => {
      if settings.out is some(out) { saving.protect(performance.path(), tones.path(), out.path()) }
      stagger(load(options, performance, tones), settings)
    }
  }
}

fn main() -> u8 {
  options = cli.read<Options>("tapestrip") catch e { return cli.report(e) }
  if options.command is :stagger(_, _, settings) and settings.midi and settings.out is none {
    return cli.report(cli.invalid("tapestrip", "--midi needs -o"))
  }

  run(options) catch e {
    return match e {
      BadInput(bad) => io.report(1, "tapestrip: {system.unquoted_line(bad.message)}")
      io.Error(failure) => io.report(1, "tapestrip: {failure}")
    }
  }

  0
}
