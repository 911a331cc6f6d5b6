// Reads the musician's files.

import io
import ./choice { Choice }
import ./grid { Grid }
import ./keys
import ./links
import ./midi
import ./midi_grid
import ./midi_reader
import ./performance { Performance }
import ./score
import ./tapes { Tone }
import ./wav

// What's wrong with a file, in words for the musician.
pub data BadInput { message: Text }

// A performance, and what it was read from.
pub type Piece = text(Performance, Choice) | song(midi.Song)

pub fn Piece.played(self) -> read Performance {
  match self {
    :text(played, _) => played
    :song(song) => song.played
  }
}

pub fn Piece.chosen(self) -> Choice {
  match self {
    :text(_, chosen) => chosen
    :song(song) => song.chosen
  }
}

// A song that's saved as MIDI keeps its pedals. Anything else that's saved has just the notes.
pub fn Piece.grid(self, saves_midi: Bool) -> Grid {
  match self {
    :text(_, _) => Grid {}
    :song(song) => midi_grid.of(song, keeps_pedals: saves_midi)
  }
}

pub fn read_performance(path: Path, chosen: Choice) -> Piece {
  contents = io.read(path)
  if not midi_reader.is_midi(contents) and chosen.names_a_part() {
    fail bad_input(path, "choosing a track or a channel needs a MIDI file")
  }

  parse_performance(contents, chosen) catch e { fail bad_input(path, "{e}") }
}

fn parse_performance(contents: [u8], chosen: Choice) -> Piece {
  if midi_reader.is_midi(contents) {
    :song(midi.parse(contents, chosen))
  } else {
    :text(score.parse(contents, chosen.with_pedal), chosen)
  }
}

// Reads every WAV file in the folder. Each is named for its key, as in F#3.wav.
pub fn read_tones(folder: Path) -> List<Tone> {
  var tones = List<Tone>()
  for name in io.list_names(folder) {
    if name.starts_with(".") or not name.lower_ascii().ends_with(".wav") { continue }

    path: Path = "{folder}/{name}"
    key = keys.parse(name.cut_last('.').0)
      else fail bad_input(path, "a tone has to be named for its key, as in C4.wav or F#3.wav")
    if tones.any(tone => tone.key == key) {
      fail bad_input(path, "there's already a tone for {keys.name(key)}")
    }

    if links.leads_out(folder, name) {
      fail bad_input(path, "it's a link that leads out of the folder of tones")
    }

    contents = io.read(path)
    recording = wav.decode(contents) catch e { fail bad_input(path, "{e}") }
    tones.push(Tone(key, recording))
  }

  if tones.is_empty() { fail bad_input(folder, "it has no tones, such as C4.wav") }
  tones
}

pub fn bad_input(path: Path, problem: Str) -> BadInput { BadInput { message: "{path}: {problem}" } }
