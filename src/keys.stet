// The keys of the keyboard, and their names.

must not panic

pub const key_count = 128

// Keys are numbered as in MIDI, so 60 is middle C, or C4.
pub type Pitch = Int where 0 <= it < key_count

const names: [Str; 12] = ["C", "C#", "D", "D#", "E", "F", "F#", "G", "G#", "A", "A#", "B"]

pub fn name(key: Pitch) -> Text { "{names[key % 12]}{key / 12 - 1}" }

// Reads a name such as C4, f#2 or Bb-1.
pub fn parse(text: [u8]) -> Pitch? {
  natural = try semitones_above_c((try text.first()).lower_ascii())
  accidental = match try text.get(1) {
    '#' => 1
    'b' => -1
    else => 0
  }

  octave = try text[1 + accidental.abs()..].to_int()
  if not (-2 <= octave <= 9) { return none }
  Pitch.of((octave + 1) * 12 + natural + accidental)
}

table semitones_above_c(letter: u8) -> Int? {
  'c'  => 0
  'd'  => 2
  'e'  => 4
  'f'  => 5
  'g'  => 7
  'a'  => 9
  'b'  => 11
  else => none
}

test "every key's name reads back" {
  for key in 0..key_count { expect parse(name(key)) == key }
}

test "names follow scientific pitch notation" {
  expect name(60) == "C4" and name(0) == "C-1" and name(127) == "G9"
  expect parse("a4") == 69 and parse("Bb3") == 58 and parse("bb3") == 58 and parse("B#3") == 60
}

expect parse(each("", "C", "C#", "H4", "C4x", "G#9", "Cb-1", "C9223372036854775807")) is none
