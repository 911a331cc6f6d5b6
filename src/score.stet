// A performance as text. Each line has a start and a length in seconds, and then its keys:
//
//   0    12   C3 E3 G3  # a comment
//   1.5  0.25 F#4
//   1.6  4    pedal

must not panic

import ./keys
import ./pedal { Pedalling }
import ./performance { Millis, Note, Performance, seconds }

pub table Mistake | message: Str {
  incomplete      | "expected a start, a length and at least one key, as in `0 1.5 C4 E4`"
  bad_time        | "expected a number of seconds, with at most three decimal places"
  no_length       | "a note's length can't be 0"
  too_late        | "a performance can't be longer than 12 hours"
  bad_key         | "expected a key from C-1 to G9, such as C4, F#2 or Bb5"
}

pub data BadLine { number: Int, mistake: Mistake }

pub BadLine is Shown {
  fn text(self) -> Text { "line {@number}: {@mistake.message}" }
}

type Seconds = Decimal(3)

pub fn parse(text: [u8], with_pedal: Bool = false) -> Performance fails BadLine {
  var notes = List<Note>(), pedallings = List<Pedalling>(), number = 0
  lines = (text.strip_prefix("\u{feff}") else text).replace("\r\n", "\n").replace("\r", "\n")
  for line in lines.split('\n') {
    number += 1
    parse_line(line, edit notes, edit pedallings) catch mistake { fail BadLine { number, mistake } }
  }

  if with_pedal { pedal.sustain(notes, pedallings) } else { Performance(notes) }
}

fn parse_line(line: [u8], edit notes: List<Note>, edit pedallings: List<Pedalling>) fails Mistake {
  // A # inside a word is a sharp, so only one that starts a word starts a comment.
  var words = line.words().list()
  if words.find_where(word => word.starts_with("#")) is some(at) { words.truncate(at) }
  if words.is_empty() { return }
  if words.size < 3 { fail :incomplete }

  start = parse_time(words[0])
  end = Millis.of(start + parse_time(words[1])) else fail :too_late
  if end == start { fail :no_length }
  for word in words[2..] {
    if word == "pedal".bytes {
      pedallings.push(Pedalling { down: start, up: end })
    } else {
      key = keys.parse(word) else fail :bad_key
      notes.push(Note { key, start, end })
    }
  }
}

fn parse_time(word: [u8]) -> Millis fails Mistake {
  time = Seconds.read(word.utf8() else fail :bad_time) else fail :bad_time
  if time.units < 0 { fail :bad_time }
  Millis.of(time.units) else fail :too_late
}

pub fn write(played: Performance) -> Text {
  var text = "# start length key\n"
  for note in played.notes {
    text.add("{seconds(note.start)} {seconds(note.end - note.start)} {keys.name(note.key)}\n")
  }

  text
}
