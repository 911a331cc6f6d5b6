// Small generated performances, on so few keys and so little time that their notes often meet.
import ./keys { Pitch }
import ./performance { Millis, Note, Performance }

pub type FewKeys = Int where 60 <= it <= 63
pub type Onset = Int where 0 <= it <= 80
pub type Hold = Int where 1 <= it <= 60
pub data Stroke { key: FewKeys, start: Onset, hold: Hold }

pub fn note(key: Pitch, start: Millis, end: Millis) -> Note { Note { key, start, end } }

pub fn notes_of(strokes: [Stroke]) -> List<Note> {
  strokes.map(stroke => note(stroke.key, stroke.start, stroke.start + stroke.hold))
}

pub fn performance_of(strokes: [Stroke]) -> Performance { Performance(notes_of(strokes)) }

pub fn is_down(notes: [Note], key: Int, time: Int) -> Bool {
  notes.any(held => held.key == key and held.start <= time < held.end)
}
