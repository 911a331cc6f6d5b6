// What the commands print.

import unicode
import ./keys
import ./performance { seconds }
import ./revision { Lift }
import ./transport { Cut }

pub fn list_cuts(cuts: [Cut]) -> Text {
  if cuts.is_empty() { return "No notes cut short.\n" }

  var rows: List<List<Text>> = [["key", "pressed", "runs out", "released", "lost"]]
  for cut in cuts {
    times = [cut.note.start, cut.at, cut.note.end, cut.note.end - cut.at]
    rows.push([keys.name(cut.note.key)] + times.map(time => seconds(time)))
  }

  "{cuts.size.with_noun("note", "notes")} cut short:\n"
    + unicode.format_table(rows, [:left, :right, :right, :right, :right])
}

pub fn list_lifts(lifts: [Lift]) -> Text {
  if lifts.is_empty() { return "No releases to suggest.\n" }

  var rows: List<List<Text>> = [["key", "release", "press again", "keep holding"]]
  for lift in lifts {
    rows.push([
      keys.name(lift.key),
      seconds(lift.release),
      seconds(lift.press),
      keys.name(lift.anchor),
    ])
  }

  "{lifts.size.with_noun("release", "releases")} suggested:\n"
    + unicode.format_table(rows, [:left, :right, :right, :left])
}

pub fn clipping(volume: Int, highest_clean: Int) -> Text {
  if volume <= highest_clean { return "" }
  if highest_clean == 0 { return "The sound is clipped. It needs quieter tones.\n" }
  "The sound is clipped. It wouldn't be with --volume {highest_clean}.\n"
}

expect clipping(1, 0) == "The sound is clipped. It needs quieter tones.\n"
