// Finds whether a key can be lifted now: which key to keep down for it, and until when.

part of planner

// A lift that could begin now. `press` is when it has done its job, or as near to that as it can
// get, and `last_press` is the latest that it could end.
data Opening { anchor: Size, press: Millis, last_press: Millis }

// Returns none if the key is another's anchor, it has none that lasts through the shortest lift, or
// a pedal or a barrier is in the way.
fn Planner.opening(self, lifting: Size) -> Opening? {
  proved require @down.has(lifting)
  claim never panics
  claim if result is some(opening) {
    @may_lift(lifting, opening.anchor, opening.last_press)
      and @transport.now + @pace <= opening.press <= opening.last_press
      and @grid.has(opening.press)
      and @grid.has(opening.last_press)
  }

  if @lifted.any(lifted => lifted.anchor == lifting) { return none }

  now = @transport.now
  held = @held(lifting)
  if @grid.catching(held.note.key, now) is not none { return none }

  anchor = try @best_anchor(@down.filter(index => @can_anchor(index, lifting)), lifting)
  last_press = held.last_press(now, @anchors_until(anchor))
  press = min(@grid.at_or_after(now + held.gap_from(now)), last_press)
  if press < now + @pace { none } else { Opening { anchor, press, last_press } }
}

// Which of the others to keep down while a note is lifted. It's usually the one that sounds
// longest.
fn Planner.best_anchor(self, others: [Size], lifting: Size) -> Size? {
  proved require @down.has(lifting), every index in others { @down.has(index) }
  claim never panics
  claim if result is some(anchor) { others.has(anchor) }

  chord = others.filter(index => @revision.are_in_one_chord(index, lifting))

  // A key of its chord that has just come back can take over, but only from the next millisecond.
  is_handing_over = @down.any(index => {
    @revision.notes[index].start == @transport.now
      and @revision.sources[index] != index
      and @revision.are_in_one_chord(index, lifting)
  })

  if is_handing_over and chord.is_empty() { return none }

  // If more of its chord will need lifts, the key has to be back before they've all run out.
  first_press = @grid.at_or_after(@transport.now + @pace)
  keeps_to_chord =
    chord.any(index => @held(index).shortfall() > 0 and @anchors_until(index) > first_press)

  others.max_by(index => {
    (keeps_to_chord and @revision.are_in_one_chord(index, lifting), @anchors_until(index))
  })
}

// While a key of a chord is up, a second can be lifted only with a third as its anchor.
fn Planner.can_anchor(self, anchor: Size, lifting: Size) -> Bool {
  proved require @down.has(anchor), @down.has(lifting)
  claim never panics

  anchor != lifting
    and @revision.notes[anchor].start < @transport.now
    and @lifted.all(lifted => @revision.covers(anchor, lifting, lifted.rest))
}

// An anchor has to sound, unless every key that's down has run out.
fn Planner.anchors_until(self, index: Size) -> Int {
  held = @held(index)
  if @transport.is_silent() { held.note.end } else { min(held.note.end, held.runs_out) }
}
