// What to play of a performance: which part of a MIDI file, and whether its pedal. Tracks and
// channels count from 1.

must not panic

// This channel's numbers are drums and not pitches.
pub const drums = 10

pub data Tracks { numbers: List<Int> }
pub data Channels { numbers: List<Int> }

// A list that's left out allows every track, or every channel.
pub data Choice { tracks: Tracks? = none, channels: Channels? = none, with_pedal: Bool = false }

pub fn Choice.names_a_part(self) -> Bool { @tracks is not none or @channels is not none }

pub fn Choice.includes(self, track: Int, channel: Int) -> Bool {
  channel != drums
    and (@tracks?.numbers.has(track) else true)
    and (@channels?.numbers.has(channel) else true)
}

pub Tracks is Shown {
  fn text(self) -> Text { write_list(@numbers) }
}

pub Tracks is FromText {
  misfit = "has to be track numbers from 1 up, as in 2 or 2,3"

  fn read(text: Str) -> Tracks? { Tracks { numbers: try read_list(text) } }
}

pub Channels is Shown {
  fn text(self) -> Text { write_list(@numbers) }
}

pub Channels is FromText {
  misfit = "has to be channels from 1 to 16 other than 10 (the drums), as in 2 or 2,3"

  fn read(text: Str) -> Channels? {
    numbers = try read_list(text)
    if numbers.any(channel => channel > 16 or channel == drums) { return none }
    Channels { numbers }
  }
}

fn read_list(text: Str) -> List<Int>? {
  var numbers = List<Int>()
  for word in text.split(',') {
    number = try word.parse_digits(10)
    if number == 0 { return none }
    numbers.push(number)
  }

  numbers
}

fn write_list(numbers: [Int]) -> Text { numbers.map(number => "{number}").join(",") }
