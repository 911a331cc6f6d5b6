fn silence(key: Pitch, rate: wav.Rate, size: Size) -> Tone {
  Tone(key, Recording { rate, samples: List.filled(size, i16(0)) })
}

test "a strip is as long as its tone at its own pitch, up to the limit" {
  tapes = dub_all([silence(60, 44_100, 44_100)], 3000)
  expect [72, 60, 48, 36].map(key => tapes[key].length) == [500, 1000, 2000, 3000]
}

test "a key takes the nearest tone, and the higher of two" {
  tapes = dub_all([silence(60, 8000, 1), silence(64, 8000, 2)], 3000)
  expect [0, 61, 62, 127].map(key => tapes[key].pairs.size) == [1, 1, 2, 2]
}

test "the widest intervals fit, at the lowest and highest rates" {
  expect dub_all([silence(0, 1_000_000, 1)], 3000)[127].length == 0
  expect dub_all([silence(127, 1000, 1)], 3000)[0].length == 1560
}
