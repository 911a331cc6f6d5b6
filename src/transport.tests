import ./sketches { uniform }

test "a strip rewinds from an early release, whatever the other keys do meanwhile" {
  var transport = Transport(uniform(100, spring: 2))
  transport.press(60, 90)
  _ = transport.advance(50)
  transport.release(60)
  expect transport.advance(53).voices.is_empty()
  transport.press(64, 90)
  _ = transport.advance(60)
  transport.press(60, 90)
  expect transport.voices[60].strip.position == (50 - 2 * 10) * 65_536
}
