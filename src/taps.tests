import ./samples

test "each filter gives what it would a byte at a time" (seed: u32, starts: [u8; 3], share: u8) {
  bytes = samples.noise(200, 1, seed).rgb
  places = starts.map(start => Size(start))
  var out = List.filled(each(0, 1, 3, 5) * lanes, u8(0))
  sorted = List.filled_by(out.size, i => places.map(start => bytes[start + i]).sorted())

  lowest(bytes, places, edit out)
  expect out == sorted.map(values => values[0])
  highest(bytes, places, edit out)
  expect out == sorted.map(values => values[2])
  range(bytes, places, edit out)
  expect out == sorted.map(values => values[2] - values[0])

  (first, second) =
    (Tap { start: places[0], weight: share }, Tap { start: places[1], weight: 256 - u16(share) })
  mix(bytes, [first, second], edit out)
  for i, mixed in out {
    total = Int(share) * bytes[places[0] + i] + (256 - Int(share)) * bytes[places[1] + i]
    expect mixed == (total + 128) / 256
  }
}
