import ./plain

test "a value between the bottom and the top is rounded to the nearest, halves up" {
  span = Span { bottom: 50, top: 220 }
  values: List<u8> = [0, 50, 51, 52, 53, 219, 220, 255]
  expect values.map(value => span.stretch(value)) == [0, 0, 2, 3, 5, 254, 255, 255]
}

test "every value is stretched as in the plain version" (span: Span) {
  for value in 0..256 { expect span.stretch(u8(value)) == plain.cleaned(span, value) }
}

test "without cleaning, a color stays as it is" (color: Color) {
  expect uncleaned.clean(color) == color
}
