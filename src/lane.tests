test "a lane stretches every value of every width as the plain formula does" {
  for width in 1..=255 {
    bottom = u8((255 - width) / 2)
    span = Span { bottom, top: bottom + u8(width) }
    in_lanes = LaneSpan(span)
    for value in 0..256 {
      expect in_lanes.stretch(u8(value)) == span.stretch(u8(value))
    }
  }
}
