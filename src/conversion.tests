test "ordinary brightness is within a level of Rec. 601" (color: Color) {
  exact = 0.299 * F64(color.red) + 0.587 * F64(color.green) + 0.114 * F64(color.blue)
  expect (F64(ordinary.gray(color)) - exact).abs() < 1.0
}

test "a strength is about the percentage by which a middle gray moves" {
  strength = each(0..=25)
  moved = strength * 255 / 100
  expect (Int(lighten(128, strength)) - (128 + moved)).abs() <= 3
  expect (Int(Copier { darkening: strength }.copied(128)) - (128 - moved)).abs() <= 3
}

test "a strength of 0 changes nothing" (gray: u8) {
  expect lighten(gray, 0) == gray
  expect Copier { darkening: 0 }.copied(gray) == gray
}

test "saving toner turns no gray into bare paper" {
  for gray in 0..255 { expect lighten(u8(gray), 25) < 255 }
}
