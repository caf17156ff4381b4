// Colors, and how different two of them look.

pub data Color { red: u8, green: u8, blue: u8 }

pub const white = neutral(255)
pub const black = neutral(0)

pub fn neutral(level: u8) -> Color { Color { red: level, green: level, blue: level } }

// The color's three bytes, with red in the lowest.
pub fn Color.packed(self) -> u32 { u32(@red) | u32(@green) << 8 | u32(@blue) << 16 }

pub fn Color.unpacked(bytes: u32) -> Color {
  Color { red: u8.wrap(bytes), green: u8.wrap(bytes >> 8), blue: u8.wrap(bytes >> 16) }
}

pub fn Color.lowest(self) -> u8 { min(@red, min(@green, @blue)) }
pub fn Color.highest(self) -> u8 { max(@red, max(@green, @blue)) }

pub fn Color.hex(self) -> Text { "#{@red.hex(2)}{@green.hex(2)}{@blue.hex(2)}" }

// Reads six hex digits, with or without a # before them.
pub fn Color.from_hex(text: Str) -> Color? {
  digits = text.trim_prefix("#")
  if digits.size != 6 { return none }
  number = try digits.parse_digits(16)
  Color { red: u8(number / 65_536), green: u8(number / 256 % 256), blue: u8(number % 256) }
}

expect Color.from_hex(each("f0EB0c", "#F0eb0C")) == Color { red: 0xf0, green: 0xeb, blue: 0x0c }

expect Color.from_hex(each("", "#", "fff", "f0ebdc0", "##f0ebdc", "0xf0eb", "+f0ebd", "f0ebdg"))
  is none

// What a product of two differences counts for in each channel. These weights are a common stand-in
// for the eye's sensitivity.
pub inline fn weighted(red: i32, green: i32, blue: i32) -> i32 { 2 * red + 4 * green + 3 * blue }

// The weighted squares of a difference that's as large as `levels` of gray.
pub inline fn squares_for(levels: u8) -> i32 {
  square = i32(levels) * i32(levels)
  weighted(square, square, square)
}

// The weighted squares of the differences between two packed colors, in a form that suits vectors.
pub inline fn packed_squares(a: u32, b: u32) -> i32 {
  weighted(squared_gap(a, b), squared_gap(a >> 8, b >> 8), squared_gap(a >> 16, b >> 16))
}

inline fn squared_gap(a: u32, b: u32) -> i32 {
  gap = i32(a & 255) - i32(b & 255)
  gap * gap
}

pub inline fn packed_are_apart(a: u32, b: u32, levels: u8) -> Bool {
  packed_squares(a, b) >= squares_for(levels)
}

// The square of a distance that's measured in gray levels, so that two neutral colors are as far
// apart as their levels. It's rounded down.
pub fn squared_distance(a: Color, b: Color) -> Int {
  packed_squared_distance(a.packed(), b.packed())
}

pub inline fn packed_squared_distance(a: u32, b: u32) -> i32 {
  packed_squares(a, b) / squares_for(1)
}

// A reader takes colors that are this far apart for different ones at a glance.
pub const distinct_levels = 32

pub fn are_distinct(a: Color, b: Color) -> Bool {
  squared_distance(a, b) >= distinct_levels * distinct_levels
}

expect are_distinct(neutral(100), neutral(132))
expect not are_distinct(neutral(100), neutral(131))
