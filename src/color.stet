// Colors, and how different two of them look.

pub data Color { red: u8, green: u8, blue: u8 }

pub const white = neutral(255)
pub const black = neutral(0)

pub fn neutral(level: u8) -> Color { Color { red: level, green: level, blue: level } }
