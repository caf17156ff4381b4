// What sampling finds, and what the weightings are judged on.
import ./color { Color }

// Two distinct neighbors. `second` is at (x, y), and `first` is to its left or above it.
pub data Contrast { first: Color, second: Color, x: u32, y: u32 }
