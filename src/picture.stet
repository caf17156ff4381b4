// Pages in memory, whatever file format they came from.
import ./color { Color }

// PNG's limit on a width or a height.
pub type Side = Int where 1 <= it < 1 << 31

// The body of a PNG's pHYs chunk. It's passed on unread, so that a page prints at its old size.
pub type Resolution = [u8; 9]

// How a page has to be turned or mirrored to be shown, by Exif's numbers. It's passed on too.
pub type Orientation = u8 where 2 <= it <= 8

// What's known of a page before its pixels are read.
pub data Sheet {
  width: Side,
  height: Side,
  resolution: Resolution? = none,
  orientation: Orientation? = none,
}

// The pixels run row by row from the top left, with three bytes each.
pub data Picture { sheet: Sheet, rgb: List<u8> }
  where rgb.size % 3 == 0 and rgb.size / 3 == sheet.width * sheet.height

// Why a file isn't a page.
pub table Unreadable | message: Str {
  unknown_format     | "it isn't a PNG, or a binary PPM or PGM"
  bad_header         | "its header is invalid"
  cut_short          | "it's cut short"
  damaged            | "its data is damaged"
  extra_data         | "it has more data after the picture, and each page needs a file of its own"
}

pub fn color_at(rgb: [u8], index: Size) -> Color {
  Color { red: rgb[3 * index], green: rgb[3 * index + 1], blue: rgb[3 * index + 2] }
}
