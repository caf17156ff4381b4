// Builds PNG files for several modules' tests.
import gzip
import ./picture { Picture }
import ./png { signature }
import ./png_writer { chunk }

// `kind` is the depth, the color type and whether it's interlaced.
pub fn file_of(
  width: u32,
  height: u32,
  kind: [u8; 3],
  rows: [u8],
  palette: [u8] = [],
  transparency: [u8] = [],
) -> List<u8> {
  var file = concat([signature])
  file.append(chunk("IHDR", concat([
    width.be_bytes(),
    height.be_bytes(),
    [kind[0], kind[1], 0, 0, kind[2]],
  ])))
  if not palette.is_empty() { file.append(chunk("PLTE", palette)) }
  if not transparency.is_empty() { file.append(chunk("tRNS", transparency)) }
  file.append(chunk("tEXt", "ignored"))
  file.append(chunk("IDAT", gzip.compress(rows, :zlib)))
  file.append(chunk("IEND", []))
  file
}

pub fn of_picture(picture: Picture) -> List<u8> {
  rows = picture.rgb.chunks(3 * picture.width).map(row => concat([[0], row])).flatten()
  file_of(u32(picture.width), u32(picture.height), [8, 2, 0], rows)
}
