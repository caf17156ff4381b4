// Converts whole pages.
import ./conversion { Conversion }
import ./lane { LaneConversion }
import ./picture { GrayPicture, Picture, color_at }

pub fn to_gray(picture: Picture, conversion: Conversion) -> GrayPicture {
  claim result.width == picture.width and result.height == picture.height

  // A pixel's gray is the plain version's, so it depends on nothing but the pixel's color.
  claim every i, gray in result.grays { gray == conversion.gray(color_at(picture.rgb, i)) }

  var grays = List.filled(picture.width * picture.height, u8(0))
  convert_pixels(conversion, picture.rgb, edit grays)
  GrayPicture {
    width: picture.width,
    height: picture.height,
    grays,
    resolution: picture.resolution,
  }
}

simd fn convert_pixels(conversion: Conversion, rgb: [u8], edit grays: [u8]) {
  require rgb.size == 3 * grays.size
  claim every i, gray in grays { gray == conversion.gray(color_at(rgb, i)) }

  lane = LaneConversion(conversion)
  for i in 0..grays.size {
    invariant every done in 0..i { grays[done] == conversion.gray(color_at(rgb, done)) }

    grays[i] = u8.wrap(lane.gray(rgb[3 * i], rgb[3 * i + 1], rgb[3 * i + 2]))
  }
}
