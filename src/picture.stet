// A picture in memory, and its PPM file.
import shading { Rgb }

pub type Picture {
  pub readonly width: Int,
  pub readonly height: Int,
  bytes: List<u8>,  // sRGB triples, row by row from the top left.
}

pub fn Picture.new(width: Size, height: Size, background: Rgb) -> Picture {
  var picture = Picture { width, height, bytes: List.filled(3 * width * height, u8(0)) }
  picture.fill(0, 0, width, height, background)
  picture
}

// Paints the part of a rectangle that's inside the picture.
pub fn Picture.fill(edit self, left: Int, top: Int, width: Int, height: Int, color: Rgb) {
  channels = color.opaque().to_packed().le_bytes()
  for y in max(top, 0)..min(top + height, @height) {
    for x in max(left, 0)..min(left + width, @width) {
      for i in 0..3 { @bytes[3 * (y * @width + x) + i] = channels[i] }
    }
  }
}

pub fn Picture.pixel(self, x: Int, y: Int) -> [u8] {
  require 0 <= x < @width, 0 <= y < @height

  at = 3 * (y * @width + x)
  @bytes[at..at + 3]
}

pub fn Picture.ppm(self) -> List<u8> { concat(["P6\n{@width} {@height}\n255\n", @bytes]) }
