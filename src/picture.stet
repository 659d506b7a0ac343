// A picture in memory, and its PPM file.
import shading { Rgb }
import ./area { Area }

pub type Picture {
  pub readonly width: Int,
  pub readonly height: Int,
  bytes: List<u8>,  // sRGB triples, row by row from the top left.
}

pub fn Picture.new(width: Size, height: Size, background: Rgb) -> Picture {
  var picture = Picture { width, height, bytes: List.filled(3 * width * height, u8(0)) }
  picture.fill(Area { left: 0, top: 0, width, height }, background)
  picture
}

// Paints the part of an area that's inside the picture.
pub fn Picture.fill(edit self, area: Area, color: Rgb) {
  channels = color.opaque().to_packed().le_bytes()
  for y in max(area.top, 0)..min(area.bottom(), @height) {
    for x in max(area.left, 0)..min(area.right(), @width) {
      for i in 0..3 { @bytes[3 * (y * @width + x) + i] = channels[i] }
    }
  }
}

pub fn Picture.pixel(self, x: Int, y: Int) -> [u8] {
  require 0 <= x < @width, 0 <= y < @height

  at = 3 * (y * @width + x)
  @bytes[at..at + 3]
}

pub fn Picture.ppm(self) -> List<u8> { concat(["P6\n{@width} {@height}\n255\n", @bytes]) }
