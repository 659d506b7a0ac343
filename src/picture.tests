test "a PPM has a header and then the pixels, and paint stops at the edges" {
  var picture = Picture(2, 2, shading.srgb(0x010203))
  picture.fill(Area { left: 1, top: -5, width: 9, height: 6 }, shading.srgb(0xff8000))
  expect picture.pixel(1, 0) == [255, 128, 0]
  expect picture.ppm() == concat(["P6\n2 2\n255\n", [1, 2, 3, 255, 128, 0, 1, 2, 3, 1, 2, 3]])
}
