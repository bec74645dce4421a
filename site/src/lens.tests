test "the whole playground is in the picture, whatever the window's shape" {
  size = each(vec2(1600, 900), vec2(390, 800), vec2(500, 500))
  corner = yard.half_size * each(vec2(1, 1), vec2(-1, 1), vec2(1, -1), vec2(-1, -1))
  lens = Lens.fitting(size)
  pixel = lens.to_picture(corner)
  expect 0 <= pixel.x <= size.x and 0 <= pixel.y <= size.y
  expect (lens.to_yard(pixel) - corner).length() < 0.01
  expect (lens.ground_under(pixel / size) - corner).length() < 0.01
}
