test "from any side, pointing at a cell picks it, and pointing at the sky picks none" (
  cell: Cell,
  degrees: i16,
) {
  camera = Camera(degrees)
  heights = List.filled(1536, some(20.0))
  expect camera.pick(camera.project(middle_of(cell), 20.0), heights) == cell
  expect camera.pick(vec2(1.0, 1.0), heights) is none
}

test "a tower hides the cell behind it" {
  var heights = List.filled(1536, some(20.0))
  heights[500] = 60.0
  expect Camera(0).pick(Camera(0).project(middle_of(500 - 48), 20.0), heights) == 500
}

test "a cell that's off site can't be picked, and hides nothing" {
  var heights = List.filled(1536, some(20.0))
  heights[500] = none
  expect Camera(0).pick(Camera(0).project(middle_of(500), 20.0), heights) == 500 - 48
  heights.fill(none)
  expect Camera(0).pick(Camera(0).project(middle_of(500), 0.0), heights) is none
}

test "the highest ground is all in the picture, from any side" (degrees: i16, cell: Cell) {
  camera = Camera(degrees).fitted_to(List.filled(1536, some(100.0)))
  expect 0.0 < camera.project(middle_of(cell), 100.0).y and camera.zoom > 0.55
}

test "ground that already fits is seen as it was" (degrees: i16) {
  expect Camera(degrees).fitted_to(List.filled(1536, some(20.0))) == Camera(degrees)
}
