import ./outlines { middle_of }

test "from any side, pointing at a cell picks it, and pointing at the sky picks none" (
  cell: Cell,
  degrees: i16,
) {
  camera = Camera(degrees)
  heights = List.filled(1536, 20.0)
  expect camera.pick(camera.project(middle_of(cell), 20.0), heights) == cell
  expect camera.pick(vec2(1.0, 1.0), heights) is none
}

test "a tower hides the cell behind it" {
  var heights = List.filled(1536, 20.0)
  heights[500] = 60.0
  expect Camera(0).pick(Camera(0).project(middle_of(500 - 48), 20.0), heights) == 500
}
