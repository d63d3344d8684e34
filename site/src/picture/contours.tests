import vectors { vec3 }

test "on a ramp that rises 1 m in each cell eastward, each contour is where that height is" {
  heights = List.filled_by(1536, cell => F64(cell % 48) + 0.5)
  segments = contours(Relief(heights, List.filled(1536, vec3(0.0, 0.0, 0.0)), 2))
  expect Set.of(segments.map(it => it.meters)).size == 23

  // The middle of the first cell is 5 m from the edge, and is 0.5 m high.
  for it in segments {
    expect it.from.x.is_near(F64(it.meters * 10), 0.001) and it.to.x.is_near(it.from.x, 0.001)
  }
}
