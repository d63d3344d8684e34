import vectors { vec3 }

test "on a ramp that rises 1 m in each cell eastward, each contour is where that height is" {
  heights = List.filled_by(1536, cell => some(F64(cell % 48) + 0.5))
  segments = contours(Relief(heights, List.filled(1536, vec3(0.0, 0.0, 0.0)), 2))
  expect Set.of(segments.map(it => it.meters)).size == 23

  // The middle of the first cell is 5 m from the edge, and is 0.5 m high.
  for it in segments {
    expect it.from.x.is_near(F64(it.meters * 10), 0.001) and it.to.x.is_near(it.from.x, 0.001)
  }
}

test "a ramp has its contours in the right places, however high or low it lies" {
  base = each(-9000, -20, 8000)
  heights = List.filled_by(1536, cell => some(F64(base + cell % 48) + 0.5))
  segments = contours(Relief(heights, List.filled(1536, vec3(0.0, 0.0, 0.0)), 2))
  expect Set.of(segments.map(it => it.meters)).size == 23
  for it in segments {
    expect it.from.x.is_near(F64((it.meters - base) * 10), 0.001)
  }
}

test "level ground has no contours and no shading, whatever is across a gap from it" (gaps: [u8]) {
  heights: List<F64?> = List.filled_by(1536, cell => {
    if cell % 48 == 24 or gaps.any(gap => Int(gap) * 6 + 1 == cell) { return none }
    if cell % 48 < 24 { 300.0 } else { 250.0 }
  })

  relief = Relief(heights, List.filled(1536, vec3(90.0, 90.0, 90.0)), 2)
  expect contours(relief).is_empty()
  pixels = relief.pixels()
  for i in 0..96 * 64 {
    is_blank = heights[i / 192 * 48 + i % 96 / 2] is none
    expect (pixels[i * 4], pixels[i * 4 + 3]) == if is_blank { (0, 0) } else { (90, 255) }
  }
}
