import ./grid { cell_at, column_of, row_of }

const corner = Corner { west: 0, north: 0 }

// A square of level ground at the top left, with another height at (1, 1).
fn square(side: Int, level: Int, other: Int) -> List<Int?> {
  List.filled_by(cell_count, cell => {
    if column_of(cell) >= side or row_of(cell) >= side { return none }
    if cell == cell_at(1, 1) { other } else { level }
  })
}

test "a design may go 50 m either way from the midpoint, which is rounded down" {
  expect Survey(square(3, 249_10, 254_00), corner).datum == 201_55
  expect Survey(square(3, 100, 103), corner).datum == 101 - 50_00
  expect Survey(square(3, -100, -103), corner).datum == -102 - 50_00
}

test "cells may be 100 m apart in height, and no more" {
  expect Survey(square(3, -1, 99_99), corner).heights[..2] == [0, 0]
  expect Survey(square(3, -1, 99_98), corner).heights[cell_at(1, 1)] == max_height
  expect Survey(square(3, -1, 100_00), corner) fails Unfit.too_tall(-1, 100_00)
}

test "a survey needs a cell inside its boundary" {
  expect Survey(square(each(0, 1, 2), 5, 5), corner) fails Unfit.no_inside
  expect Survey(square(3, 5, 5), corner).surveyed().plots.count(plot => not plot.is_locked) == 1
}

test "the boundary has limits, which the ground inside it may pass" {
  (limit, beyond) = each((lowest_boundary, -1), (highest_boundary, 1))
  expect Survey(square(3, limit, limit + beyond * 100_00), corner).corner == corner
  expect Survey(square(3, limit + beyond, limit), corner) fails Unfit.boundary_out_of_range
}
