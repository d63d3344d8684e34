fn closing(cells: [Cell]) -> List<Bool> { List.filled_by(cell_count, cell => cells.has(cell)) }

test "a truck can't cut the corner of a closed cell" {
  closed = closing([each(cell_at(6, 5), cell_at(5, 6))])
  expect not can_step(closed, cell_at(5, 5), cell_at(6, 6))
  expect can_step(closed, cell_at(5, 5), cell_at(4, 4))
}

test "a route can't jump over a cell" {
  expect not is_clear(closing([]), [cell_at(5, 5), cell_at(7, 5)])
}

test "a straight step is 10 m and a diagonal one is 14 m" {
  expect meters_along([cell_at(5, 5), cell_at(6, 5), cell_at(7, 6), cell_at(7, 7)]) == 34
}

test "a diagonal fence cuts off the corner of the site" {
  closed = closing([cell_at(2, 0), cell_at(1, 1), cell_at(0, 2)])
  expect areas(closed).map(area => Int(area.size)).sorted() == [1, 1, 1, 3, cell_count - 6]
}
