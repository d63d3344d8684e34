test "a cell's neighbors are just the cells that touch it" (cell: Cell) {
  touching = List.filled_by(cell_count, other => other).filter(other => are_neighbors(cell, other))
  expect neighbors[cell].map(other => Int(other)).sorted() == touching
}

test "the end of one row doesn't touch the start of the next" {
  expect not are_neighbors(cell_at(47, 3), cell_at(0, 4))
  expect neighbors[cell_at(47, 3)].size == 5
  expect neighbors[cell_at(0, 0)].size == 3
}

test "the map's edge is the outermost ring of cells" {
  expect List.filled_by(cell_count, cell => is_on_map_edge(cell)).count(it => it) == 2 * 48 + 2 * 30
  expect is_on_map_edge(cell_at(47, 9)) and not is_on_map_edge(cell_at(46, 30))
}

test "a line reaches its end with no gaps" (from: Cell, to: Cell) {
  var at = from
  for cell in cells_toward(from, to) {
    expect are_neighbors(at, cell)
    at = cell
  }

  expect at == to
}
