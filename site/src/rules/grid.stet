// The map is a grid of square cells, numbered row by row from its north-west corner. A site may not
// fill it, so a cell that's on the map can still be off site.

pub const columns = 48
pub const rows = 32
pub const cell_count = columns * rows

// A cell covers 100 m², so each centimeter of its height is exactly one cubic meter.
pub const cell_meters = 10
pub const diagonal_meters = 14

pub type Cell = Int where 0 <= it < cell_count

pub fn column_of(cell: Cell) -> Int { cell % columns }
pub fn row_of(cell: Cell) -> Int { cell / columns }

pub fn cell_at(column: Int, row: Int) -> Cell {
  require 0 <= column < columns and 0 <= row < rows
  claim column_of(result) == column and row_of(result) == row

  row * columns + column
}

// A position that's off the map gives the nearest cell on its edge.
pub fn nearest_cell(column: Int, row: Int) -> Cell {
  cell_at(column.clamp(0, columns - 1), row.clamp(0, rows - 1))
}

pub fn is_on_map_edge(cell: Cell) -> Bool {
  not (0 < column_of(cell) < columns - 1 and 0 < row_of(cell) < rows - 1)
}

// Neighbors share a side or a corner.
pub fn are_neighbors(a: Cell, b: Cell) -> Bool {
  a != b and (column_of(a) - column_of(b)).abs() <= 1 and (row_of(a) - row_of(b)).abs() <= 1
}

// Each cell is a neighbor of its own neighbors.
pub type Neighbors = List<List<Cell>>
  where it.size == cell_count and every a in 0..cell_count {
    every b in it[a] { it[b].has(a) }
  }

pub const neighbors: Neighbors = List.filled_by(cell_count, cell => find_neighbors(cell))

pub proof fn are_mutual(lists: Neighbors) {
  claim every a: Cell {
    every b in lists[a] { lists[b].has(a) and step_meters(a, b) == step_meters(b, a) }
  }
}

// Those that share a side come first.
fn find_neighbors(cell: Cell) -> List<Cell> {
  var found = List<Cell>()
  for (east, south) in [(1, 0), (0, 1), (-1, 0), (0, -1), (1, 1), (-1, 1), (-1, -1), (1, -1)] {
    (column, row) = (column_of(cell) + east, row_of(cell) + south)
    if 0 <= column < columns and 0 <= row < rows { found.push(cell_at(column, row)) }
  }

  found
}

// The distance between the middles of two neighbors.
pub fn step_meters(a: Cell, b: Cell) -> Int {
  if column_of(a) == column_of(b) or row_of(a) == row_of(b) { cell_meters } else { diagonal_meters }
}

// The cells on a straight line that follow `from`, up to and including `to`.
pub fn cells_toward(from: Cell, to: Cell) -> List<Cell> {
  (east, south) = (column_of(to) - column_of(from), row_of(to) - row_of(from))
  steps = max(east.abs(), south.abs())
  List.filled_by(
    steps,
    i => cell_at(
      column_of(from) + (east * (i + 1) + steps / 2).floor_div(steps),
      row_of(from) + (south * (i + 1) + steps / 2).floor_div(steps),
    ),
  )
}
