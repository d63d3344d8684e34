// SVG paths over the map, whose units are meters.
import vectors { vec2 }
import ../rules/grid {
  Cell, cell_meters, column_of, columns, nearest_cell, neighbors, row_of, rows,
}
import ./relief { Point }

pub const map_width = columns * cell_meters
pub const map_height = rows * cell_meters

pub fn middle_of(cell: Cell) -> Point {
  vec2(F64(column_of(cell)) + 0.5, F64(row_of(cell)) + 0.5).scale(F64(cell_meters))
}

pub fn is_on_map(at: Point) -> Bool {
  0.0 <= at.x < F64(map_width) and 0.0 <= at.y < F64(map_height)
}

// A point that's off the map gives the nearest cell on its edge.
pub fn cell_under(at: Point) -> Cell {
  nearest_cell(
    at.x.to_int_clamped(0, map_width) / cell_meters,
    at.y.to_int_clamped(0, map_height) / cell_meters,
  )
}

fn corner_of(cell: Cell) -> (Int, Int) {
  (column_of(cell) * cell_meters, row_of(cell) * cell_meters)
}

// A square for each marked cell.
pub fn squares(marked: [Bool]) -> Text {
  var path = ""
  for cell, is_marked in marked {
    (x, y) = corner_of(cell)
    if is_marked {
      path.add("M{x} {y}h{cell_meters}v{cell_meters}h-{cell_meters}z")
    }
  }

  path
}

// The sides that lie between a marked cell and one that isn't.
pub fn border(marked: [Bool]) -> Text {
  var path = ""
  for cell, is_marked in marked {
    (x, y) = corner_of(cell)
    if x > 0 and marked[cell - 1] != is_marked { path.add("M{x} {y}v{cell_meters}") }
    if y > 0 and marked[cell - columns] != is_marked { path.add("M{x} {y}h{cell_meters}") }
  }

  path
}

// Lines that join the marked cells to each other. Drawn thickly, they make a rounded shape.
pub fn web(marked: [Bool]) -> Text {
  var path = ""
  for cell, is_marked in marked {
    if not is_marked { continue }
    for other in neighbors[cell] {
      (from, to) = (middle_of(cell), middle_of(other))
      if other > cell and marked[other] { path.add("M{from.x} {from.y}L{to.x} {to.y}") }
    }
  }

  path
}

pub data Tree { at: Point, radius: F64 }

// Each tree is a little off the middle of its cell, so that a wood doesn't look like an orchard.
pub fn tree_on(cell: Cell) -> Tree {
  seed = F64(cell * cell % 997)
  Tree {
    at: middle_of(cell) + vec2(seed.sin(), seed.cos()).scale(1.6),
    radius: 4.6 + (seed * 3.0).sin(),
  }
}

// Each bend is rounded inside its own cell, so the curve only touches ground that the route does.
pub fn curve_along(route: [Cell]) -> Text {
  points = route.map(middle_of)
  var path = "M{points[0].x} {points[0].y}"
  for i in 1..points.size {
    (bend, halfway) = (points[i - 1], points[i - 1].mix(points[i], 0.5))
    path.add("Q{bend.x} {bend.y} {halfway.x} {halfway.y}")
  }

  end = points[points.size - 1]
  "{path}L{end.x} {end.y}"
}
