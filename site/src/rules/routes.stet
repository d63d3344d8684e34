// Where a truck may drive. A route is the list of the cells that it passes through.
import ./grid {
  Cell, are_neighbors, cell_at, cell_count, column_of, neighbors, row_of, step_meters,
}

// A diagonal step brushes the corners of two other cells, so those have to be open too. Otherwise a
// truck could slip through a diagonal fence.
pub fn can_step(closed: [Bool], from: Cell, to: Cell) -> Bool {
  require closed.size == cell_count

  are_neighbors(from, to)
    and not closed[from]
    and not closed[to]
    and not closed[cell_at(column_of(from), row_of(to))]
    and not closed[cell_at(column_of(to), row_of(from))]
}

pub fn is_clear(closed: [Bool], route: [Cell]) -> Bool {
  require closed.size == cell_count
  claim result == (every i in 1..route.size { can_step(closed, route[i - 1], route[i]) })

  for i in 1..route.size {
    if not can_step(closed, route[i - 1], route[i]) { return false }
  }

  true
}

pub spec fn length(route: [Cell]) -> Int {
  claim result >= 0

  if route.size < 2 { return 0 }
  length(route[..route.size - 1]) + step_meters(route[route.size - 2], route[route.size - 1])
}

pub fn meters_along(route: [Cell]) -> Int {
  claim result == length(route)

  var meters = 0
  for i in 1..route.size { meters += step_meters(route[i - 1], route[i]) }

  meters
}

pub spec fn is_open_or_alone(closed: [Bool], area: [Cell]) -> Bool {
  area.size == 1 or every cell in area { closed.get(cell) == false }
}

// The parts that closed ground cuts the site into. Each closed cell is a part by itself.
pub fn areas(closed: [Bool]) -> List<List<Cell>> {
  claim every area in result { is_open_or_alone(closed, area) }

  var found = List<List<Cell>>(), is_seen = List.filled(cell_count, false)
  for start in 0..cell_count {
    if not is_seen[start] { found.push(area_around(closed, start, edit is_seen)) }
  }

  found
}

fn area_around(closed: [Bool], start: Cell, edit is_seen: List<Bool>) -> List<Cell> {
  claim is_open_or_alone(closed, result)

  var area = List<Cell>(), waiting: List<Cell> = [start]
  is_seen[start] = true
  while waiting.pop() is some(cell) {
    invariant is_open_or_alone(closed, area + waiting)

    area.push(cell)
    for other in neighbors[cell] {
      if is_seen[other] or not can_step(closed, cell, other) { continue }
      is_seen[other] = true
      waiting.push(other)
    }
  }

  area
}
