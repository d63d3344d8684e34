// Lets steep ground slump, as loose earth would, until it's within the limit.
import ./design { Design, Height, Plot, max_height }
import ./grid {
  Cell, are_neighbors, cell_at, cell_count, cell_meters, column_of, columns, neighbors, row_of,
  rows,
}
import ./slopes { Limit, allowed_drop, drop_between, is_steep }

const max_sweeps = 1500

// Slumping a little past the limit leaves room for rounding, and for balancing the earth later.
const share_of_limit = 0.92
const settled_centimeters = 1.0

// The knight's moves make a slumped heap round, where neighbors alone would make it an octagon.
const directions = [(1, 0), (0, 1), (1, 1), (-1, 1), (2, 1), (1, 2), (-1, 2), (-2, 1)]

// Two cells, the most that they may differ by once they've given way, and how much of any excess
// each one gives up.
data Pair { a: Cell, b: Cell, drop: F64, a_share: F64, b_share: F64, has_given_way: Bool = false }

pub fn ease(edit design: Design, limit: Limit) {
  claim every cell, was in old design.plots {
    if was.is_locked or was.is_closed { design.plots[cell] == was }
  }

  claim every cell, was in old design.plots { design.plots[cell].is_reshaped_from(was) }

  // No safe slope is made too steep, and no steep one steeper.
  claim every a: Cell {
    every b in neighbors[a] {
      drop_between(design.plots[a], design.plots[b])
        <= max(allowed_drop(a, b, limit), drop_between(old design.plots[a], old design.plots[b]))
    }
  }

  // Each cell that moves was too steep, or is joined to one that was by other cells that move.
  claim spreads_from_steep((old design).plots, design.heights(), limit)

  eased = trimmed(design, slumped(design, limit), limit)
  design.reshape(joined_changes(design.plots, eased, limit))
}

// The cells that moved can be listed so that each was too steep, or touches an earlier one.
spec fn spreads_from_steep(before: [Plot], after: [Height], limit: Limit) -> Bool {
  any moved: Listed {
    are_changes(moved.cells, before, after) and is_spreading(moved.cells, before, limit)
  }
}

// A proof's list has no limit on its size, so `any` only reaches it inside spec data.
spec data Listed { cells: List<Cell> }

spec fn are_changes(moved: [Cell], before: [Plot], after: [Height]) -> Bool {
  before.size == cell_count
    and after.size == cell_count
    and every cell: Cell { moved.has(cell) == (after[cell] != before[cell].height) }
}

spec fn is_spreading(moved: [Cell], before: [Plot], limit: Limit) -> Bool {
  every i, cell in moved { may_move(cell, moved[..i], before, limit) }
}

spec fn may_move(cell: Cell, earlier: [Cell], before: [Plot], limit: Limit) -> Bool {
  is_steep(before, cell, limit) or any other in earlier { neighbors[other].has(cell) }
}

// No truck could bring earth to closed ground or take it away, so that's held as locked ground is.
fn is_held(plot: Plot) -> Bool { plot.is_locked or plot.is_closed }

// For each cell, `loose_toward` has the neighbors to which its slope has given way.
// `has_spread` says whether any slope first gave way in this sweep.
type Slump {
  heights: List<F64>,
  loose_toward: List<List<Cell>>,
  limit: Limit,
  has_spread: Bool = false,
}

fn slumped(design: Design, limit: Limit) -> List<Height> {
  var pairs = movable_pairs(design, limit)
  var slump = Slump {
    heights: design.plots.map(plot => F64(plot.height)),
    loose_toward: List.filled(cell_count, List<Cell>()),
    limit,
  }

  // Ground that lies between held cells may never settle.
  for _ in 0..max_sweeps {
    if slump.sweep(edit pairs) < settled_centimeters { break }
  }

  slump.heights.map(height => height.round().to_int_clamped(0, max_height))
}

// Returns the greatest excess that it found.
fn Slump.sweep(edit self, edit pairs: List<Pair>) -> F64 {
  var worst = 0.0
  @has_spread = false
  for edit pair in pairs {
    difference = @heights[pair.a] - @heights[pair.b]
    if difference.abs() <= pair.drop { continue }
    if not pair.has_given_way { pair.has_given_way = @try_to_loosen(pair.a, pair.b) }
    if not pair.has_given_way { continue }
    excess = if difference > 0.0 { difference - pair.drop } else { difference + pair.drop }
    @heights[pair.a] -= excess * pair.a_share
    @heights[pair.b] += excess * pair.b_share
    worst = max(worst, excess.abs())
  }

  worst
}

// A slope gives way only when it's over the limit, and a knight's move only when two slopes that
// lead from one end of it to the other have.
fn Slump.try_to_loosen(edit self, a: Cell, b: Cell) -> Bool {
  if not are_neighbors(a, b) {
    // These only round the heap, so the search is skipped once the slump has stopped spreading.
    return @has_spread and @loose_toward[a].any(middle => @loose_toward[b].has(middle))
  }

  if (@heights[a] - @heights[b]).abs() <= F64(allowed_drop(a, b, @limit)) { return false }
  @loose_toward[a].push(b)
  @loose_toward[b].push(a)
  @has_spread = true
  true
}

fn movable_pairs(design: Design, limit: Limit) -> List<Pair> {
  shares = design.plots.map(plot => if is_held(plot) { 0.0 } else { 0.5 })
  var pairs = List<Pair>()
  for (east, south) in directions {
    drop = F64(east).hypot(F64(south)) * F64(cell_meters * 100) / F64(limit) * share_of_limit
    for a in 0..cell_count {
      (column, row) = (column_of(a) + east, row_of(a) + south)
      if not (0 <= column < columns and row < rows) { continue }
      b = cell_at(column, row)
      if shares[a] + shares[b] > 0.0 {
        pairs.push(Pair { a, b, drop, a_share: shares[a], b_share: shares[b] })
      }
    }
  }

  pairs
}

// Slumping doesn't settle where held cells leave room for the limit and no more. This finishes the
// job at each cell for which they leave a safe height. It changes nothing if no slope is too steep.
fn trimmed(design: Design, heights: [Height], limit: Limit) -> List<Height> {
  is_free = design.plots.map(plot => not is_held(plot))
  (lowest, highest) = safe_bounds(design, is_free, limit)
  has_room = List.filled_by(cell_count, cell => is_free[cell] and lowest[cell] <= highest[cell])

  // A cell that has no room stays as it slumped, so it mustn't pass a bound on to other ground.
  (floors, ceilings) = safe_bounds(design, has_room, limit)

  // At the greatest height, a cell that has no room holds none of the others down.
  bounded: List<Height> = List.filled_by(cell_count, cell => {
    if has_room[cell] { heights[cell].clamp(floors[cell], ceilings[cell]) } else { max_height }
  })

  safe = capped(bounded, has_room, limit)
  List.filled_by(cell_count, cell => {
    if not is_free[cell] { return design.plots[cell].height }
    if has_room[cell] { safe[cell] } else { heights[cell] }
  })
}

fn upside_down(heights: [Height]) -> List<Height> { heights.map(height => max_height - height) }

// How low and how high each movable cell could be, given the heights of the held cells.
fn safe_bounds(design: Design, is_movable: [Bool], limit: Limit) -> (List<Height>, List<Height>) {
  lows: List<Height> = design.plots.map(plot => if is_held(plot) { plot.height } else { 0 })
  highs: List<Height> =
    design.plots.map(plot => if is_held(plot) { plot.height } else { max_height })

  // The lowest that a cell may be is the highest that it may be when the site is upside down.
  (upside_down(capped(upside_down(lows), is_movable, limit)), capped(highs, is_movable, limit))
}

// Lowers each movable cell just until it isn't too far above any of its neighbors.
fn capped(take heights: List<Height>, is_movable: [Bool], limit: Limit) -> List<Height> {
  var waiting = Deque<Cell>()
  for cell in 0..cell_count { waiting.push_back(cell) }
  while waiting.pop_front() is some(cell) {
    for other in neighbors[cell] {
      most = heights[cell] + allowed_drop(cell, other, limit)
      if not is_movable[other] or heights[other] <= most { continue }
      heights[other] = most
      waiting.push_back(other)
    }
  }

  heights
}

// A cell can be pushed both ways and end where it began, cutting off the changes beyond it. Those
// are dropped, which spoils no slope, since all that ground was safe and none beside it has moved.
fn joined_changes(before: [Plot], after: [Height], limit: Limit) -> List<Height> {
  require before.size == cell_count and after.size == cell_count
  claim spreads_from_steep(before, result, limit)
  claim every cell: Cell {
    result[cell] == before[cell].height or result[cell] == after[cell]
  }

  var heights: List<Height> = before.map(plot => plot.height), waiting = List<Cell>()
  spec var moved = Listed { cells: [] }
  for cell in 0..cell_count {
    if is_steep(before, cell, limit) { waiting.push(cell) }
  }

  while waiting.pop() is some(cell) {
    invariant are_changes(moved.cells, before, heights) and is_spreading(moved.cells, before, limit)
    invariant every other in waiting { may_move(other, moved.cells, before, limit) }
    invariant every i, height in heights { height == before[i].height or height == after[i] }

    if heights[cell] == after[cell] { continue }
    heights[cell] = after[cell]
    spec moved = Listed { cells: moved.cells + [cell] }
    waiting.extend(neighbors[cell])
  }

  heights
}
