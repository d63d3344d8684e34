// Lets steep ground slump, as loose earth would, until it's within the limit wherever there's room.
import ./design { Design, Height, Plot, max_height }
import ./grid {
  Cell, are_neighbors, cell_at, cell_count, cell_meters, column_of, columns, neighbors, row_of,
  rows,
}
import ./room { Room, Terms, is_held }
import ./slopes { Limit, allowed_drop, drop_between, is_steep, steep_cells }

const max_sweeps = 1500

// Slumping a little past the limit leaves room for rounding, and for balancing the earth later.
const share_of_limit = 0.92
const settled_centimeters = 1.0

// The knight's moves make a slumped heap round, where neighbors alone would make it an octagon.
const directions = [(1, 0), (0, 1), (1, 1), (-1, 1), (2, 1), (1, 2), (-1, 2), (-2, 1)]

// Two cells, the most that they may differ by once they've given way, and how much of any excess
// each one gives up.
data Pair { a: Cell, b: Cell, drop: F64, a_share: F64, b_share: F64, has_given_way: Bool = false }

pub fn ease(edit design: Design, limit: Limit) {
  claim every cell, was in old design.plots {
    if was.is_locked or was.is_closed { design.plots[cell] == was }
  }

  claim every cell, was in old design.plots { design.plots[cell].is_reshaped_from(was) }

  // No safe slope is made too steep, and no steep one steeper.
  claim every a: Cell {
    every b in neighbors[a] {
      drop_between(design.plots[a], design.plots[b])
        <= max(allowed_drop(a, b, limit), drop_between(old design.plots[a], old design.plots[b]))
    }
  }

  // Each patch of cells that move has one that was too steep, and makes that or a neighbor safe.
  claim spreads_from_mended((old design).plots, design.heights(), limit)

  room = Room(design.plots, limit)
  eased = room.trimmed(slumped(room.terms))
  proof room.terms.spoil_no_slope(eased)
  design.reshape(useful_changes(room.terms, eased))
}

// The cells that moved can be listed so that each was worth moving, or touches an earlier one.
spec fn spreads_from_mended(before: [Plot], after: [Height], limit: Limit) -> Bool {
  any moved: Listed {
    are_changes(moved.cells, before, after) and every i, cell in moved.cells {
      is_worth_moving(cell, before, after, limit) or touches(cell, moved.cells[..i])
    }
  }
}

// A proof's list has no limit on its size, so `any` only reaches it inside spec data.
spec data Listed { cells: List<Cell> }

spec fn are_changes(moved: [Cell], before: [Plot], after: [Height]) -> Bool {
  before.size == cell_count
    and after.size == cell_count
    and every cell: Cell { moved.has(cell) == (after[cell] != before[cell].height) }
}

spec fn touches(cell: Cell, others: [Cell]) -> Bool {
  any other in others { neighbors[other].has(cell) }
}

spec fn is_worth_moving(cell: Cell, before: [Plot], after: [Height], limit: Limit) -> Bool {
  is_steep(before, cell, limit)
    and (is_made_safe(cell, before, after, limit)
      or any other in neighbors[cell] { is_made_safe(other, before, after, limit) })
}

spec fn is_made_safe(cell: Cell, before: [Plot], after: [Height], limit: Limit) -> Bool {
  is_steep(before, cell, limit) and every other in neighbors[cell] {
    not before[other].is_on_site()
      or (after[cell] - after[other]).abs() <= allowed_drop(cell, other, limit)
  }
}

// For each cell, `loose_toward` has the neighbors to which its slope has given way.
// `has_spread` says whether any slope first gave way in this sweep.
type Slump {
  heights: List<F64>,
  loose_toward: List<List<Cell>>,
  limit: Limit,
  has_spread: Bool = false,
}

fn slumped(terms: Terms) -> List<Height> {
  var pairs = movable_pairs(terms)
  var slump = Slump {
    heights: terms.plots.map(plot => F64(plot.height)),
    loose_toward: List.filled(cell_count, List<Cell>()),
    limit: terms.limit,
  }

  // Ground that lies between held cells may never settle.
  for _ in 0..max_sweeps {
    if slump.sweep(edit pairs) < settled_centimeters { break }
  }

  slump.heights.map(height => height.round().to_int_clamped(0, max_height))
}

// Returns the greatest excess that it found.
fn Slump.sweep(edit self, edit pairs: List<Pair>) -> F64 {
  var worst = 0.0
  @has_spread = false
  for edit pair in pairs {
    difference = @heights[pair.a] - @heights[pair.b]
    if difference.abs() <= pair.drop { continue }
    if not pair.has_given_way { pair.has_given_way = @try_to_loosen(pair.a, pair.b) }
    if not pair.has_given_way { continue }
    excess = if difference > 0.0 { difference - pair.drop } else { difference + pair.drop }
    @heights[pair.a] -= excess * pair.a_share
    @heights[pair.b] += excess * pair.b_share
    worst = max(worst, excess.abs())
  }

  worst
}

// A slope gives way only when it's over the limit, and a knight's move only when two slopes that
// lead from one end of it to the other have.
fn Slump.try_to_loosen(edit self, a: Cell, b: Cell) -> Bool {
  if not are_neighbors(a, b) {
    // These only round the heap, so the search is skipped once the slump has stopped spreading.
    return @has_spread and @loose_toward[a].any(middle => @loose_toward[b].has(middle))
  }

  if (@heights[a] - @heights[b]).abs() <= F64(allowed_drop(a, b, @limit)) { return false }
  @loose_toward[a].push(b)
  @loose_toward[b].push(a)
  @has_spread = true
  true
}

// Nothing is gained by a slump between two cells that will both stay steep.
fn movable_pairs(terms: Terms) -> List<Pair> {
  shares = terms.plots.map(plot => if is_held(plot) { 0.0 } else { 0.5 })
  var pairs = List<Pair>()
  for (east, south) in directions {
    drop = F64(east).hypot(F64(south)) * F64(cell_meters * 100) / F64(terms.limit) * share_of_limit
    for a in 0..cell_count {
      (column, row) = (column_of(a) + east, row_of(a) + south)
      if not (0 <= column < columns and row < rows) { continue }
      b = cell_at(column, row)
      if terms.may_stay_steep[a] and terms.may_stay_steep[b] { continue }
      if shares[a] + shares[b] > 0.0 {
        pairs.push(Pair { a, b, drop, a_share: shares[a], b_share: shares[b] })
      }
    }
  }

  pairs
}

// Keeps each patch of changes that has a steep cell which is made safe, or touches one that is.
// Dropping a whole patch spoils no slope, since no ground beside it has moved.
fn useful_changes(terms: Terms, after: [Height]) -> List<Height> {
  proved require terms.are_met(after)
  claim spreads_from_mended(terms.plots, result, terms.limit)
  claim every cell: Cell {
    result[cell] == terms.plots[cell].height or result[cell] == after[cell]
  }

  // Each slope is as it was, or as it is in `after`.
  claim every a: Cell {
    every b in neighbors[a] {
      (result[a] == after[a] and result[b] == after[b])
        or (result[a] == terms.plots[a].height and result[b] == terms.plots[b].height)
    }
  }

  (before, limit) = (terms.plots, terms.limit)
  steep = steep_cells(before, limit)
  is_mended = List.filled_by(cell_count, cell => steep[cell] and not terms.may_stay_steep[cell])
  starts = List.filled_by(cell_count, cell => {
    steep[cell] and (is_mended[cell] or neighbors[cell].any(other => is_mended[other]))
  })

  var heights: List<Height> = before.map(plot => plot.height), waiting = List<Cell>()
  spec var moved = Listed { cells: [] }
  for cell in 0..cell_count {
    invariant every it: Cell { waiting.has(it) == (it < cell and starts[it]) }

    if starts[cell] { waiting.push(cell) }
  }

  while waiting.pop() is some(cell) {
    invariant are_changes(moved.cells, before, heights)
    invariant every i, it in moved.cells { starts[it] or touches(it, moved.cells[..i]) }
    invariant every it in waiting { starts[it] or touches(it, moved.cells) }
    invariant every i, height in heights { height == before[i].height or height == after[i] }
    invariant every it: Cell {
      not starts[it] or heights[it] == after[it] or waiting.has(it)
    }

    invariant every it: Cell {
      heights[it] == before[it].height
        or every other in neighbors[it] { heights[other] == after[other] or waiting.has(other) }
    }

    if heights[cell] == after[cell] { continue }
    heights[cell] = after[cell]
    spec moved = Listed { cells: moved.cells + [cell] }
    waiting.extend(neighbors[cell])
  }

  // A cell that's mended stays so, since no patch that eased one of its slopes has been dropped.
  proof grid.are_mutual(neighbors)
  prove every cell: Cell {
    if is_mended[cell] { is_made_safe(cell, before, after, limit) }
  }

  prove every cell: Cell {
    if is_mended[cell] { is_made_safe(cell, before, heights, limit) }
  }

  prove every cell: Cell {
    if starts[cell] { is_worth_moving(cell, before, heights, limit) }
  }

  heights
}
