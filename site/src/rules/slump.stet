// The second stage of easing, in which earth slides from cell to cell. It's in floating point, and
// nothing is proved of it. It only proposes heights, which the next stage fits to the terms.
import ./design { Height, max_height }
import ./grid {
  Cell, are_neighbors, cell_at, cell_count, cell_meters, column_of, columns, row_of, rows,
}
import ./room { Terms, is_held }
import ./slopes { Limit, allowed_drop }

const max_sweeps = 1500

// Slumping a little past the limit leaves room for rounding, and for balancing the earth later.
const share_of_limit = 0.92
const settled_centimeters = 1.0

// The knight's moves make a slumped heap round, where neighbors alone would make it an octagon.
const directions = [(1, 0), (0, 1), (1, 1), (-1, 1), (2, 1), (1, 2), (-1, 2), (-2, 1)]

// Two cells, the most that they may differ by once they've given way, and how much of any excess
// each one gives up.
data Pair { a: Cell, b: Cell, drop: F64, a_share: F64, b_share: F64, has_given_way: Bool = false }

// For each cell, `loose_toward` has the neighbors to which its slope has given way.
// `has_spread` says whether any slope first gave way in this sweep.
type Slump {
  heights: List<F64>,
  loose_toward: List<List<Cell>>,
  limit: Limit,
  has_spread: Bool = false,
}

pub fn slump_toward(terms: Terms) -> List<Height> {
  var pairs = movable_pairs(terms)
  var slump = Slump {
    heights: terms.plots.map(plot => F64(plot.height)),
    loose_toward: List.filled(cell_count, List<Cell>()),
    limit: terms.limit,
  }

  // Ground that lies between held cells may never settle.
  for _ in 0..max_sweeps {
    if slump.sweep(edit pairs) < settled_centimeters { break }
  }

  slump.heights.map(height => height.round().to_int_clamped(0, max_height))
}

// Returns the greatest excess that it found.
fn Slump.sweep(edit self, edit pairs: List<Pair>) -> F64 {
  var worst = 0.0
  @has_spread = false
  for edit pair in pairs {
    difference = @heights[pair.a] - @heights[pair.b]
    if difference.abs() <= pair.drop { continue }
    if not pair.has_given_way { pair.has_given_way = @try_to_loosen(pair.a, pair.b) }
    if not pair.has_given_way { continue }
    excess = if difference > 0.0 { difference - pair.drop } else { difference + pair.drop }
    @heights[pair.a] -= excess * pair.a_share
    @heights[pair.b] += excess * pair.b_share
    worst = max(worst, excess.abs())
  }

  worst
}

// A slope gives way only when it's over the limit, and a knight's move only when two slopes that
// lead from one end of it to the other have.
fn Slump.try_to_loosen(edit self, a: Cell, b: Cell) -> Bool {
  if not are_neighbors(a, b) {
    // These only round the heap, so the search is skipped once the slump has stopped spreading.
    return @has_spread and @loose_toward[a].any(middle => @loose_toward[b].has(middle))
  }

  if (@heights[a] - @heights[b]).abs() <= F64(allowed_drop(a, b, @limit)) { return false }
  @loose_toward[a].push(b)
  @loose_toward[b].push(a)
  @has_spread = true
  true
}

// Nothing is gained by a slump between two cells that will both stay steep.
fn movable_pairs(terms: Terms) -> List<Pair> {
  shares = terms.plots.map(plot => if is_held(plot) { 0.0 } else { 0.5 })
  var pairs = List<Pair>()
  for (east, south) in directions {
    drop = F64(east).hypot(F64(south)) * F64(cell_meters * 100) / F64(terms.limit) * share_of_limit
    for a in 0..cell_count {
      (column, row) = (column_of(a) + east, row_of(a) + south)
      if not (0 <= column < columns and row < rows) { continue }
      b = cell_at(column, row)
      if terms.may_stay_steep[a] and terms.may_stay_steep[b] { continue }
      if shares[a] + shares[b] > 0.0 {
        pairs.push(Pair { a, b, drop, a_share: shares[a], b_share: shares[b] })
      }
    }
  }

  pairs
}
