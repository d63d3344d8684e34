// Which ground is too steep.
import ./design { Height }
import ./grid { Cell, cell_count, neighbors, step_meters }

// The steepest slope allowed, as the n of "1 in n".
pub type Limit = Int where 2 <= it <= 5

// The most centimeters by which two neighbors may differ.
pub fn allowed_drop(a: Cell, b: Cell, limit: Limit) -> Int {
  claim every drop: Height {
    (drop <= result) == (drop * limit <= step_meters(a, b) * 100)
  }

  step_meters(a, b) * 100 / limit
}

pub fn is_steep(heights: [Height], cell: Cell, limit: Limit) -> Bool {
  neighbors[cell].any(
    other => (heights[cell] - heights[other]).abs() > allowed_drop(cell, other, limit)
  )
}

pub fn steep_cells(heights: [Height], limit: Limit) -> List<Bool> {
  List.filled_by(cell_count, cell => is_steep(heights, cell, limit))
}

// The rise over the run, toward whichever neighbor makes it greatest.
pub fn gradient(heights: [Height], cell: Cell) -> F64 {
  var steepest = 0.0
  for other in neighbors[cell] {
    drop = F64((heights[cell] - heights[other]).abs())
    steepest = max(steepest, drop / F64(step_meters(cell, other) * 100))
  }

  steepest
}
