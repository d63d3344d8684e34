// Which ground is too steep.
import ./design { Height, Plot }
import ./grid { Cell, cell_count, neighbors, step_meters }

// The steepest slope allowed, as the n of "1 in n".
pub type Limit = Int where 2 <= it <= 5

// The most centimeters by which two neighbors may differ.
pub fn allowed_drop(a: Cell, b: Cell, limit: Limit) -> Int {
  claim every drop: Height {
    (drop <= result) == (drop * limit <= step_meters(a, b) * 100)
  }

  step_meters(a, b) * 100 / limit
}

// No slope to a cell that's off site counts.
pub fn drop_between(a: Plot, b: Plot) -> Int {
  if a.is_on_site() and b.is_on_site() { (a.height - b.height).abs() } else { 0 }
}

pub fn is_steep(plots: [Plot], cell: Cell, limit: Limit) -> Bool {
  neighbors[cell].any(
    other => drop_between(plots[cell], plots[other]) > allowed_drop(cell, other, limit)
  )
}

pub fn steep_cells(plots: [Plot], limit: Limit) -> List<Bool> {
  List.filled_by(cell_count, cell => is_steep(plots, cell, limit))
}

// The rise over the run, toward whichever neighbor makes it greatest.
pub fn gradient(plots: [Plot], cell: Cell) -> F64 {
  var steepest = 0.0
  for other in neighbors[cell] {
    drop = F64(drop_between(plots[cell], plots[other]))
    steepest = max(steepest, drop / F64(step_meters(cell, other) * 100))
  }

  steepest
}
