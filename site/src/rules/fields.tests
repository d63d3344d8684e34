// Small designs for tests, whose answers can be worked out by hand.
import ./design { Design, Sample }
import ./earthworks { Earthworks }
import ./flow
import ./grid { cell_at, cell_count }
import ./matching { checked_plan }
import ./plan { Plan }

// Level pasture, 20 m above the datum.
pub fn level_field() -> Design {
  Design(List.filled(cell_count, Sample { cover: :pasture, height: 2000 }))
}

// Each change is a column, a row, and how many centimeters to raise that cell by.
pub fn field_with(changes: [(Int, Int, Int)]) -> Design {
  var design = level_field()
  var heights = design.heights()
  for (column, row, rise) in changes { heights[cell_at(column, row)] = 2000 + rise }
  design.reshape(heights)
  design
}

// The plan that the page would show.
pub fn best_plan(works: Earthworks) -> Plan {
  checked_plan(works, flow.propose(works)) else panic("the flow's proposal failed its check")
}
