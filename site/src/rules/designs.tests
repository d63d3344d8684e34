// Designs and plans that the tests share.
import ./design { Design, Height, Sample }
import ./earthworks { Earthworks }
import ./easing { ease }
import ./flow
import ./grid { Cell, cell_at, cell_count, cells_toward }
import ./matching { checked_plan }
import ./plan { Plan }
import ./sites { Site }

// Level pasture, 20 m above the datum.
pub fn level_field() -> Design {
  Design(List.filled(cell_count, Sample { cover: :pasture, height: 2000 }))
}

// Level ground at the same height, but for these cells, which are off site.
pub fn field_without(gaps: [Cell]) -> Design {
  Design(List.filled_by(cell_count, cell => {
    if gaps.has(cell) {
      Sample { cover: :off_site, height: 0 }
    } else {
      Sample { cover: :ground, height: 2000 }
    }
  }))
}

// Each change is a column, a row, and how many centimeters to raise that cell by.
pub fn field_with(changes: [(Int, Int, Int)]) -> Design {
  var design = level_field()
  var heights = design.heights()
  for (column, row, rise) in changes { heights[cell_at(column, row)] = 2000 + rise }
  design.reshape(heights)
  design
}

pub fn moved_cells(before: [Height], after: [Height]) -> List<Cell> {
  var moved = List<Cell>()
  for cell in 0..cell_count {
    if before[cell] != after[cell] { moved.push(cell) }
  }

  moved
}

// Closes the ground in a straight line from each post to the next.
pub fn fence(edit design: Design, posts: [Cell]) {
  design.set_closed(posts[0], true)
  for i in 1..posts.size {
    for cell in cells_toward(posts[i - 1], posts[i]) { design.set_closed(cell, true) }
  }
}

// A whole site's work, with a fence for hauls to go round, and one that cuts off the west.
pub fn eased_and_fenced(site: Site) -> Design {
  var design = site.surveyed()
  ease(edit design, 4)
  fence(edit design, [cell_at(19, 5), cell_at(16, 21)])
  fence(edit design, [cell_at(5, 0), cell_at(8, 31)])
  design
}

// The plan that the page would show.
pub fn best_plan(works: Earthworks) -> Plan {
  checked_plan(works, flow.propose(works)) else panic("the flow's proposal failed its check")
}
