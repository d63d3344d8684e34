// The last stage of easing, which keeps only the changes that do some good. A patch is a group of
// moved cells that touch each other.
import ./design { Height, Plot }
import ./grid { Cell, cell_count, neighbors }
import ./room { Terms }
import ./slopes { Limit, allowed_drop, is_steep, steep_cells }

// The cells that moved can be listed so that each was worth moving, or touches an earlier one.
pub spec fn spreads_from_mended(before: [Plot], after: [Height], limit: Limit) -> Bool {
  any moved: Listed {
    are_changes(moved.cells, before, after) and every i, cell in moved.cells {
      is_worth_moving(cell, before, after, limit) or touches(cell, moved.cells[..i])
    }
  }
}

// A proof's list has no limit on its size, so `any` only reaches it inside spec data.
spec data Listed { cells: List<Cell> }

spec fn are_changes(moved: [Cell], before: [Plot], after: [Height]) -> Bool {
  before.size == cell_count
    and after.size == cell_count
    and every cell: Cell { moved.has(cell) == (after[cell] != before[cell].height) }
}

spec fn touches(cell: Cell, others: [Cell]) -> Bool {
  any other in others { neighbors[other].has(cell) }
}

spec fn is_worth_moving(cell: Cell, before: [Plot], after: [Height], limit: Limit) -> Bool {
  is_steep(before, cell, limit)
    and (is_made_safe(cell, before, after, limit)
      or any other in neighbors[cell] { is_made_safe(other, before, after, limit) })
}

spec fn is_made_safe(cell: Cell, before: [Plot], after: [Height], limit: Limit) -> Bool {
  is_steep(before, cell, limit) and every other in neighbors[cell] {
    not before[other].is_on_site()
      or (after[cell] - after[other]).abs() <= allowed_drop(cell, other, limit)
  }
}

// A patch is useful if one of its steep cells is made safe, or touches a cell that is.
// Dropping a whole patch spoils no slope, since no ground beside it has moved.
pub fn drop_useless_patches(terms: Terms, after: [Height]) -> List<Height> {
  proved require terms.are_met(after)
  claim spreads_from_mended(terms.plots, result, terms.limit)
  claim every cell: Cell {
    result[cell] == terms.plots[cell].height or result[cell] == after[cell]
  }

  // Each slope is as it was, or as it is in `after`.
  claim every a: Cell {
    every b in neighbors[a] {
      (result[a] == after[a] and result[b] == after[b])
        or (result[a] == terms.plots[a].height and result[b] == terms.plots[b].height)
    }
  }

  (before, limit) = (terms.plots, terms.limit)
  steep = steep_cells(before, limit)
  is_mended = List.filled_by(cell_count, cell => steep[cell] and not terms.may_stay_steep[cell])
  starts = List.filled_by(cell_count, cell => {
    steep[cell] and (is_mended[cell] or neighbors[cell].any(other => is_mended[other]))
  })

  var heights: List<Height> = before.map(plot => plot.height), waiting = List<Cell>()
  spec var moved = Listed { cells: [] }
  for cell in 0..cell_count {
    invariant every it: Cell { waiting.has(it) == (it < cell and starts[it]) }

    if starts[cell] { waiting.push(cell) }
  }

  while waiting.pop() is some(cell) {
    invariant are_changes(moved.cells, before, heights)
    invariant every i, it in moved.cells { starts[it] or touches(it, moved.cells[..i]) }
    invariant every it in waiting { starts[it] or touches(it, moved.cells) }
    invariant every i, height in heights { height == before[i].height or height == after[i] }
    invariant every it: Cell {
      not starts[it] or heights[it] == after[it] or waiting.has(it)
    }

    invariant every it: Cell {
      heights[it] == before[it].height
        or every other in neighbors[it] { heights[other] == after[other] or waiting.has(other) }
    }

    if heights[cell] == after[cell] { continue }
    heights[cell] = after[cell]
    spec moved = Listed { cells: moved.cells + [cell] }
    waiting.extend(neighbors[cell])
  }

  // A cell that's mended stays so, since no patch that eased one of its slopes has been dropped.
  proof grid.are_mutual(neighbors)
  prove every cell: Cell {
    if is_mended[cell] { is_made_safe(cell, before, after, limit) }
  }

  prove every cell: Cell {
    if is_mended[cell] { is_made_safe(cell, before, heights, limit) }
  }

  prove every cell: Cell {
    if starts[cell] { is_worth_moving(cell, before, heights, limit) }
  }

  heights
}
