// What each tool does to the ground under it.
import ./design { Design, Height, Plot, max_height }
import ./grid { Cell, cell_count, column_of, neighbors, row_of }

pub type Tool = raise | lower | smooth | level | restore | lock | unlock | close | open

// How many cells the brush reaches on each side of the one that it's on.
pub type Radius = Int where 0 <= it <= 8

// The most centimeters by which one dab raises or lowers the ground.
pub type Strength = Int where 10 <= it <= 200

// `level` is the height that the tool of that name works toward. Without one, it does nothing.
pub data Brush { tool: Tool, radius: Radius, strength: Strength, level: Height? = none }

// Only Unlock takes off a lock, and only Reopen takes off a closure.
spec fn Tool.spares(self, was: Plot, now: Plot) -> Bool {
  (self == :unlock or now.is_locked or not was.is_locked)
    and (self == :open or now.is_closed or not was.is_closed)
}

pub fn Brush.dab(self, edit design: Design, center: Cell) {
  // Whatever the tool, locked cells never change height, and the survey is never altered.
  claim every cell, was in old design.plots {
    design.plots[cell].surveyed == was.surveyed
      and (not was.is_locked or design.plots[cell].height == was.height)
  }

  // Nor can a dab free a cell for the next one, or for a truck, unless that's what the tool is for.
  claim every cell, was in old design.plots { @tool.spares(was, design.plots[cell]) }

  match @tool {
    :lock | :unlock | :close | :open => @mark(edit design, center)
    else => design.reshape(@shaped(design, center))
  }
}

fn Brush.mark(self, edit design: Design, center: Cell) {
  require @tool is :lock | :unlock | :close | :open
  claim every cell, was in old design.plots {
    design.plots[cell].surveyed == was.surveyed and design.plots[cell].height == was.height
  }

  claim every cell, was in old design.plots { @tool.spares(was, design.plots[cell]) }

  for cell in 0..cell_count {
    if not @covers(center, cell) { continue }
    if @tool is :lock | :unlock {
      design.set_locked(cell, @tool == :lock)
    } else {
      design.set_closed(cell, @tool == :close)
    }
  }
}

pub fn Brush.covers(self, center: Cell, cell: Cell) -> Bool { @weight(center, cell) > 0.0 }

// Falls from 1 at the center to 0 at the rim, so that a dab leaves no step.
fn Brush.weight(self, center: Cell, cell: Cell) -> F64 {
  (east, south) = (F64(column_of(cell) - column_of(center)), F64(row_of(cell) - row_of(center)))
  reach = F64(@radius) + 0.5
  closeness = max(1.0 - (east * east + south * south) / (reach * reach), 0.0)
  closeness * closeness
}

fn Brush.shaped(self, design: Design, center: Cell) -> List<Height> {
  List.filled_by(cell_count, cell => {
    height = design.plots[cell].height
    if not @covers(center, cell) { return height }
    change = (@goal(design.plots, cell) - height).clamp(-@strength, @strength)
    (F64(height) + F64(change) * @weight(center, cell)).round().to_int_clamped(0, max_height)
  })
}

// The height that the tool pulls a cell toward.
fn Brush.goal(self, plots: [Plot], cell: Cell) -> Int {
  match @tool {
    :raise => max_height
    :lower => 0
    // The neighbors' average is rounded toward the cell's own height, so it favors neither way.
    // A neighbor that's off site can't matter, since this cell is then locked and keeps its height.
    :smooth => plots[cell].height
      + neighbors[cell].sum(other => plots[other].height - plots[cell].height)
        / neighbors[cell].size
    :level => @level else plots[cell].height
    :restore => plots[cell].surveyed
    :lock | :unlock | :close | :open => plots[cell].height
  }
}
