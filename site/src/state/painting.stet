// The brush, where it is, and the stroke that it's painting.
import ../rules/brush { Brush, Radius, Strength, Tool }
import ../rules/grid { Cell, cell_at, cells_toward, column_of, nearest_cell, row_of }
import ./studio

pub var brush = Brush { tool: :lower, radius: 3, strength: 100 }
pub var cursor: Cell = cell_at(15, 13)

// On the model, a stroke can begin in the sky or pass through it, where it paints nothing.
var is_off_ground = false

pub fn choose(tool: Tool) {
  studio.end_stroke()
  @brush.tool = tool
}

pub fn set_radius(radius: Radius) { @brush.radius = radius }
pub fn set_strength(strength: Strength) { @brush.strength = strength }

// `cell` is none if the stroke begins off the model.
pub fn press(cell: Cell?) {
  (@brush.level, @is_off_ground) = (none, true)
  studio.begin_stroke()
  move_to(cell else return)
}

// A stroke that begins off site has no level until it reaches some ground.
fn dab(cell: Cell) {
  plot = studio.design.plots[cell]
  if @brush.level is none and plot.is_on_site() { @brush.level = plot.height }
  studio.dab(@brush, cell)
}

// A quick drag dabs each cell on its way, so that a fence has no gaps.
pub fn move_to(cell: Cell) {
  if studio.is_painting {
    way: List<Cell> = if @is_off_ground { [cell] } else { cells_toward(@cursor, cell) }
    for passed in way { dab(passed) }
  }

  (@cursor, @is_off_ground) = (cell, false)
}

pub fn leave_ground() { @is_off_ground = true }

pub fn move_by(east: Int, south: Int) {
  move_to(nearest_cell(column_of(@cursor) + east, row_of(@cursor) + south))
}

// A brush that's held still goes on working, after a pause that lets a click be a single dab.
task keep_dabbing {
  run while studio.is_painting and not @is_off_ground
  restart on @cursor

  await sleep(250ms)
  loop {
    dab(@cursor)
    await sleep(80ms)
  }
}

// A key or a button that's let go in another window is never reported.
task end_stroke_on_leaving {
  loop {
    await Window.wait_for(["blur"])
    studio.end_stroke()
  }
}
