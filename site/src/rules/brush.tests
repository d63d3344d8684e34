import ./designs { field_with, level_field }
import ./grid { cell_at }

const middle = cell_at(9, 9)

// The rises from the middle eastward, after one dab there.
fn rises_after(brush: Brush, take design: Design) -> List<Int> {
  brush.dab(edit design, middle)
  design.plots[middle..middle + 4].map(plot => plot.rise())
}

test "raising and lowering fade toward the rim" {
  expect rises_after(Brush { tool: :raise, radius: 2, strength: 100 }, level_field())
    == [100, 71, 13, 0]
  expect rises_after(Brush { tool: :lower, radius: 0, strength: 50 }, level_field())
    == [-50, 0, 0, 0]
}

test "nothing is dug below the datum" {
  brush = Brush { tool: :lower, radius: 0, strength: 200 }
  expect rises_after(brush, field_with([(9, 9, -1990)]))[0] == -2000
}

test "smoothing spreads a spike over its neighbors" {
  brush = Brush { tool: :smooth, radius: 2, strength: 100 }
  expect rises_after(brush, field_with([(9, 9, 800)])) == [700, 71, 0, 0]
}

test "smoothing a dent of a centimeter doesn't dig the ground around it" {
  var design = field_with([(9, 9, -1)])
  for _ in 0..20 {
    Brush { tool: :smooth, radius: 8, strength: 100 }.dab(edit design, middle)
  }

  expect design.plots.count(plot => plot.rise() != 0) <= 1
}

test "leveling and restoring stop at their goals" {
  mound = field_with([(9, 9, 80)])
  expect rises_after(Brush { tool: :level, radius: 0, strength: 100, level: 2030 }, mound)[0] == 30
  expect rises_after(Brush { tool: :restore, radius: 0, strength: 100 }, mound)[0] == 0
}

test "locking and closing are separate, and each has a tool that undoes it" {
  var design = level_field()
  Brush { tool: :lock, radius: 1, strength: 10 }.dab(edit design, middle)
  Brush { tool: :close, radius: 2, strength: 10 }.dab(edit design, middle)
  Brush { tool: :unlock, radius: 0, strength: 10 }.dab(edit design, middle)
  Brush { tool: :open, radius: 1, strength: 10 }.dab(edit design, middle)
  expect design.plots.count(plot => plot.is_locked) == 156 + 9 - 1
  expect design.plots.count(plot => plot.is_closed) == 21 - 9
}

type Near = Int where 7 <= it <= 11
type Rise = Int where -500 <= it <= 500

test "no brush favors cut or fill: it does to a hollow what it does to a mound" (
  changes: [(Near, Near, Rise)],
  radius: Radius,
  strength: Strength,
) {
  (tool, opposite) = each(
    (Tool.raise, Tool.lower),
    (Tool.smooth, Tool.smooth),
    (Tool.level, Tool.level),
    (Tool.restore, Tool.restore),
  )
  var mound = field_with(changes.map(((x, y, rise)) => (Int(x), Int(y), Int(rise))))
  var hollow = field_with(changes.map(((x, y, rise)) => (Int(x), Int(y), -Int(rise))))
  Brush { tool, radius, strength, level: 2030 }.dab(edit mound, middle)
  Brush { tool: opposite, radius, strength, level: 1970 }.dab(edit hollow, middle)
  for cell, plot in mound.plots { expect plot.rise() == -hollow.plots[cell].rise() }
}
