// The lines that the table and the CSV both list.
import csv
import ./exact
import ./grid { Cell, cell_count }
import ./plan { Haul, Plan, brought_to, taken_from }
import ./schedule {
  Square, by_square, hauled_between, hauled_from, hauled_to, mean_meters, movement_name, movements,
  square_of, total_in,
}

pub type Item = haul(from: Square, to: Square) | surplus(Square) | shortage(Square)

// A surplus or a shortage has no distance.
pub data Line { item: Item, volume: Int, distance: Int? = none }

spec fn Line.dug_in(self, square: Square) -> Int {
  match @item {
    :haul(from, _) | :surplus(from) if from == square => @volume
    else => 0
  }
}

spec fn Line.needed_in(self, square: Square) -> Int {
  match @item {
    :haul(_, to) | :shortage(to) if to == square => @volume
    else => 0
  }
}

spec fn listed(lines: [Line], item: Item) -> Int {
  lines.sum(line => if line.item == item { line.volume } else { 0 })
}

pub fn lines_of(plan: Plan) -> List<Line> {
  // Every unit that's dug in a square is listed, as a haul from it or as its surplus.
  claim every square: Square {
    result.sum(line => line.dug_in(square)) == total_in(plan.works.dug, square)
  }

  // Every unit of a square's fill is listed, as a haul to it or as its shortage.
  claim every square: Square {
    result.sum(line => line.needed_in(square)) == total_in(plan.works.needed, square)
  }

  // Earth is listed as going just where the plan takes it, and so never across a fence.
  claim every from: Square {
    every to: Square {
      listed(result, :haul(from, to)) == hauled_between(plan.hauls, from, to)
    }
  }

  // Only what the plan leaves over is listed as left over.
  claim every square: Square {
    listed(result, :surplus(square)) == total_in(plan.surplus, square)
  }

  claim every square: Square {
    listed(result, :shortage(square)) == total_in(plan.shortage, square)
  }

  hauled = movements(plan.hauls).map(it => Line {
    item: :haul(it.from, it.to),
    volume: it.volume,
    distance: mean_meters(it.hauls),
  })

  spare = by_square(plan.surplus).map((square, volume) => Line { item: :surplus(square), volume })
  lacking =
    by_square(plan.shortage).map((square, volume) => Line { item: :shortage(square), volume })

  prove every square: Square {
    has_totals(hauled, square, hauled_from(plan.hauls, square), hauled_to(plan.hauls, square), 0, 0)
  }

  prove every square: Square {
    has_totals(spare, square, 0, 0, total_in(plan.surplus, square), 0)
  }

  prove every square: Square {
    has_totals(lacking, square, 0, 0, 0, total_in(plan.shortage, square))
  }

  prove every from: Square {
    every to: Square {
      listed(hauled, :haul(from, to)) == hauled_between(plan.hauls, from, to)
        and listed(spare, :haul(from, to)) == 0
        and listed(lacking, :haul(from, to)) == 0
    }
  }

  prove every square: Square { adds_up(plan, square) } by { square_adds_up(plan, square) }
  hauled + spare + lacking
}

spec fn has_totals(
  lines: [Line],
  square: Square,
  sent: Int,
  brought: Int,
  surplus: Int,
  shortage: Int,
) -> Bool {
  lines.sum(line => line.dug_in(square)) == sent + surplus
    and lines.sum(line => line.needed_in(square)) == brought + shortage
    and listed(lines, :surplus(square)) == surplus
    and listed(lines, :shortage(square)) == shortage
}

spec fn adds_up(plan: Plan, square: Square) -> Bool {
  hauled_from(plan.hauls, square) + total_in(plan.surplus, square)
      == total_in(plan.works.dug, square)
    and hauled_to(plan.hauls, square) + total_in(plan.shortage, square)
      == total_in(plan.works.needed, square)
}

// A plan adds up at each cell, so it does in each square.
proof fn square_adds_up(plan: Plan, square: Square) {
  claim adds_up(plan, square)

  hauled_by_cell(plan.hauls, square)
  cells_add_up(plan, square, cell_count)
}

proof fn cells_add_up(plan: Plan, square: Square, count: Int) {
  require 0 <= count <= cell_count

  spec cells = range_list(0, count)
  claim cells.sum(cell => share(square, cell, taken_from(plan.hauls, cell)))
      + cells.sum(cell => share(square, cell, plan.surplus[cell]))
    == cells.sum(cell => share(square, cell, plan.works.dug[cell]))
  claim cells.sum(cell => share(square, cell, brought_to(plan.hauls, cell)))
      + cells.sum(cell => share(square, cell, plan.shortage[cell]))
    == cells.sum(cell => share(square, cell, plan.works.needed[cell]))

  if count > 0 { cells_add_up(plan, square, count - 1) }
}

proof fn hauled_by_cell(hauls: [Haul], square: Square) {
  claim hauled_from(hauls, square)
    == range_list(0, cell_count).sum(cell => share(square, cell, taken_from(hauls, cell)))
  claim hauled_to(hauls, square)
    == range_list(0, cell_count).sum(cell => share(square, cell, brought_to(hauls, cell)))

  haul = hauls.last() else return
  (cells, earlier) = (range_list(0, cell_count), hauls[..hauls.size - 1])
  hauled_by_cell(earlier, square)
  sum_differs_at(
    cells,
    haul.from(),
    cell => share(square, cell, taken_from(earlier, cell)),
    cell => share(square, cell, taken_from(hauls, cell)),
  )
  sum_differs_at(
    cells,
    haul.to(),
    cell => share(square, cell, brought_to(earlier, cell)),
    cell => share(square, cell, brought_to(hauls, cell)),
  )
}

// What a cell's volume adds to a square's total.
spec fn share(square: Square, cell: Cell, volume: Int) -> Int {
  if square_of(cell) == square { volume } else { 0 }
}

pub fn Line.name(self) -> Text {
  match @item {
    :haul(from, to) => movement_name(from, to)
    :surplus(square) => "Surplus at {square.name()}"
    :shortage(square) => "Shortage at {square.name()}"
  }
}

pub fn as_csv(plan: Plan) -> Text {
  var sheet = csv.Writer.for_people(',')
  sheet.write_row(["Item", "From", "To", "Compacted volume (m3)", "Distance (m)"])
  for line in lines_of(plan) { sheet.write_row(line.cells()) }
  sheet.take_text()
}

fn Line.cells(self) -> List<Text> {
  volume = exact.hundredths_text(@volume)
  distance = @distance.map(meters => "{meters}") else ""
  match @item {
    :haul(from, to) => ["Haul", from.name(), to.name(), volume, distance]
    :surplus(square) => ["Surplus", square.name(), "", volume, distance]
    :shortage(square) => ["Shortage", "", square.name(), volume, distance]
  }
}
