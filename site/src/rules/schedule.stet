// A plan has a thousand or so hauls from cell to cell. For people to read, they're gathered by the
// squares of the map's grid, which have names such as D4.
import csv
import ./earthworks { Volume }
import ./grid { Cell, cell_count, column_of, row_of }
import ./plan { Haul, Plan }
import ./routes { meters_along }

pub const square_cells = 4

pub data Square { east: Int, south: Int }

pub fn square_of(cell: Cell) -> Square {
  Square { east: column_of(cell) / square_cells, south: row_of(cell) / square_cells }
}

pub fn letter(east: Int) -> Char { Char(u8(Int('A') + east)) }

pub fn Square.name(self) -> Text { "{letter(@east)}{@south + 1}" }

// All the hauls from one square to another.
pub data Movement { from: Square, to: Square, volume: Int = 0, hauls: List<Haul> = [] }

pub fn Movement.name(self) -> Text { "{@from.name()} to {@to.name()}" }

pub fn movements(hauls: [Haul]) -> List<Movement> {
  claim result.sum(it => it.volume) == hauls.sum(it => it.volume)

  var gathered = Map<(Square, Square), Movement>()
  for haul in hauls {
    (from, to) = (square_of(haul.from()), square_of(haul.to()))
    edit movement = gathered.get_or_insert((from, to), Movement { from, to })
    movement.volume += haul.volume
    movement.hauls.push(haul)
  }

  gathered.values().sorted_by(it => -it.volume)
}

// Volume times distance, which is what the matching makes as small as it can.
pub fn haulage(hauls: [Haul]) -> Int { hauls.sum(haul => haul.volume * meters_along(haul.route)) }

// How far a unit of earth goes on average, to the nearest meter.
pub fn mean_meters(hauls: [Haul]) -> Int {
  volume = hauls.sum(haul => haul.volume)
  if volume == 0 { 0 } else { (haulage(hauls) + volume / 2) / volume }
}

// Adds up a plan's surplus or its shortage, for each square that has any.
pub fn by_square(volumes: [Volume]) -> Map<Square, Int> {
  require volumes.size == cell_count
  claim result.values().sum() == volumes.sum()

  var totals = Map<Square, Int>()
  for cell, volume in volumes {
    if volume > 0 { totals.get_or_insert(square_of(cell), 0) += volume }
  }

  totals
}

// Nobody can paint to the last cubic meter, so a hundredth of what's placed is near enough.
pub fn is_balanced(plan: Plan) -> Bool {
  (plan.surplus.sum() + plan.shortage.sum()) * 100 <= plan.placed()
}

pub fn as_csv(plan: Plan) -> Text {
  var sheet = csv.Writer.for_people(',')
  sheet.write_row(["Item", "From", "To", "Compacted volume (m3)", "Distance (m)"])
  for it in movements(plan.hauls) {
    sheet.write_row([
      "Haul",
      it.from.name(),
      it.to.name(),
      exact(it.volume),
      "{mean_meters(it.hauls)}",
    ])
  }

  for square, volume in by_square(plan.surplus) {
    sheet.write_row(["Surplus", square.name(), "", exact(volume), ""])
  }

  for square, volume in by_square(plan.shortage) {
    sheet.write_row(["Shortage", "", square.name(), exact(volume), ""])
  }

  sheet.take_text()
}

fn exact(volume: Int) -> Text { "{volume / 100}.{(volume % 100).zero_pad(2)}" }
