// A plan has a thousand or so hauls from cell to cell. For people to read, they're gathered by the
// squares of the map's grid, which have names such as D4.
import ./earthworks { Volume }
import ./grid { Cell, cell_count, column_of, row_of }
import ./plan { Haul, Plan }
import ./routes { meters_along }

pub const square_cells = 4

pub data Square { east: Int, south: Int }

pub fn square_of(cell: Cell) -> Square {
  Square { east: column_of(cell) / square_cells, south: row_of(cell) / square_cells }
}

pub fn letter(east: Int) -> Char { Char(u8(Int('A') + east)) }

pub fn Square.name(self) -> Text { "{letter(@east)}{@south + 1}" }

pub spec fn total_in(volumes: [Volume], square: Square) -> Int {
  require volumes.size == cell_count

  range_list(0, cell_count).sum(cell => if square_of(cell) == square { volumes[cell] } else { 0 })
}

pub spec fn hauled_from(hauls: [Haul], square: Square) -> Int {
  hauls.sum(haul => if square_of(haul.from()) == square { haul.volume } else { 0 })
}

pub spec fn hauled_to(hauls: [Haul], square: Square) -> Int {
  hauls.sum(haul => if square_of(haul.to()) == square { haul.volume } else { 0 })
}

pub spec fn hauled_between(hauls: [Haul], from: Square, to: Square) -> Int {
  hauls.sum(haul => if square_of(haul.from()) == from and square_of(haul.to()) == to {
    haul.volume
  } else {
    0
  })
}

// All the hauls from one square to another.
pub data Movement { from: Square, to: Square, volume: Int = 0, hauls: List<Haul> = [] }

// A movement's line in the table has this name too, which is how tracing finds one from the other.
pub fn movement_name(from: Square, to: Square) -> Text { "{from.name()} to {to.name()}" }

pub fn Movement.name(self) -> Text { movement_name(@from, @to) }

spec fn Movement.is_among(self, hauls: [Haul]) -> Bool {
  @hauls.size > 0
    and @volume == @hauls.sum(haul => haul.volume)
    and (every haul in @hauls {
      hauls.has(haul) and square_of(haul.from()) == @from and square_of(haul.to()) == @to
    })
}

pub fn movements(hauls: [Haul]) -> List<Movement> {
  claim result.sum(it => it.volume) == hauls.sum(it => it.volume)
  claim every square: Square {
    result.sum(it => if it.from == square { it.volume } else { 0 }) == hauled_from(hauls, square)
  }

  claim every square: Square {
    result.sum(it => if it.to == square { it.volume } else { 0 }) == hauled_to(hauls, square)
  }

  claim every source: Square {
    every goal: Square {
      result.sum(it => if it.from == source and it.to == goal { it.volume } else { 0 })
        == hauled_between(hauls, source, goal)
    }
  }

  // The arrows are drawn from these, so gathering mustn't make up a route, misfile one or drop one.
  claim every movement in result { movement.is_among(hauls) }

  var gathered = Map<(Square, Square), Movement>()
  for done, haul in hauls {
    invariant every ends, it in gathered { ends == (it.from, it.to) and it.is_among(hauls) }
    invariant gathered.values().sum(it => it.volume) == hauls[..done].sum(it => it.volume)
    invariant every square: Square {
      gathered.values().sum(it => if it.from == square { it.volume } else { 0 })
        == hauled_from(hauls[..done], square)
    }

    invariant every square: Square {
      gathered.values().sum(it => if it.to == square { it.volume } else { 0 })
        == hauled_to(hauls[..done], square)
    }

    invariant every source: Square {
      every goal: Square {
        gathered.values().sum(it => if it.from == source and it.to == goal { it.volume } else { 0 })
          == hauled_between(hauls[..done], source, goal)
      }
    }

    (from, to) = (square_of(haul.from()), square_of(haul.to()))
    edit movement = gathered.get_or_insert((from, to), Movement { from, to })
    movement.volume += haul.volume
    movement.hauls.push(haul)
  }

  sorted = gathered.values().sorted_by(it => -it.volume)
  proof permutation_sum(sorted, gathered.values(), it => it.volume)
  sorted
}

// Volume times distance, which is what the matching makes as small as it can.
fn haulage(hauls: [Haul]) -> Int { hauls.sum(haul => haul.volume * meters_along(haul.route)) }

// How far a unit of earth goes on average, to the nearest meter.
pub fn mean_meters(hauls: [Haul]) -> Int {
  volume = hauls.sum(haul => haul.volume)
  if volume == 0 { 0 } else { (haulage(hauls) + volume / 2) / volume }
}

// Adds up a plan's surplus or its shortage, for each square that has any.
pub fn by_square(volumes: [Volume]) -> Map<Square, Int> {
  require volumes.size == cell_count
  claim result.values().sum() == volumes.sum()
  claim every square: Square { (result.get(square) else 0) == total_in(volumes, square) }

  var totals = Map<Square, Int>()
  for cell, volume in volumes {
    invariant every square: Square {
      (totals.get(square) else 0) == range_list(0, cell)
        .sum(done => if square_of(done) == square { volumes[done] } else { 0 })
    }

    if volume > 0 { totals.get_or_insert(square_of(cell), 0) += volume }
  }

  totals
}

// Nobody can paint to the last cubic meter, so a hundredth of what's placed is near enough.
pub fn is_balanced(plan: Plan) -> Bool {
  (plan.surplus.sum() + plan.shortage.sum()) * 100 <= plan.placed()
}
