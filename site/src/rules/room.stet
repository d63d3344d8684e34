// The first and third stages of easing: which steep cells there's room to make safe, without moving
// held ground or making any slope worse, and how heights are fitted into that room.
import ./design { Height, Plot, max_height }
import ./grid { Cell, cell_count, neighbors }
import ./slopes { Limit, allowed_drop, drop_between, gradient, steep_cells }

// No truck could bring earth to closed ground or take it away, so that's held as locked ground is.
pub fn is_held(plot: Plot) -> Bool { plot.is_locked or plot.is_closed }

// What's asked of the slopes. Each must end within the limit, unless the cells at both of its ends
// may stay steep. Then it must be no steeper than it is in `plots`.
pub data Terms { plots: List<Plot>, limit: Limit, may_stay_steep: List<Bool> }
  where plots.size == cell_count and may_stay_steep.size == cell_count

fn Terms.most_drop(self, a: Cell, b: Cell) -> Int {
  if not (@plots[a].is_on_site() and @plots[b].is_on_site()) { return max_height }
  allowed = allowed_drop(a, b, @limit)
  if not (@may_stay_steep[a] and @may_stay_steep[b]) { return allowed }
  max(allowed, drop_between(@plots[a], @plots[b]))
}

// None of this cell's neighbors is too far above it.
spec fn Terms.are_met_at(self, heights: [Height], cell: Cell) -> Bool {
  every other in neighbors[cell] { heights[other] <= heights[cell] + @most_drop(cell, other) }
}

pub spec fn Terms.are_met(self, heights: [Height]) -> Bool {
  heights.size == cell_count and every cell: Cell { @are_met_at(heights, cell) }
}

// Heights that meet the terms leave each slope within the limit, or no steeper than it was.
pub proof fn Terms.spoil_no_slope(self, heights: [Height]) {
  require @are_met(heights)
  claim every a: Cell {
    every b in neighbors[a] {
      if @plots[a].is_on_site() and @plots[b].is_on_site() {
        (heights[a] - heights[b]).abs()
          <= max(allowed_drop(a, b, @limit), drop_between(@plots[a], @plots[b]))
      }
    }
  }

  grid.are_mutual(neighbors)
}

pub spec fn Terms.are_held(self, heights: [Height]) -> Bool {
  heights.size == cell_count and every cell: Cell {
    if is_held(@plots[cell]) { heights[cell] == @plots[cell].height }
  }
}

spec fn is_under(low: [Height], high: [Height]) -> Bool {
  low.size == cell_count
    and high.size == cell_count
    and every cell: Cell { low[cell] <= high[cell] }
}

// Terms that can be met with the held cells where they are, and how high each cell could be under
// them.
pub type Room { pub readonly terms: Terms, ceilings: List<Height> }
  claim @terms.are_met(@ceilings) and @terms.are_held(@ceilings)

// Making one cell safe can use up another's room, so the gentlest, which need least, go first.
pub fn Room.new(plots: [Plot], limit: Limit) -> Room {
  require plots.size == cell_count
  claim result.terms.plots == plots and result.terms.limit == limit

  steep = steep_cells(plots, limit)
  terms = Terms { plots, limit, may_stay_steep: steep }
  heights: List<Height> = plots.map(plot => plot.height)

  // The ground as it is meets these first terms, since a steep slope has a steep cell at each end.
  proof grid.are_mutual(neighbors)
  var room = Room { terms, ceilings: terms.highest_under(terms.held_or(max_height), heights) }

  // A cell's floor can only rise as more is asked, so these stay true.
  floors = room.floors()
  for cell in every_cell.filter(it => steep[it]).sorted_by(it => gradient(plots, it)) {
    invariant room.terms.plots == plots and room.terms.limit == limit
    invariant is_under(floors, room.ceilings)

    room.try_to_include(cell, floors)
  }

  room
}

const every_cell: List<Cell> = List.filled_by(cell_count, cell => cell)

// Asks for this cell to be safe too, unless that would take some cell under its floor.
fn Room.try_to_include(edit self, cell: Cell, floors: [Height]) {
  proved require @terms.are_held(floors) and is_under(floors, @ceilings)
  claim @terms.plots == old @terms.plots and @terms.limit == old @terms.limit
  claim is_under(floors, @ceilings)

  could_stay = replace(edit @terms.may_stay_steep[cell], false)
  if @terms.try_to_drag_down(@ceilings, floors, neighbors[cell] + [cell]) is some(lower) {
    @ceilings = lower
  } else {
    @terms.may_stay_steep[cell] = could_stay
  }
}

// Slumping doesn't settle where held cells leave room for the limit and no more. This finishes the
// job, and changes nothing if the heights already meet the terms.
pub fn Room.fit(self, heights: [Height]) -> List<Height> {
  require heights.size == cell_count
  claim @terms.are_met(result) and @terms.are_held(result)

  floors = @floors()
  bounded: List<Height> =
    List.filled_by(cell_count, cell => heights[cell].clamp(floors[cell], @ceilings[cell]))
  @terms.highest_under(bounded, floors)
}

// The lowest that a cell may be is the highest that it may be when the site is upside down.
fn Room.floors(self) -> List<Height> {
  claim @terms.are_met(result) and @terms.are_held(result) and is_under(result, @ceilings)

  upside_down(@terms.highest_under(upside_down(@terms.held_or(0)), upside_down(@ceilings)))
}

fn Terms.held_or(self, height: Height) -> List<Height> {
  @plots.map(plot => if is_held(plot) { plot.height } else { height })
}

fn upside_down(heights: [Height]) -> List<Height> {
  require heights.size == cell_count
  claim result.size == cell_count
    and every cell: Cell { result[cell] == max_height - heights[cell] }

  heights.map(height => max_height - height)
}

// The highest heights that are no higher than these, and meet the terms.
fn Terms.highest_under(self, heights: [Height], floors: [Height]) -> List<Height> {
  proved require @are_met(floors) and is_under(floors, heights)
  claim @are_met(result) and is_under(floors, result) and is_under(result, heights)

  lower = @try_to_drag_down(heights, floors, every_cell)

  // This shows that the panic can't happen.
  prove lower is not none
  lower else panic("the floors meet the terms, so nothing has to go under them")
}

// Lowers each cell just until it isn't too far above any of its neighbors. At first, only those
// beside `lows` can be. It's none if a cell would have to go under its floor.
fn Terms.try_to_drag_down(
  self,
  take heights: List<Height>,
  floors: [Height],
  lows: [Cell],
) -> List<Height>? {
  proved require is_under(floors, heights)
  proved require every cell: Cell { lows.has(cell) or @are_met_at(heights, cell) }
  claim if result is some(it) {
    @are_met(it) and is_under(floors, it) and is_under(it, old heights)
  }

  claim if @are_met(floors) { result is not none }

  var waiting: List<Cell> = lows, next = 0
  while waiting.get(next) is some(cell) {
    invariant is_under(floors, heights) and is_under(heights, old heights)
    invariant every it: Cell { waiting[next..].has(it) or @are_met_at(heights, it) }

    next += 1
    for i, other in neighbors[cell] {
      invariant every it: Cell {
        it == cell or waiting[next..].has(it) or @are_met_at(heights, it)
      }

      invariant waiting[next..].has(cell) or every done in neighbors[cell][..i] {
        heights[done] <= heights[cell] + @most_drop(cell, done)
      }

      most = heights[cell] + @most_drop(cell, other)
      if heights[other] <= most { continue }
      if most < floors[other] { return none }
      heights[other] = most
      waiting.push(other)
    }
  }

  heights
}
