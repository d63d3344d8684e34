// Minimum-cost flow, by the primal-dual method, which works like a market.
//
// Earth has a price at every cell, which starts at zero. It only flows along a step over which its
// price rises by the whole length of the step. When no more can reach the cells that lack earth,
// they and all the cells that feed them raise their prices, until another step pays its way.
//
// Nothing here is proved or trusted. It only proposes hauls, which are checked as they're booked.
import ./earthworks { Earthworks, Volume }
import ./grid { Cell, cell_count, column_of, neighbors, row_of, step_meters }
import ./plan { Haul }
import ./routes { can_step }

// `is_starved` marks the cells that are joined to a shortage, and so have no earth to spare.
pub data Proposal { hauls: List<Haul>, prices: List<i32>, is_starved: List<Bool> }
  where prices.size == cell_count and is_starved.size == cell_count

type Market {
  open_neighbors: List<List<Cell>>,
  spare: List<Volume>,
  lacking: List<Volume>,
  prices: List<i32> = List.filled(cell_count, 0),
  is_starved: List<Bool> = List.filled(cell_count, false),
  // The volume that takes each step, at the index that `lane` gives.
  flows: List<i32> = List.filled(cell_count * 9, 0),
  // For each cell that a search has reached, the next one on the way back to where it began.
  onward: List<Cell> = List.filled(cell_count, 0),
}

pub fn propose(works: Earthworks) -> Proposal {
  open_neighbors = List.filled_by(cell_count, cell => {
    neighbors[cell].filter(other => can_step(works.closed, cell, other))
  })

  var market = Market { open_neighbors, spare: works.dug, lacking: works.needed }
  loop {
    market.trade()
    market.raise_prices(market.least_useful_rise() else break)
  }

  hauls = market.take_hauls(works)
  Proposal { hauls, prices: market.prices, is_starved: market.is_starved }
}

// Each cell has nine lanes, laid out like the block of cells around it.
fn lane(from: Cell, to: Cell) -> Int {
  from * 9 + 4 + (row_of(to) - row_of(from)) * 3 + column_of(to) - column_of(from)
}

// Moves all the earth that can move at today's prices.
fn Market.trade(edit self) {
  @is_starved.fill(false)
  for fill in 0..cell_count {
    while @lacking[fill] > 0 and not @is_starved[fill] {
      if @find_source(fill) is some(cut) { @deliver(cut, fill) }
    }
  }
}

// How much more the price at `to` would have to be for this step to pay its way.
fn Market.loss(self, from: Cell, to: Cell) -> i32 {
  @prices[from] + i32(step_meters(from, to)) - @prices[to]
}

// Searches upstream from a fill for spare earth. If there's none, all that it reached stays marked
// as starved, which later searches skip.
fn Market.find_source(edit self, fill: Cell) -> Cell? {
  var reached: List<Cell> = [fill], next: Size = 0
  @is_starved[fill] = true
  while next < reached.size {
    cell = reached[next]
    next += 1
    if @spare[cell] > 0 {
      for other in reached { @is_starved[other] = false }
      return cell
    }

    for other in @open_neighbors[cell] {
      if @is_starved[other] { continue }

      // Earth can also arrive by calling back some that was sent the other way.
      if @loss(other, cell) == 0 or @flows[lane(cell, other)] > 0 {
        @is_starved[other] = true
        @onward[other] = cell
        reached.push(other)
      }
    }
  }

  none
}

// Sends all that it can along the way that `find_source` has just found.
fn Market.deliver(edit self, cut: Cell, fill: Cell) {
  var volume = min(@spare[cut], @lacking[fill]), steps = List<(Cell, Cell)>(), at = cut
  while at != fill {
    against = @flows[lane(@onward[at], at)]
    if 0 < against < volume { volume = against }
    steps.push((at, @onward[at]))
    at = @onward[at]
  }

  @spare[cut] -= volume
  @lacking[fill] -= volume
  for (from, to) in steps {
    if @flows[lane(to, from)] > 0 {
      @flows[lane(to, from)] -= i32(volume)
    } else {
      @flows[lane(from, to)] += i32(volume)
    }
  }
}

// It's none when no step leads into the starved cells, so that no price would bring them more.
fn Market.least_useful_rise(self) -> i32? {
  var least: i32? = none
  for cell in 0..cell_count {
    if not @is_starved[cell] { continue }
    for other in @open_neighbors[cell] {
      if @is_starved[other] { continue }
      loss = @loss(other, cell)
      least = min(loss, least else loss)
    }
  }

  least
}

fn Market.raise_prices(edit self, rise: i32) {
  for cell in 0..cell_count {
    if @is_starved[cell] { @prices[cell] += rise }
  }
}

// Splits the flows into hauls, by following them downstream from each cut.
fn Market.take_hauls(edit self, works: Earthworks) -> List<Haul> {
  var hauls = List<Haul>()
  var awaited: List<Volume> =
    List.filled_by(cell_count, cell => works.needed[cell] - @lacking[cell])
  for cut in 0..cell_count {
    var left: Volume = works.dug[cut] - @spare[cut]
    while left > 0 {
      haul = @take_haul(cut, left, awaited)
      left -= haul.volume
      awaited[haul.to()] -= haul.volume
      hauls.push(haul)
    }
  }

  hauls
}

// Prices rise along every flow, so following one never goes round in a circle.
fn Market.take_haul(edit self, cut: Cell, most: Volume, awaited: [Volume]) -> Haul {
  var route: List<Cell> = [cut], volume = most, at = cut
  while awaited[at] == 0 {
    next = @open_neighbors[at].max_by(other => @flows[lane(at, other)])
      else panic("earth that isn't placed here has somewhere to go")
    volume = min(volume, Int(@flows[lane(at, next)]))
    route.push(next)
    at = next
  }

  volume = min(volume, awaited[at])
  for i in 1..route.size { @flows[lane(route[i - 1], route[i])] -= i32(volume) }
  Haul { route, volume }
}
