// Shows that a plan can't be beaten, without trusting the solver that found it. This is the duality
// of linear programming: the solver hands over its prices, `supports` checks them, and `is_best`
// proves that any plan which passes that check is as good as every other.
import ./grid { Cell, cell_count, columns, step_meters }
import ./plan { Haul, Plan, brought_to, taken_from }
import ./routes { can_step, is_clear, length, meters_along }

pub spec fn volume_of(hauls: [Haul]) -> Int { hauls.sum(haul => haul.volume) }
pub spec fn haulage_of(hauls: [Haul]) -> Int { hauls.sum(haul => haul.volume * length(haul.route)) }

// Placing a unit of earth earns `reward`, and carrying it a meter costs `rate`.
pub data Certificate { prices: List<i32>, reward: i32, rate: u8 } where prices.size == cell_count

pub spec fn Certificate.profit(self, hauls: [Haul]) -> Int {
  @reward * volume_of(hauls) - @rate * haulage_of(hauls)
}

pub fn Certificate.supports(self, plan: Plan) -> Bool {
  claim if result { @holds_for(plan) }

  for cell in 0..cell_count {
    if not (@fits_leftovers(plan, cell) and @is_fair_from(plan.works.closed, cell)) { return false }
  }

  plan.hauls.all(haul => @gain(haul.from(), haul.to()) == meters_along(haul.route) * @rate)
}

pub spec fn Certificate.holds_for(self, plan: Plan) -> Bool {
  @is_fair(plan.works.closed)
    and (every cell in 0..cell_count { @fits_leftovers(plan, cell) })
    and (every haul in plan.hauls { @gain(haul.from(), haul.to()) == length(haul.route) * @rate })
}

fn Certificate.gain(self, from: Cell, to: Cell) -> Int { Int(@prices[to]) - @prices[from] }

// Earth is worth nothing where it's spare, and the whole reward where it's lacking.
fn Certificate.fits_leftovers(self, plan: Plan, cell: Cell) -> Bool {
  price = @prices[cell]
  0 <= price <= @reward
    and (plan.surplus[cell] == 0 or price == 0)
    and (plan.shortage[cell] == 0 or price == @reward)
}

// No step that a truck can take gains more than it costs.
spec fn Certificate.is_fair(self, closed: [Bool]) -> Bool {
  require closed.size == cell_count

  every from in 0..cell_count {
    every to in 0..cell_count { @is_fair_step(closed, from, to) }
  }
}

fn Certificate.is_fair_step(self, closed: [Bool], from: Cell, to: Cell) -> Bool {
  require closed.size == cell_count

  not can_step(closed, from, to) or @gain(from, to) <= step_meters(from, to) * @rate
}

fn Certificate.is_fair_from(self, closed: [Bool], from: Cell) -> Bool {
  require closed.size == cell_count
  claim if result {
    every to in 0..cell_count { @is_fair_step(closed, from, to) }
  }

  // All of a cell's neighbors are within a row and a column of it.
  for to in max(from - columns - 1, 0)..min(from + columns + 2, cell_count) {
    if not @is_fair_step(closed, from, to) { return false }
  }

  true
}

pub proof fn is_best(certificate: Certificate, plan: Plan, rival: Plan) {
  require certificate.holds_for(plan) and rival.works == plan.works
  claim certificate.profit(rival.hauls) <= certificate.profit(plan.hauls)

  // A rival's profit is at most its margins, which are at most this plan's at every cell.
  profit_within_margins(certificate, plan.works.closed, rival.hauls)
  profit_is_margins(certificate, plan.hauls)
  margins_by_cell(certificate, rival.hauls)
  margins_by_cell(certificate, plan.hauls)
  prove every cell in 0..cell_count {
    certificate.margin_at(rival.hauls, cell) <= certificate.margin_at(plan.hauls, cell)
  } by {
    // This plan takes all of a cut that has a price, and supplies all of a fill that has a margin.
    prove certificate.cut_margin(rival.hauls, cell) <= certificate.cut_margin(plan.hauls, cell)
    prove certificate.fill_margin(rival.hauls, cell) <= certificate.fill_margin(plan.hauls, cell)
  }

  sum_le(
    range_list(0, cell_count),
    cell => certificate.margin_at(rival.hauls, cell),
    cell => certificate.margin_at(plan.hauls, cell),
  )
}

// What the hauls would earn if each cost just what its earth gains in price.
spec fn Certificate.margins(self, hauls: [Haul]) -> Int {
  hauls.sum(haul => haul.volume * (@reward - @gain(haul.from(), haul.to())))
}

spec fn Certificate.margin_at(self, hauls: [Haul], cell: Cell) -> Int {
  @cut_margin(hauls, cell) + @fill_margin(hauls, cell)
}

spec fn Certificate.cut_margin(self, hauls: [Haul], cell: Cell) -> Int {
  @prices[cell] * taken_from(hauls, cell)
}

spec fn Certificate.fill_margin(self, hauls: [Haul], cell: Cell) -> Int {
  (@reward - @prices[cell]) * brought_to(hauls, cell)
}

proof fn margins_by_cell(certificate: Certificate, hauls: [Haul]) {
  claim certificate.margins(hauls)
    == range_list(0, cell_count).sum(cell => certificate.margin_at(hauls, cell))

  // The last haul adds to two cells' margins, first where it's dug and then where it's placed.
  cells = range_list(0, cell_count)
  haul = hauls.last() else {
    sum_bounds(cells, cell => certificate.margin_at(hauls, cell), 0, 0)
    return
  }

  earlier = hauls[..hauls.size - 1]
  margins_by_cell(certificate, earlier)
  sum_differs_at(
    cells,
    haul.from(),
    cell => certificate.margin_at(earlier, cell),
    cell => certificate.cut_margin(hauls, cell) + certificate.fill_margin(earlier, cell),
  )
  sum_differs_at(
    cells,
    haul.to(),
    cell => certificate.cut_margin(hauls, cell) + certificate.fill_margin(earlier, cell),
    cell => certificate.margin_at(hauls, cell),
  )
}

proof fn profit_is_margins(certificate: Certificate, hauls: [Haul]) {
  require every haul in hauls {
    certificate.gain(haul.from(), haul.to()) == length(haul.route) * certificate.rate
  }

  claim certificate.profit(hauls) == certificate.margins(hauls)
}

proof fn profit_within_margins(certificate: Certificate, closed: [Bool], hauls: [Haul]) {
  require closed.size == cell_count and certificate.is_fair(closed)
  require every haul in hauls { is_clear(closed, haul.route) }
  claim certificate.profit(hauls) <= certificate.margins(hauls)

  if hauls.last() is some(haul) {
    gain_within_cost(certificate, closed, haul.route)
    profit_within_margins(certificate, closed, hauls[..hauls.size - 1])
  }
}

proof fn gain_within_cost(certificate: Certificate, closed: [Bool], route: [Cell]) {
  require closed.size == cell_count and certificate.is_fair(closed)
  require route.size >= 1 and is_clear(closed, route)
  claim certificate.gain(route[0], route[route.size - 1]) <= length(route) * certificate.rate

  if route.size > 1 {
    gain_within_cost(certificate, closed, route[..route.size - 1])
  }
}
