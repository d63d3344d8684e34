import graph
import random
import ./balancing { balance }
import ./brush { Brush, Tool }
import ./design { Design }
import ./earthworks { Compaction }
import ./easing { ease }
import ./designs { best_plan, fence, field_with }
import ./grid { cell_at, cell_count, columns, rows }
import ./routes { areas, meters_along }
import ./sites { Site }

// Each haul's first and last columns, its cubic meters and its length.
fn hauls_of(design: Design) -> List<(Int, Int, Int, Int)> {
  hauls = best_plan(Earthworks(design, 0)).hauls
  hauls.map(it => (it.from() % 48, it.to() % 48, it.volume / 100, meters_along(it.route))).sorted()
}

test "untouched ground needs no hauls" { expect hauls_of(field_with([])).is_empty() }

test "the closest pair isn't matched if that makes the rest go further" {
  design = field_with([(5, 5, -100), (8, 5, 100), (9, 5, -100), (12, 5, 100)])
  expect hauls_of(design) == [(5, 8, 100, 30), (9, 12, 100, 30)]
}

test "it's the furthest cut that's left over, and the furthest fill that goes short" {
  expect hauls_of(field_with([(2, 5, -100), (9, 5, -100), (12, 5, 130)]))
    == [(2, 12, 30, 100), (9, 12, 100, 30)]
  expect hauls_of(field_with([(2, 5, 100), (9, 5, 100), (12, 5, -130)]))
    == [(12, 2, 30, 100), (12, 9, 100, 30)]
}

test "a haul goes round a fence, and is stranded by one that has no gap" {
  var design = field_with([(5, 5, -100), (9, 5, 100)])
  for row in 4..=6 { design.set_closed(cell_at(7, row), true) }
  expect hauls_of(design) == [(5, 9, 100, 68)]

  for row in 0..rows { design.set_closed(cell_at(7, row), true) }
  plan = best_plan(Earthworks(design, 10))
  expect (plan.placed(), plan.surplus.sum(), plan.shortage.sum()) == (0, 90_00, 100_00)
}

test "the most earth that a site can hold goes through a single gap" {
  works = Earthworks {
    dug: List.filled_by(cell_count, cell => if cell % 48 < 24 { 1_000_000 } else { 0 }),
    needed: List.filled_by(cell_count, cell => if cell % 48 > 24 { 1_000_000 } else { 0 }),
    closed: List.filled_by(cell_count, cell => cell % 48 == 24 and cell > 48),
  }

  expect best_plan(works).placed() == 23 * 32 * 1_000_000
}

// The volume and the cost that Stet's graph library finds, on a network that's built without any
// of this program's code.
fn reference(works: Earthworks) -> (Int, Int) {
  (source, sink) = (1536, 1537)
  var edges = List<(Int, Int)>(), capacities = List<u32>(), costs = List<u32>()
  for cell in 0..1536 {
    edges.extend([(source, cell), (cell, sink)])
    capacities.extend([u32(works.dug[cell]), u32(works.needed[cell])])
    costs.extend([0, 0])
    for dx in -1..=1 {
      for dy in -1..=1 {
        if not (0 <= cell % 48 + dx < 48 and 0 <= cell / 48 + dy < 32) { continue }
        if [0, dx, dy * 48, dx + dy * 48].any(offset => works.closed[cell + offset]) { continue }
        edges.push((cell, cell + dx + dy * 48))
        capacities.push(2_000_000_000)
        costs.push(if dx * dy == 0 { 10 } else { 14 })
      }
    }
  }

  network = graph.Network.from_edges(1538, edges) else panic("every edge is on the grid")
  found = network.min_cost_flow(source, sink, capacities, costs, 2_000_000_000)
  (found.total, Int(found.cost(costs)))
}

type Near = Int where 1 <= it <= 7
type Rise = Int where -500 <= it <= 500

test "the plan matches another solver's" (changes: [(Near, Near, Rise)], fences: [(Near, Near)]) {
  var design = field_with(changes.map(((x, y, rise)) => (Int(x), Int(y), Int(rise))))
  for (column, row) in fences { design.set_closed(cell_at(column - 1, row - 1), true) }
  works = Earthworks(design, 12)
  plan = best_plan(works)
  cost = plan.hauls.sum(haul => haul.volume * meters_along(haul.route))
  expect (plan.placed(), cost) == reference(works)
}

// `rough` gives every cell a random height, and `tied` moves each by a meter, so that many plans
// are as good as each other.
type Shaping = painted | eased | balanced | rough | tied

fn whole_site(site: Site, shaping: Shaping, compaction: Compaction, seed: u64) -> Earthworks {
  var dice = random.new(seed), design = site.surveyed()

  // Two fences cut the site in four, and the others wander, which makes pens and dead ends.
  fence(edit design, [cell_at(10 + dice.below(28), 0), cell_at(10 + dice.below(28), rows - 1)])
  fence(edit design, [cell_at(0, 8 + dice.below(16)), cell_at(columns - 1, 8 + dice.below(16))])
  for _ in 0..dice.below(3) {
    fence(edit design, List.filled_by(4, _ => dice.below(cell_count)))
  }

  expect areas(design.plots.map(plot => plot.is_closed)).count(area => area.size > 1) >= 4

  // Gates may join some of those areas again.
  for _ in 0..dice.below(6) {
    Brush { tool: :open, radius: 2, strength: 10 }.dab(edit design, dice.below(cell_count))
  }

  var heights = design.heights()
  match shaping {
    :painted => for _ in 0..40 {
      brush = Brush { tool: Tool.all[dice.below(3)], radius: dice.below(9), strength: 200 }
      brush.dab(edit design, dice.below(cell_count))
    }
    :eased => ease(edit design, 2 + dice.below(4))
    :balanced => {
      ease(edit design, 4)
      balance(edit design, compaction, 4)
    }
    :rough => {
      for edit height in heights { height = dice.below(10_001) }
      design.reshape(heights)
    }
    :tied => {
      for edit height in heights { height += dice.below(2) * 200 - 100 }
      design.reshape(heights)
    }
  }

  Earthworks(design, compaction)
}

test "on a whole site with long fences, the plan passes its check, and each area places all it can" (
  site: Site,
  shaping: Shaping,
  compaction: Compaction,
  seed: u64,
) {
  set_time_limit(300s)
  works = whole_site(site, shaping, compaction, seed)
  expect best_plan(works).placed() == areas(works.closed).sum(area => {
    min(area.sum(cell => works.dug[cell]), area.sum(cell => works.needed[cell]))
  })
}

test "a whole site's plan matches the other solver's" (site: Site, shaping: Shaping, seed: u64) {
  set_time_limit(300s)
  works = whole_site(site, shaping, 10, seed)
  plan = best_plan(works)
  cost = plan.hauls.sum(haul => haul.volume * meters_along(haul.route))
  expect (plan.placed(), cost) == reference(works)
}

test "a haul follows a maze that winds over the whole site" {
  var design = field_with([(2, 1, -100), (46, 1, 100)])
  for column in 3..46 by 2 {
    (top, bottom) = if column % 4 == 3 { (0, rows - 2) } else { (1, rows - 1) }
    fence(edit design, [cell_at(column, top), cell_at(column, bottom)])
  }

  // It goes 44 cells east, 30 down the first lane, 31 along each of 21 more, and 1 down the last.
  expect hauls_of(design) == [(2, 46, 100, (44 + 30 + 21 * 31 + 1) * 10)]
}
