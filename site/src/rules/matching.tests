import graph
import ./design { Design }
import ./fields { best_plan, field_with }
import ./grid { cell_at, cell_count, rows }
import ./routes { meters_along }

// Each haul's first and last columns, its cubic meters and its length.
fn hauls_of(design: Design) -> List<(Int, Int, Int, Int)> {
  hauls = best_plan(Earthworks(design, 0)).hauls
  hauls.map(it => (it.from() % 48, it.to() % 48, it.volume / 100, meters_along(it.route))).sorted()
}

test "untouched ground needs no hauls" { expect hauls_of(field_with([])).is_empty() }

test "the closest pair isn't matched if that makes the rest go further" {
  design = field_with([(5, 5, -100), (8, 5, 100), (9, 5, -100), (12, 5, 100)])
  expect hauls_of(design) == [(5, 8, 100, 30), (9, 12, 100, 30)]
}

test "it's the furthest cut that's left over, and the furthest fill that goes short" {
  expect hauls_of(field_with([(2, 5, -100), (9, 5, -100), (12, 5, 130)]))
    == [(2, 12, 30, 100), (9, 12, 100, 30)]
  expect hauls_of(field_with([(2, 5, 100), (9, 5, 100), (12, 5, -130)]))
    == [(12, 2, 30, 100), (12, 9, 100, 30)]
}

test "a haul goes round a fence, and is stranded by one that has no gap" {
  var design = field_with([(5, 5, -100), (9, 5, 100)])
  for row in 4..=6 { design.set_closed(cell_at(7, row), true) }
  expect hauls_of(design) == [(5, 9, 100, 68)]

  for row in 0..rows { design.set_closed(cell_at(7, row), true) }
  plan = best_plan(Earthworks(design, 10))
  expect (plan.placed(), plan.surplus.sum(), plan.shortage.sum()) == (0, 90_00, 100_00)
}

test "the most earth that a site can hold goes through a single gap" {
  works = Earthworks {
    dug: List.filled_by(cell_count, cell => if cell % 48 < 24 { 1_000_000 } else { 0 }),
    needed: List.filled_by(cell_count, cell => if cell % 48 > 24 { 1_000_000 } else { 0 }),
    closed: List.filled_by(cell_count, cell => cell % 48 == 24 and cell > 48),
  }

  expect best_plan(works).placed() == 23 * 32 * 1_000_000
}

// The volume and the cost that Stet's graph library finds, on a network that's built without any
// of this program's code.
fn reference(works: Earthworks) -> (Int, Int) {
  (source, sink) = (1536, 1537)
  var edges = List<(Int, Int)>(), capacities = List<u32>(), costs = List<u32>()
  for cell in 0..1536 {
    edges.extend([(source, cell), (cell, sink)])
    capacities.extend([u32(works.dug[cell]), u32(works.needed[cell])])
    costs.extend([0, 0])
    for dx in -1..=1 {
      for dy in -1..=1 {
        if not (0 <= cell % 48 + dx < 48 and 0 <= cell / 48 + dy < 32) { continue }
        if [0, dx, dy * 48, dx + dy * 48].any(offset => works.closed[cell + offset]) { continue }
        edges.push((cell, cell + dx + dy * 48))
        capacities.push(2_000_000_000)
        costs.push(if dx * dy == 0 { 10 } else { 14 })
      }
    }
  }

  network = graph.Network.from_edges(1538, edges) else panic("every edge is on the grid")
  found = network.min_cost_flow(source, sink, capacities, costs, 2_000_000_000)
  (found.total, Int(found.cost(costs)))
}

type Near = Int where 1 <= it <= 7
type Rise = Int where -500 <= it <= 500

test "the plan matches another solver's" (changes: [(Near, Near, Rise)], fences: [(Near, Near)]) {
  var design = field_with(changes.map(((x, y, rise)) => (Int(x), Int(y), Int(rise))))
  for (column, row) in fences { design.set_closed(cell_at(column - 1, row - 1), true) }
  works = Earthworks(design, 12)
  plan = best_plan(works)
  cost = plan.hauls.sum(haul => haul.volume * meters_along(haul.route))
  expect (plan.placed(), cost) == reference(works)
}
