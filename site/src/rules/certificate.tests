import ./earthworks { Earthworks, Volume }
import ./designs { field_with }
import ./flow
import ./grid { cell_at }

// There's 100 m³ to move two cells along row 5.
fn plan_by(row: Int, volume: Volume) -> Plan {
  var plan = Plan(Earthworks(field_with([(5, 5, -100), (7, 5, 100)]), 0))
  expect plan.book(Haul { route: [cell_at(5, 5), cell_at(6, row), cell_at(7, 5)], volume })
  plan
}

test "the flow's prices support the straight route, and not a detour" {
  straight = plan_by(5, 100_00)
  certificate = Certificate { prices: flow.propose(straight.works).prices, reward: 20, rate: 1 }
  expect certificate.supports(straight)
  expect not certificate.supports(plan_by(6, 100_00))
}

test "no free hauling supports a plan that leaves earth beside a shortage" {
  first_priced = each(0, cell_at(6, 5), cell_count)
  prices = List.filled_by(cell_count, cell => if cell >= first_priced { i32(1) } else { 0 })
  expect not Certificate { prices, reward: 1, rate: 0 }.supports(plan_by(5, 99_99))
}
