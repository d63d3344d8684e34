import ./designs { field_with }
import ./grid { cell_at }

const straight: List<Cell> = [cell_at(5, 5), cell_at(6, 5), cell_at(7, 5)]

test "a haul comes out of the surplus and the shortage, and can't overdraw either" {
  (dug, needed) = each((100, 80), (80, 100))
  var plan = Plan(Earthworks(field_with([(5, 5, -dug), (7, 5, needed)]), 0))
  expect plan.book(Haul { route: straight, volume: 60_00 })
  expect not plan.book(Haul { route: straight, volume: 20_01 })
  expect plan.placed() == 60_00
  expect (plan.surplus.sum(), plan.shortage.sum()) == ((dug - 60) * 100, (needed - 60) * 100)
}

test "a haul over closed ground is refused" {
  var design = field_with([(5, 5, -100), (7, 5, 100)])
  design.set_closed(straight[each(0..3)], true)
  var plan = Plan(Earthworks(design, 0))
  expect not plan.book(Haul { route: straight, volume: 1 })
}
