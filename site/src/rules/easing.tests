import ./fields { field_with }
import ./sites { Site }

test "easing leaves nothing too steep on any site, at any limit" {
  var design = Site.all[each(0..3)].surveyed()
  limit: Limit = each(2, 3, 4, 5)
  ease(edit design, limit)
  expect steep_cells(design.heights(), limit).count(it => it) == 0
}

test "ground that's within the limit is left alone" {
  var design = field_with([(9, 9, 250)])
  ease(edit design, 4)
  expect design == field_with([(9, 9, 250)])
}

test "a locked peak is banked up, and one beside the boundary stays steep" {
  (column, stays_steep) = each((20, false), (2, true))
  var design = field_with([(column, 15, 2000)])
  design.set_locked(cell_at(column, 15), true)
  ease(edit design, 4)
  expect design.plots[cell_at(column, 15)].height == 4000
  expect steep_cells(design.heights(), 4).has(true) == stays_steep
}

test "easing a spike doesn't spoil a safe slope between locks, far away" {
  mound = [(1, 14), (2, 14), (3, 14), (1, 15), (3, 15), (1, 16), (2, 16), (3, 16)]
  var design = field_with(mound.map(((x, y)) => (x, y, 250)) + [(2, 15, 500), (30, 15, 400)])
  design.set_locked(cell_at(2, 15), true)
  expect steep_cells(design.heights(), 4).count(it => it) == 9
  ease(edit design, 4)
  expect steep_cells(design.heights(), 4).count(it => it) == 0
}
