import ./designs { field_with, field_without }
import ./grid { cell_at }

fn steep_around_spike(rise: Int, limit: Limit) -> Int {
  steep_cells(field_with([(9, 9, rise)]).plots, limit).count(it => it)
}

test "a slope that's exactly at the limit is allowed" {
  expect steep_around_spike(250, 4) == 0
  expect steep_around_spike(251, 4) == 5
  expect steep_around_spike(-251, 4) == 5
}

test "a corner neighbor is further away, so it may differ by more" {
  expect steep_around_spike(350, 4) == 5
  expect steep_around_spike(351, 4) == 9
}

test "the gradient is toward the steepest neighbor" {
  plots = field_with([(9, 9, 700)]).plots
  expect gradient(plots, cell_at(9, 9)) == 0.7
  expect gradient(plots, cell_at(10, 10)) == 0.5
  expect gradient(plots, cell_at(11, 11)) == 0.0
}

test "no slope to a cell that's off site counts" (gaps: [Cell], cell: Cell) {
  plots = field_without(gaps + [cell_at(9, 9)]).plots
  expect not steep_cells(plots, 5).has(true)
  expect gradient(plots, cell) == 0.0 and gradient(plots, cell_at(10, 9)) == 0.0
}
