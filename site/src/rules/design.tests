import ./designs { field_with, field_without, level_field }
import ./grid { cell_at }

test "a lock holds a cell at its designed height, until it's taken off" {
  var design = field_with([(5, 5, 300)])
  design.set_locked(cell_at(5, 5), true)
  design.reshape(List.filled(cell_count, 100))
  expect design.plots[cell_at(5, 5)].height == 2300
  expect design.plots[cell_at(6, 5)].height == 100

  design.set_locked(cell_at(5, 5), false)
  design.reshape(List.filled(cell_count, 100))
  expect design.plots[cell_at(5, 5)].rise() == -1900
}

test "the boundary can't be unlocked" {
  var design = level_field()
  design.set_locked(cell_at(0, 5), false)
  design.reshape(List.filled(cell_count, 100))
  expect design.plots[cell_at(0, 5)].height == 2000
}

test "woods, water and buildings stay locked and closed, and a track stays locked" {
  cover = each(Cover.wood, Cover.water, Cover.building, Cover.track)
  var design = Design(List.filled(cell_count, Sample { cover, height: 2000 }))
  design.set_locked(cell_at(5, 5), false)
  design.set_closed(cell_at(5, 5), false)
  expect design.plots[cell_at(5, 5)].is_locked
  expect design.plots[cell_at(5, 5)].is_closed == (cover != :track)
}

test "a cell that's off site can't be changed, and the eight around it are boundary" {
  var design = field_without([cell_at(5, 5)])
  for cell in 0..cell_count {
    design.set_locked(cell, false)
    design.set_closed(cell, false)
  }

  design.reshape(List.filled(cell_count, 100))
  for row in 3..=7 {
    for column in 3..=7 {
      plot = design.plots[cell_at(column, row)]
      must_stay = 4 <= column <= 6 and 4 <= row <= 6
      expect plot.is_locked == must_stay and (plot.rise() == 0) == must_stay
      expect plot.is_closed == ((column, row) == (5, 5))
    }
  }
}
