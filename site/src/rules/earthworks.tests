import ./fields { field_with }
import ./grid { cell_at }

test "equal cut and fill fall short once the earth is compacted" {
  // Two meters over one cell is 200 m³, and 85% of that is 170 m³.
  totals = Totals(field_with([(5, 5, -200), (9, 5, 200)]), 15)
  expect totals == Totals { cut: 200_00, compacted: 170_00, fill: 200_00 }
  expect totals.spare() == -30_00
}

test "compaction doesn't round even a centimeter's cut" {
  works = Earthworks(field_with([(5, 5, -1), (9, 5, 1)]), 7)
  expect (works.dug[cell_at(5, 5)], works.needed[cell_at(5, 5)]) == (93, 0)
  expect (works.dug[cell_at(9, 5)], works.needed[cell_at(9, 5)]) == (0, 100)
}
