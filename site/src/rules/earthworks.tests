import ./designs { best_plan, fence, field_with }
import ./grid { Cell, cell_at, column_of, row_of }

test "equal cut and fill fall short once the earth is compacted" {
  // Two meters over one cell is 200 m³, and 85% of that is 170 m³.
  totals = Totals(field_with([(5, 5, -200), (9, 5, 200)]), 15)
  expect totals
    == Totals { cut: 200_00, compacted: 170_00, fill: 200_00, surplus: 0, shortage: 30_00 }
}

test "compaction doesn't round even a centimeter's cut" {
  works = Earthworks(field_with([(5, 5, -1), (9, 5, 1)]), 7)
  expect (works.dug[cell_at(5, 5)], works.needed[cell_at(5, 5)]) == (93, 0)
  expect (works.dug[cell_at(9, 5)], works.needed[cell_at(9, 5)]) == (0, 100)
}

type Rise = Int where -500 <= it <= 500

test "the totals have the surplus and shortage that the plan will, wherever the fences are" (
  changes: [(Cell, Rise)],
  posts: [Cell],
  compaction: Compaction,
) {
  var design = field_with(changes.map(((cell, rise)) => (column_of(cell), row_of(cell), Int(rise))))
  if not posts.is_empty() { fence(edit design, posts) }
  (totals, plan) = (Totals(design, compaction), best_plan(Earthworks(design, compaction)))
  expect (totals.surplus, totals.shortage) == (plan.surplus.sum(), plan.shortage.sum())
}
