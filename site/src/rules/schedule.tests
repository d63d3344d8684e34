import ./earthworks { Earthworks }
import ./designs { best_plan, field_with }
import ./listing { as_csv }

expect square_of(0).name() == "A1" and square_of(cell_count - 1).name() == "L8"

test "hauls between the same squares are gathered, and their distances weighted by volume" {
  design = field_with([(4, 5, -101), (7, 5, -300), (12, 5, 360), (40, 20, -10), (41, 20, 9)])
  expect as_csv(best_plan(Earthworks(design, 10))).lines()[1..]
    == ["Haul,B2,D2,360.00,58", "Haul,K6,K6,9.00,10", "Surplus,B2,,0.90,"]
}

test "a plan is balanced if what's left is at most a hundredth of what's placed" {
  (cut, fill, is_near) = each((101, 100, true), (102, 100, false), (100, 102, false))
  plan = best_plan(Earthworks(field_with([(4, 5, -cut), (7, 5, fill)]), 0))
  expect is_balanced(plan) == is_near
}
