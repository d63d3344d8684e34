import ./earthworks { Earthworks }
import ./easing { ease }
import ./designs { best_plan, field_with }
import ./grid { cell_at, rows }
import ./sites { Site }
import ./slopes { steep_cells }

test "every site can be eased and then balanced to a cubic meter, with no slope too steep" {
  set_time_limit(120s)
  var design = each(Site.all).surveyed()
  compaction: Compaction = each(0, 10, 30)
  ease(edit design, 4)
  balance(edit design, compaction, 4)
  plan = best_plan(Earthworks(design, compaction))
  expect plan.placed() > 10_000_00
  expect plan.surplus.sum() + plan.shortage.sum() < 1_00
  expect not steep_cells(design.plots, 4).has(true)
}

test "the change is shared among the reshaped cells, and no others" {
  var design = field_with([(5, 5, -100), (9, 5, 40)])
  balance(edit design, 0, 4)
  expect design == field_with([(5, 5, -70), (9, 5, 70)])
}

test "a cell stops rising when its slope reaches the limit" {
  var design = field_with([(5, 5, -240), (7, 5, -240), (9, 5, 240)])
  balance(edit design, 0, 4)
  expect design == field_with([(5, 5, -125), (7, 5, -125), (9, 5, 250)])
}

test "each side of a fence is balanced by itself" {
  var design = field_with([(3, 5, -100), (5, 5, 40), (9, 5, -40), (11, 5, 100)])
  for row in 0..rows { design.set_closed(cell_at(7, row), true) }
  balance(edit design, 0, 4)
  expect [3, 5, 9, 11].map(column => design.plots[cell_at(column, 5)].rise()) == [-70, 70, -70, 70]
}
