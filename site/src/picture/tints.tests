import ../rules/fields { level_field }
import ../rules/grid { cell_at, cell_count }
import ../rules/sites { Site }

fn model_tint(is_steep: Bool, is_locked: Bool, is_closed: Bool) -> Color {
  var design = level_field()
  design.set_locked(500, is_locked)
  design.set_closed(500, is_closed)
  model(design, List.filled(cell_count, is_steep), 1.0)[500]
}

test "the model darkens locked ground, even if it's steep or closed" {
  (is_steep, is_closed) = (each(false, true), each(false, true))
  expect model_tint(is_steep, true, is_closed).y < model_tint(is_steep, false, is_closed).y - 15.0
}

test "the model makes closed ground purple, even if it's steep or locked" {
  (is_steep, is_locked, is_closed) = (each(false, true), each(false, true), each(false, true))
  tint = model_tint(is_steep, is_locked, is_closed)
  expect (tint.z > tint.y) == is_closed
}

test "the model shows that Cwm Du's bridge has been closed" {
  (bridge, nothing_steep) = (cell_at(23, 26), List.filled(cell_count, false))
  var design = Site.cwm_du.surveyed()
  expect design.plots[bridge].cover == :track
  design.set_closed(bridge, true)
  tint = model(design, nothing_steep, 1.0)[bridge]
  expect tint.z > tint.y
}

test "the model reddens steep ground that's closed" {
  expect model_tint(true, false, true).x > model_tint(false, false, true).x + 15.0
}
