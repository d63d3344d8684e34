import ../rules/design { Sample }
import ../rules/designs { level_field }
import ../rules/grid { cell_at, cell_count }
import ../rules/sites { Site }

fn model_tint(is_steep: Bool, is_locked: Bool, is_closed: Bool) -> Color {
  var design = level_field()
  design.set_locked(500, is_locked)
  design.set_closed(500, is_closed)
  model(design, List.filled(cell_count, is_steep), 1.0)[500]
}

test "the model darkens locked ground, even if it's steep or closed" {
  (is_steep, is_closed) = (each(false, true), each(false, true))
  expect model_tint(is_steep, true, is_closed).y < model_tint(is_steep, false, is_closed).y - 15.0
}

test "the model makes closed ground purple, even if it's steep or locked" {
  (is_steep, is_locked, is_closed) = (each(false, true), each(false, true), each(false, true))
  tint = model_tint(is_steep, is_locked, is_closed)
  expect (tint.z > tint.y) == is_closed
}

test "the model shows that Cwm Du's bridge has been closed" {
  (bridge, nothing_steep) = (cell_at(23, 26), List.filled(cell_count, false))
  var design = Site.cwm_du.surveyed()
  expect design.plots[bridge].cover == :track
  design.set_closed(bridge, true)
  tint = model(design, nothing_steep, 1.0)[bridge]
  expect tint.z > tint.y
}

test "the model reddens steep ground that's closed" {
  expect model_tint(true, false, true).x > model_tint(false, false, true).x + 15.0
}

// The plot and its tint, with the marks that are given: steep, locked and closed, in that order.
fn marked(cover: Cover, rise: Int, marks: [Bool]) -> (Plot, Color) {
  var design = Design(List.filled(cell_count, Sample { cover, height: 2000 }))
  design.reshape(List.filled(cell_count, 2000 + rise))
  design.set_locked(500, marks[1])
  design.set_closed(500, marks[2])
  (design.plots[500], model(design, List.filled(cell_count, marks[0]), 1.0)[500])
}

test "each mark shows on the model, on any ground and beside any other marks" {
  // The model doesn't draw a cell that's off site, so there's nothing there to mark.
  (cover, rise) = (each(Cover.all.filter(it => it != :off_site)), each(0, 300))
  var marks: List<Bool> = [each(false, true), each(false, true), each(false, true)]
  mark = each(0..3)
  marks[mark] = false
  (plain_plot, plain) = marked(cover, rise, marks)
  marks[mark] = true
  (plot, tint) = marked(cover, rise, marks)

  // Ground that's always locked, or always closed, is drawn as itself.
  match mark {
    0 => expect tint.x - tint.y > plain.x - plain.y + 30.0
    1 => expect plot == plain_plot or tint.length() < plain.length() - 25.0
    else => expect plot == plain_plot or tint.z - tint.y > plain.z - plain.y + 30.0
  }
}
