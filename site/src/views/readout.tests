import test_tabs
import ../planner { open_design, point, text_of }
import ../rules/fields { level_field }
import ../rules/grid { cell_at }
import ../rules/sites { Site }
import ../rules/slopes { is_steep }

test "a slope that's just too steep doesn't read as the limit" with test_tabs {
  var design = Site.blackrigg.surveyed()
  var heights = design.heights()
  for row in 13..=17 {
    for column in 42..=46 { heights[cell_at(column, row)] = 1200 }
  }

  heights[cell_at(44, 15)] = 1451
  design.reshape(heights)
  tab = open_design(:blackrigg, design)
  point(tab, 44, 15)
  expect text_of(tab, "#slope, .readout .badge") == "Slope 1 in 3.9 | Too steep"
}

test "a slope reads as steeper than the limit just when it's too steep" {
  (cell, neighbor) = (cell_at(9, 9), each(cell_at(10, 9), cell_at(10, 10)))
  var plots = level_field().plots
  for edit plot in plots { plot.height = 0 }
  for drop in 14..=10_000 {
    plots[neighbor].height = drop
    shown = slope_text(gradient(plots, cell)).strip_prefix("Slope 1 in ")?.to_float()
      else panic("it's a slope")
    for limit in 2..=5 { expect (shown < F64(limit)) == is_steep(plots, cell, limit) }
  }
}
