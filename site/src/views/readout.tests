import test_tabs
import ../planner { open_design, point, text_of }
import ../rules/grid { cell_at }
import ../rules/sites { Site }

test "a slope that's just too steep doesn't read as the limit" with test_tabs {
  var design = Site.blackrigg.surveyed()
  var heights = design.heights()
  for row in 13..=17 {
    for column in 42..=46 { heights[cell_at(column, row)] = 1200 }
  }

  heights[cell_at(44, 15)] = 1451
  design.reshape(heights)
  tab = open_design(:blackrigg, design)
  point(tab, 44, 15)
  expect text_of(tab, "#slope, .readout .badge") == "Slope 1 in 3.9 | Too steep"
}
