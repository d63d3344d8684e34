import test_tabs { BrowserTab, wait }
import ../planner { open_as_saved, own_site, paint, point, text_of }
import ../rules/designs { level_field }
import ../rules/grid { cell_at }
import ../rules/sites { Site }
import ../rules/slopes { is_steep }
import ../rules/surveys { polder, tip }

test "a slope that's just too steep doesn't read as the limit" with test_tabs {
  var design = Site.blackrigg.surveyed()
  var heights = design.heights()
  for row in 13..=17 {
    for column in 42..=46 { heights[cell_at(column, row)] = 1200 }
  }

  heights[cell_at(44, 15)] = 1451
  design.reshape(heights)
  tab = open_as_saved(:blackrigg, design)
  point(tab, 44, 15)
  expect text_of(tab, "#slope, .readout .badge") == "Slope 1 in 3.9 | Too steep"
}

test "a slope reads as steeper than the limit just when it's too steep" {
  (cell, neighbor) = (cell_at(9, 9), each(cell_at(10, 9), cell_at(10, 10)))
  var plots = level_field().plots
  for edit plot in plots { plot.height = 0 }
  for drop in 14..=10_000 {
    plots[neighbor].height = drop
    shown = slope_text(gradient(plots, cell)).strip_prefix("Slope 1 in ")?.to_float()
      else panic("it's a slope")
    for limit in 2..=5 { expect (shown < F64(limit)) == is_steep(plots, cell, limit) }
  }
}

fn reading(tab: BrowserTab, column: Int, row: Int) -> Text {
  point(tab, column, row)
  text_of(tab, ".readout > :not(#change, #slope)")
}

test "an own site reads true heights, and has none off site" with test_tabs {
  tab = own_site("tip.asc", tip)
  expect reading(tab, 1, 1) == "A1 · Ground | Height 254.00 m | Too steep"
  expect reading(tab, 4, 2) == "B1 · Ground | Height 250.00 m | Locked"
  point(tab, 5, 2)
  expect text_of(tab, ".readout") == "B1 · Off site"
}

test "an own site that's below sea level reads true heights, and has none off site" with test_tabs {
  tab = own_site("polder.asc", polder())
  expect reading(tab, 0, 0) == "A1 · Off site" and reading(tab, 4, 1) == "B1 · Off site"
  expect reading(tab, 1, 1) == "A1 · Ground | Height -2.00 m | Too steep | Locked"
  expect reading(tab, 2, 1) == "A1 · Ground | Height 1.02 m | Too steep"
  expect text_of(tab, "#slopes .badge") == "5 cells too steep"
}

test "only the inside of a site is reshaped, by up to 50 m from its midpoint" with test_tabs {
  set_time_limit(120s)
  tab = own_site("tip.asc", tip)
  paint(tab, "Raise", [(0, 0), (6, 0), (6, 1), (0, 1), (0, 2), (6, 2), (6, 3), (0, 3)])
  expect text_of(tab, ".needed .amount") == "600 m³"

  tab.type("Strength", "200")
  for (tool, height) in [("Lower", "Height 201.55 m"), ("Raise", "Height 301.55 m")] {
    tab.click(tool)
    point(tab, 1, 1)
    tab.pointer_down()
    wait(5s)
    tab.pointer_up()
    expect text_of(tab, "#height") == height
  }
}
