import test_tabs { css, open_tab }
import ../planner { paint }
import ../rules/sites { Site }

test "the section and the readout show the cell that was dug" with test_tabs {
  tab = open_tab("/")
  paint(tab, "Lower", [(28, 12)])
  meters = F64(Site.blackrigg.surveyed().plots[12 * 48 + 28].surveyed) / 100.0
  expect tab.texts(css("#height")) == ["Height {(meters - 1.0).to_fixed(2)} m"]

  // The drawing is 150 units high for 75 m.
  for (name, height) in [(".surveyed", meters), (".designed", meters - 1.0)] {
    path = tab.attribute(css(name), "d") else ""
    expect path.contains("L285 {(150.0 - 2.0 * height).round_to(1)}L")
  }
}
