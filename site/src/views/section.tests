import test_tabs { css, open_tab }
import ../planner { own_site, paint, point, text_of }
import ../rules/sites { Site }
import ../rules/surveys { cone, notched, polder }

test "the section and the readout show the cell that was dug" with test_tabs {
  tab = open_tab("/")
  paint(tab, "Lower", [(28, 12)])
  meters = F64(Site.blackrigg.surveyed().plots[12 * 48 + 28].surveyed) / 100.0
  expect tab.texts(css("#height")) == ["Height {(meters - 1.0).to_fixed(2)} m"]

  // The drawing is 150 units high for 75 m.
  for (name, height) in [(".surveyed", meters), (".designed", meters - 1.0)] {
    path = tab.attribute(css(name), "d") else ""
    expect path.contains("L285 {(150.0 - 2.0 * height).round_to(1)}L")
  }
}

test "the scale has true heights, on a mountain or below sea level" with test_tabs {
  set_time_limit(120s)
  expect text_of(open_tab("/"), "#section text") == "20 m | 40 m | 60 m"
  expect text_of(own_site("cone.asc", cone()), "#section text") == "400 m | 420 m | 440 m"
  expect text_of(own_site("polder.asc", polder()), "#section text") == "-40 m | -20 m | 0 m"
}

test "the section is blank off site, and its ground is level with its scale" with test_tabs {
  tab = own_site("notch.asc", notched(28))
  point(tab, 23, 5)
  for name in [".surveyed", ".designed"] {
    path = tab.attribute(css("#section {name}"), "d") else ""
    expect path.contains("L235 50H240M250 50L255 50L") and path.ends_with("H480")
  }

  expect (tab.attribute(css("#section .ground"), "d") else "").contains("H240V150H0zM250 50")
  expect tab.attribute(css("#section text", text: "300 m"), "y") == "47"
  expect tab.count(css("#section circle")) == 1
  point(tab, 24, 5)
  expect tab.count(css("#section circle")) == 0
}
