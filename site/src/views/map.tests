import test_tabs { BrowserTab, css, open_tab }
import ../planner { marked, own_site }
import ../rules/grid { cell_at, is_on_map_edge }
import ../rules/sites { Site }
import ../rules/surveys { tip }

with test_tabs

test "both maps mark the ground that the planner has locked or closed, until that's taken off" {
  set_time_limit(120s)
  tab = open_tab("/")
  tab.click(each("Landform", "Cut, fill and hauls"))
  boundary = marked(tab, "locked")
  expect boundary.has(cell_at(0, 12)) and boundary.all(is_on_map_edge)
  expect marked(tab, "closed").is_empty()

  tab.type("Width", "0")
  planner.paint(tab, "Lock", [(15, 13), (16, 13)])
  planner.paint(tab, "Close", [(16, 13), (17, 13)])
  expect marked(tab, "locked") == (boundary + [cell_at(15, 13), cell_at(16, 13)]).sorted()
  expect marked(tab, "closed") == [cell_at(16, 13), cell_at(17, 13)]
  expect tab.is_visible(css("#map .locked .area")) and tab.is_visible(css("#map .closed .area"))
  expect tab.count(css("#map pattern#locked *, #map pattern#closed *")) == 2

  planner.paint(tab, "Unlock", [(16, 13)])
  planner.paint(tab, "Reopen", [(17, 13)])
  expect marked(tab, "locked") == (boundary + [cell_at(15, 13)]).sorted()
  expect marked(tab, "closed") == [cell_at(16, 13)]
  expect tab.attribute(css("#map .closed .edge"), "d")
    == "M160 130v10M160 130h10M170 130v10M160 140h10"
}

test "woods, water and buildings, which are always closed, are drawn as themselves" {
  tab = open_tab("/")
  covers = Site.blackrigg.surveyed().plots.map(plot => plot.cover)
  expect marked(tab, "building") == [1226, 1227, 1228, 1274, 1275, 1276]
  expect tab.count(css("#map .tree")) == covers.count(cover => cover == :wood)
  expect (tab.attribute(css("#map .water"), "d") else "").contains("M385 225L395 225")
}

test "both maps are blank off site, and mark the boundary beside it" {
  tab = own_site("tip.asc", tip)
  tab.click(each("Landform", "Cut, fill and hauls"))
  scale = tab.bounding_box(css("#relief")).width / 480.0
  expect tab.color_at(css("#relief"), 45.0 * scale, 25.0 * scale).a == 255
  for x in [55.0, 255.0] {
    expect tab.color_at(css("#relief"), x * scale, 25.0 * scale).a == 0
  }

  expect marked(tab, "off-site").size == 1536 - 20 and marked(tab, "closed").is_empty()
  expect marked(tab, "locked") == [0, 1, 2, 3, 4, 48, 52, 96, 100, 144, 145, 146, 147, 148]
}
