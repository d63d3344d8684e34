import test_tabs { css, open_tab, wait }

with test_tabs

test "the map shows gray spoil that's lit from the north-west, and follows the chosen site" {
  tab = open_tab("/")
  scale = tab.bounding_box(css("#relief")).width / 480.0
  sunny = tab.color_at(css("#relief"), 125.0 * scale, 105.0 * scale)
  shady = tab.color_at(css("#relief"), 185.0 * scale, 165.0 * scale)
  expect sunny.r > sunny.g and sunny.r > shady.r + 30

  tab.type("Site", "Wheal Prosper")
  pasture = tab.color_at(css("#relief"), 185.0 * scale, 165.0 * scale)
  expect pasture.g > pasture.b + 30
}
