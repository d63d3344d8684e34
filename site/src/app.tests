import test_tabs { css, open_tab, wait }
import ./planner { change_at, own_site, paint, point, slide_finger, text_of, touch }

with test_tabs

test "the README's example runs as it's shown" {
  tab = own_site(
    "heap.asc",
    """
      ncols 9
      nrows 5
      xllcorner 305000
      yllcorner 201000
      cellsize 10
      250 250 250 250 250 250 250 250 250
      250 250 250 250 250 250 250 250 250
      250 250 255 250 250 250 246 250 250
      250 250 250 250 250 250 250 250 250
      250 250 250 250 250 250 250 250 250
      """,
  )
  expect text_of(tab, "#slopes .badge") == "18 cells too steep"

  tab.click("Ease slopes")
  wait(1s)
  expect text_of(tab, "#slopes .badge") == "None too steep"
  expect text_of(tab, ".amount") == "412 m³ | 371 m³ | 413 m³ | 0 m³ | 42 m³"

  tab.click("Balance earth")
  wait(1s)
  expect text_of(tab, ".amount") == "434 m³ | 391 m³ | 391 m³ | 0 m³ | < 1 m³"
  expect tab.texts(css("tbody tr:has(td *)")) == [
    "A1 to A1 231 m³ 10 m",
    "B1 to B1 154 m³ 10 m",
    "B1 to A1 5 m³ 20 m",
    "Shortage at A1 < 1 m³",
  ]
}

test "the map shows gray spoil that's lit from the north-west, and follows the chosen site" {
  tab = open_tab("/")
  scale = tab.bounding_box(css("#relief")).width / 480.0
  sunny = tab.color_at(css("#relief"), 125.0 * scale, 105.0 * scale)
  shady = tab.color_at(css("#relief"), 185.0 * scale, 165.0 * scale)
  expect sunny.r > sunny.g and sunny.r > shady.r + 30

  tab.type("Site", "Wheal Prosper")
  pasture = tab.color_at(css("#relief"), 185.0 * scale, 165.0 * scale)
  expect pasture.g > pasture.b + 30
}

test "a stroke is one step to undo and redo, and a quick drag leaves no gaps" {
  tab = open_tab("/")
  tab.type("Width", "0")
  paint(tab, "Raise", [(3, 26), (12, 26)])
  expect change_at(tab, 7, 26) == "Fill 1.00 m" and change_at(tab, 7, 27) == "Unchanged"
  tab.press("ctrl+z")
  expect change_at(tab, 3, 26) == "Unchanged" and tab.is_disabled("Undo")
  tab.click("Redo")
  expect change_at(tab, 12, 26) == "Fill 1.00 m"
}

test "a brush that's held goes on digging, and Escape takes the whole stroke back" {
  tab = open_tab("/")
  point(tab, 15, 13)
  tab.pointer_down()
  wait(450ms)
  expect text_of(tab, "#change") == "Cut 4.00 m"
  tab.press("escape")
  wait(1s)
  expect change_at(tab, 16, 13) == "Unchanged"
  tab.pointer_up()
  expect tab.is_disabled("Undo")
}

test "a brush that's held off the map goes on working at its edge" {
  tab = open_tab("/")
  point(tab, 40, 16)
  tab.pointer_down()
  point(tab, 55, 16)
  dug = text_of(tab, ".dug .amount")
  wait(1s)
  expect text_of(tab, ".dug .amount") != dug and text_of(tab, ".readout strong").starts_with("L5")
}

test "Undo in the middle of a stroke ends it" {
  tab = open_tab("/")
  paint(tab, "Lower", [(15, 13)])
  tab.pointer_down()
  tab.press("ctrl+z")
  wait(1s)
  tab.pointer_up()
  expect change_at(tab, 15, 13) == "Cut 1.00 m"
}

test "a swipe on the map paints, and doesn't scroll a phone that's held sideways" {
  tab = open_tab("/")
  tab.resize(844, 390)
  touch(tab, 20, 10)
  top = tab.bounding_box(css(".board")).y
  for row in [8, 6, 4] { slide_finger(tab, 20, row) }
  tab.finger_up()
  expect tab.bounding_box(css(".board")).y == top
  expect change_at(tab, 20, 6).starts_with("Cut")
}

test "a second finger doesn't paint, and an interrupted touch is taken back" {
  tab = open_tab("/")
  touch(tab, 5, 9)
  touch(tab, 30, 9, finger: 2)
  slide_finger(tab, 32, 9, finger: 2)
  tab.finger_up(finger: 2)
  expect tab.has_text(css(".readout"), "Pasture") and text_of(tab, "#change") == "Cut 1.00 m"
  tab.cancel_touch()
  expect change_at(tab, 5, 9) == "Unchanged" and tab.is_disabled("Undo")
}

// A finger doesn't give the board the focus, so no blur ends its stroke.
test "a finger's stroke is kept if the site is changed before it lifts" {
  tab = open_tab("/")
  touch(tab, 5, 9)
  tab.type("Site", "Cwm Du")
  tab.finger_up()
  expect change_at(tab, 5, 9) == "Unchanged"
  tab.type("Site", "Blackrigg Bing")
  expect change_at(tab, 5, 9) == "Cut 1.00 m"
}

test "locked ground keeps its height, and the boundary can't be unlocked" {
  tab = open_tab("/")
  tab.type("Width", "0")
  paint(tab, "Lock", [(2, 12)])
  paint(tab, "Unlock", [(0, 12)])
  paint(tab, "Raise", [(0, 12), (2, 12)])
  expect [0, 1, 2].map(column => change_at(tab, column, 12))
    == ["Unchanged", "Fill 1.00 m", "Unchanged"]
  expect text_of(tab, ".readout .badge") == "Locked"
}

test "the keys choose a tool, move the brush and paint" {
  tab = open_tab("/")
  tab.focus(css(".board"))
  for key in ["1", "[", "[", "[", "[", "right", "down", "space"] { tab.press(key) }
  expect change_at(tab, 16, 14) == "Fill 1.00 m" and change_at(tab, 15, 14) == "Unchanged"
}

test "each site keeps its own work, through a reload" {
  tab = open_tab("/")
  paint(tab, "Lower", [(9, 9)])
  tab.type("Site", "Cwm Du")
  expect change_at(tab, 9, 9) == "Unchanged" and tab.is_disabled("Undo")
  paint(tab, "Raise", [(9, 9)])
  tab.reload()
  expect change_at(tab, 9, 9) == "Fill 1.00 m"
  tab.type("Site", "Blackrigg Bing")
  expect change_at(tab, 9, 9) == "Cut 1.00 m"
}

test "two tabs share their work, and neither can undo the other's" {
  (first, second) = (open_tab("/"), open_tab("/"))
  paint(first, "Lower", [(9, 9)])
  paint(second, "Raise", [(30, 9)])
  expect change_at(second, 9, 9) == "Cut 1.00 m" and change_at(first, 30, 9) == "Fill 1.00 m"
  expect first.is_disabled("Undo")
  first.type("Site", "Cwm Du")
  paint(first, "Lower", [(9, 9)])
  expect second.is_enabled("Undo") and change_at(second, 9, 9) == "Cut 1.00 m"
}

test "starting again asks first, and can be undone" {
  tab = open_tab("/")
  paint(tab, "Lower", [(9, 9)])
  tab.click("Start again")
  tab.click("Cancel")
  expect change_at(tab, 9, 9) == "Cut 1.00 m"
  tab.click("Start again")
  tab.click("Clear my work")
  wait(1s)
  expect change_at(tab, 9, 9) == "Unchanged" and tab.is_visible("Nothing moved yet")
  tab.click("Undo")
  expect change_at(tab, 9, 9) == "Cut 1.00 m"
}

test "the page and its help fit a phone" {
  tab = open_tab("/")
  tab.resize(390, 800)
  tab.click("Ease slopes")
  wait(1s)
  expect not tab.overflows_horizontally(css("html, .schedule"))
  tab.click("Help")
  expect not tab.overflows_horizontally(css("dialog"))
  tab.press("escape")
  expect tab.count(css("dialog")) == 0
}
