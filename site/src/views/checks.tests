import test_tabs { BrowserTab, css, open_tab, wait }
import ../planner {
  change_at, marked, open_design_file, own_site, paint, point, saved_scheme, small_job, text_of,
}
import ../rules/balancing
import ../rules/earthworks { Compaction }
import ../rules/easing
import ../rules/designs { moved_cells }
import ../rules/grid { cell_at, column_of, row_of }
import ../rules/sites { Site }
import ../rules/slopes { Limit }
import ../rules/surveys { grid_file }

with test_tabs

test "the ledger and its bars follow the digging and the compaction" {
  tab = small_job()
  expect text_of(tab, ".amount") == "200 m³ | 180 m³ | 100 m³ | 80 m³ | 0 m³"
  expect text_of(tab, "#earth .badge") == "Earth to spare"
  full = tab.bounding_box(css(".dug span")).width
  expect tab.bounding_box(css(".surplus span")).width.is_near(full * 0.4, 0.1)

  paint(tab, "Raise", [(14, 26)])
  tab.type("Lost in compaction", "25")
  tab.reload()
  wait(1s)
  expect text_of(tab, ".amount") == "200 m³ | 150 m³ | 200 m³ | 0 m³ | 50 m³"
  expect text_of(tab, "#earth .badge") == "Not enough earth"
}

test "a fence across the site leaves both a surplus and a shortage" {
  tab = small_job()
  paint(tab, "Close", [(5, 0), (9, 31)])
  wait(1s)
  expect text_of(tab, ".amount") == "200 m³ | 180 m³ | 100 m³ | 180 m³ | 100 m³"
  expect text_of(tab, "#earth .badge") == "Cut off by closed ground"
}

test "the ledger allows for a fence during a stroke, when there's no plan" {
  tab = small_job()
  paint(tab, "Close", [(5, 0), (9, 31)])
  tab.click("Raise")
  point(tab, 14, 26)
  tab.pointer_down()
  expect text_of(tab, "#hauls > p") == "Matching cuts to fills…"
  expect text_of(tab, ".amount") == "200 m³ | 180 m³ | 200 m³ | 180 m³ | 200 m³"
}

test "easing and balancing finish a site, and a stricter limit reopens it" {
  tab = open_tab("/")
  tab.click("Ease slopes")
  tab.click("Balance earth")
  wait(1s)
  expect text_of(tab, ".report .badge") == "None too steep | Balanced to within 1%"
  tab.click("Balance earth")
  expect tab.has_text(css(".toast"), "as near to balance")

  tab.type("Steepest allowed", "5")
  hatched = (tab.attribute(css("#map .steep .area"), "d") else "").bytes.count(it => it == 'z')
  expect text_of(tab, "#slopes .badge") == "{hatched} cells too steep"
}

test "a pit 4 m deep is hatched with the four cells beside it" {
  tab = open_tab("/")
  tab.click("Ease slopes")
  tab.type("Steepest allowed", "3")
  tab.type("Width", "0")
  tab.type("Strength", "200")
  for _ in 0..2 { paint(tab, "Lower", [(44, 15)]) }
  expect text_of(tab, "#slopes .badge") == "5 cells too steep"
  corners = ["440 140", "430 150", "440 150", "450 150", "440 160"]
  expect tab.attribute(css("#map .steep .area"), "d")
    == corners.map(it => "M{it}h10v10h-10z").join("")
}

test "easing and balancing work to what the sliders say" {
  set_time_limit(120s)
  settings: (Limit, Compaction) = each((2, 30), (5, 0))
  (limit, compaction) = settings
  tab = open_tab("/")
  tab.type("Steepest allowed", "{limit}")
  tab.type("Lost in compaction", "{compaction}")
  expect text_of(tab, ".report output") == "1 in {limit} | {compaction}%"

  var design = Site.blackrigg.surveyed()
  easing.ease(edit design, limit)
  tab.click("Ease slopes")
  expect saved_scheme(tab, :blackrigg).heights == design.heights()

  balancing.balance(edit design, compaction, limit)
  tab.click("Balance earth")
  expect saved_scheme(tab, :blackrigg).heights == design.heights()
  wait(1s)
  expect text_of(tab, ".report .badge") == "None too steep | Balanced to within 1%"
}

// Closes a patch 50 m wide, over rows 13 and 14 of Blackrigg Bing.
fn closed_at(column: Int) -> BrowserTab {
  tab = open_tab("/")
  tab.type("Width", "2")
  paint(tab, "Close", [(column, 13), (column, 14)])
  tab
}

fn changes_on_closed_ground(tab: BrowserTab) -> List<Text> {
  marked(tab, "closed").map(cell => change_at(tab, column_of(cell), row_of(cell)))
}

test "a site is finished around closed ground, which is left unchanged" {
  set_time_limit(120s)
  tab = closed_at(5)
  tab.click("Ease slopes")
  expect tab.count(css(".toast")) == 0
  tab.click("Balance earth")
  wait(1s)
  expect changes_on_closed_ground(tab) == List.filled(26, "Unchanged")
  expect text_of(tab, ".report .badge") == "None too steep | Balanced to within 1%"
}

const no_room =
  "Some slopes have no room to spread. Try unlocking or reopening the ground near them."

test "a closed summit stays too steep, and the page says what to try" {
  set_time_limit(120s)
  tab = closed_at(15)
  before = saved_scheme(tab, :blackrigg)
  tab.click("Ease slopes")
  expect tab.is_visible(no_room)
  expect changes_on_closed_ground(tab) == List.filled(26, "Unchanged")
  expect not marked(tab, "steep").is_empty()

  tab.click("Undo")
  expect saved_scheme(tab, :blackrigg) == before and marked(tab, "closed").size == 26
  expect before.heights == Site.blackrigg.surveyed().heights()
}

test "easing around a closed summit turns no safe cell red, and steepens no steep slope" {
  set_time_limit(120s)
  tab = closed_at(15)
  (steep, before) = (marked(tab, "steep"), saved_scheme(tab, :blackrigg).heights)
  tab.click("Ease slopes")
  (still_steep, after) = (marked(tab, "steep"), saved_scheme(tab, :blackrigg).heights)
  expect steep.size == 394 and still_steep.size < 394
  expect still_steep.filter(cell => not steep.has(cell)) == []
  for cell in still_steep {
    for other in grid.neighbors[cell] {
      drop = (after[cell] - after[other]).abs()
      expect drop * 4 <= grid.step_meters(cell, other) * 100
        or drop <= (before[cell] - before[other]).abs()
    }
  }
}

test "easing mends a bump, and leaves the ground by a high boundary cell that it can't mend" {
  set_time_limit(120s)
  tab = own_site("edge.asc", grid_file(13, 5, 10, (x, y) => match (x, y) {
    (0, 2) => "262"
    (10, 2) => "254"
    else => "250"
  }))

  expect text_of(tab, "#slopes .badge") == "15 cells too steep"
  tab.click("Ease slopes")
  expect text_of(tab, "#slopes .badge") == "6 cells too steep"
  for column in 0..=6 {
    for row in 0..5 { expect change_at(tab, column, row) == "Unchanged" }
  }

  for button in ["Ease slopes", "Undo"] { tab.click(button) }
  wait(1s)
  expect tab.is_visible("Nothing moved yet") and tab.is_disabled("Undo")
}

test "easing moves nothing on a hillside that's too steep from one boundary to the other" {
  tab = own_site("hill.asc", grid_file(48, 32, 10, (_, row) => "{2500 + 26 * row}e-1"))
  tab.click("Ease slopes")
  wait(1s)
  expect text_of(tab, ".report .badge") == "1,536 cells too steep | Nothing moved yet"
  expect tab.is_visible(no_room) and tab.is_disabled("Undo")
}

test "a brush can fill closed ground, easing leaves that fill, and balancing takes it back" {
  set_time_limit(120s)
  tab = open_tab("/")
  tab.type("Width", "0")
  tab.type("Strength", "200")
  paint(tab, "Close", [(40, 26)])
  paint(tab, "Raise", [(40, 26)])
  wait(1s)
  expect change_at(tab, 40, 26) == "Fill 2.00 m" and text_of(tab, ".shortage .amount") == "200 m³"
  tab.click("Ease slopes")
  expect change_at(tab, 40, 26) == "Fill 2.00 m"
  tab.click("Balance earth")
  expect change_at(tab, 40, 26) == "Unchanged"
}

test "easing one bump leaves the rest of a finished design as it was" {
  set_time_limit(120s)
  tab = open_tab("/")
  tab.type("Site", "Wheal Prosper")
  tab.click("Ease slopes")
  tab.click("Balance earth")
  tab.type("Width", "0")
  tab.type("Strength", "200")
  for _ in 0..2 { paint(tab, "Raise", [(28, 29)]) }
  expect text_of(tab, "#slopes .badge") == "9 cells too steep"

  bumped = saved_scheme(tab, :prosper).heights
  tab.click("Ease slopes")
  wait(1s)
  for cell in moved_cells(bumped, saved_scheme(tab, :prosper).heights) {
    expect (column_of(cell) - 28).abs() <= 2 and (row_of(cell) - 29).abs() <= 2
  }

  expect text_of(tab, ".report .badge") == "None too steep | Balanced to within 1%"
}

test "where there's room to mend only one end of a slope, easing mends the gentler" {
  set_time_limit(120s)
  (middle_row, left_steep, changes) = each(
    ("257.9 255 253 250", [2, 3], ["Fill 0.50 m", "Unchanged"]),
    ("258 255 253 250.1", [0, 1], ["Unchanged", "Cut 0.50 m"]),
  )
  tab = own_site("slope.asc", grid_file(4, 3, 10, (x, y) => {
    if y == 1 { middle_row.words().list()[x] } else { "{257 - 2 * x}" }
  }))

  expect text_of(tab, "#slopes .badge") == "4 cells too steep"
  tab.click("Ease slopes")
  expect marked(tab, "steep") == left_steep.map(column => cell_at(column, 1))
  expect change_at(tab, 1, 1) == changes[0] and change_at(tab, 2, 1) == changes[1]
}

test "a mound that's been closed takes three presses of Balance earth" {
  set_time_limit(120s)
  tab = own_site("level.asc", grid_file(48, 32, 10, (_, _) => "250"))
  mound = grid_file(48, 32, 10, (x, y) => {
    ring = max((x - 20).abs(), (y - 15).abs())
    "{max(2560 - 15 * ring, 2500)}e-1"
  })

  expect open_design_file(tab, "mound.asc", mound) == "mound.asc changed 49 cells."
  tab.type("Width", "6")
  paint(tab, "Close", [(20, 15)])
  for shortage in ["12,600 m³", "4,400 m³", "300 m³"] {
    wait(1s)
    expect text_of(tab, ".shortage .amount") == shortage
    tab.click("Balance earth")
  }

  wait(1s)
  expect text_of(tab, "#earth .badge") == "Nothing moved yet"
}
