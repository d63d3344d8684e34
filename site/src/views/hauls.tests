import test_tabs { BrowserTab, css, open_tab, wait }
import ../planner {
  Change, make_change, open_as_saved, paint, point, saved_scheme, small_job, text_of,
}
import ../rules/earthworks { Earthworks }
import ../rules/designs { best_plan, eased_and_fenced }
import ../rules/grid { cell_at }
import ../rules/sites { Site }

with test_tabs

test "a haul is listed, drawn and downloaded, beside the earth that's left over" {
  tab = small_job()
  expect text_of(tab, "tbody tr:has(td *)") == "A7 to D7 100 m³ 101 m | Surplus at A7 80 m³"
  expect text_of(tab, "#summary") == "100 m³ is hauled 101 m on average."

  tab.click("A7 to D7")
  curve = tab.attribute(css(".hauls .road"), "d") else ""
  expect curve.starts_with("M35 265") and curve.ends_with("L135 265")
  expect tab.attribute("A7 to D7", "aria-pressed") == "true"
  expect (tab.attribute(css(".traced .road:first-child"), "d") else "").starts_with("M25 265")

  tab.click("Download CSV")
  expect tab.downloads()[0].text().lines()[1..] == ["Haul,A7,D7,100.00,101", "Surplus,A7,,80.00,"]
}

test "closing a route takes its arrow away at once, and the haul then goes round" {
  tab = small_job()
  tab.click("Cut, fill and hauls")
  tab.click("Close")
  point(tab, 8, 24)
  expect tab.count(css(".road")) == 1
  tab.pointer_down()
  point(tab, 8, 28)
  expect tab.count(css(".road")) == 0
  tab.pointer_up()
  wait(1s)

  // Three rows out and three back make six steps diagonal, each 4 m longer.
  expect text_of(tab, "#summary") == "100 m³ is hauled 125 m on average."
}

test "fill on closed ground is listed as a shortage" {
  tab = small_job()
  paint(tab, "Close", [(13, 26)])
  wait(1s)
  expect text_of(tab, "tbody tr:has(td *)") == "Surplus at A7 180 m³ | Shortage at D7 100 m³"
  tab.click("Download CSV")
  expect tab.downloads()[0].text().lines()[1..] == ["Surplus,A7,,180.00,", "Shortage,,D7,100.00,"]
}

test "a centimeter's haul, surplus and shortage are all listed" {
  var design = Site.blackrigg.surveyed()
  var heights = design.heights()
  for (column, rise) in [(2, -1), (5, 1), (9, -1)] { heights[cell_at(column, 26)] += rise }
  design.reshape(heights)
  design.set_closed(cell_at(9, 26), true)

  tab = open_as_saved(:blackrigg, design)
  expect all_rows(tab) == ["A7 to B7 < 1 m³ 30 m", "Surplus at C7 < 1 m³", "Shortage at B7 < 1 m³"]
  tab.click("Download CSV")
  expect tab.downloads()[0].text().lines() == [
    "Item,From,To,Compacted volume (m3),Distance (m)",
    "Haul,A7,B7,0.90,30",
    "Surplus,C7,,0.90,",
    "Shortage,,B7,0.10,",
  ]
}

test "the table and the CSV have every line of a whole site's plan" {
  set_time_limit(120s)
  design = eased_and_fenced(:prosper)
  plan = best_plan(Earthworks(design, 10))
  lines = lines_of(plan)
  expect lines.size > 100 and lines.any(line => line.item is :haul(_, _) and line.volume < 5_00)

  tab = open_as_saved(:prosper, design)
  expect all_rows(tab) == lines.map(line => {
    distance = line.distance.map(meters => " {meters} m") else ""
    "{line.name()} {cubic_meters(line.volume)}{distance}"
  })

  tab.click("Download CSV")
  expect tab.downloads()[0].text() == as_csv(plan)
}

fn expect_longest_first(tab: BrowserTab, site: Site) {
  wait(1s)
  scheme = saved_scheme(tab, site)
  plan = best_plan(Earthworks(scheme.design_on(:made_up(site)), scheme.compaction))
  longest_first = lines_of(plan).filter_map(line => line.distance).sorted().reversed()
  shown = tab.texts(css("tbody tr:has(td *) td:last-child"))
  expect shown[..5] == longest_first[..5].map(meters => "{meters} m")

  // The CSV keeps its own order.
  tab.click("Download CSV")
  expect tab.downloads().last()?.text() == as_csv(plan)
}

test "the longest haul stays first through a stroke, Undo, a slider and a change of site" {
  set_time_limit(120s)
  tab = open_tab("/")
  tab.click("Ease slopes")
  tab.click("Balance earth")
  wait(1s)
  for _ in 0..2 { tab.click("Distance") }
  expect_longest_first(tab, :blackrigg)

  tab.type("Width", "0")
  paint(tab, "Raise", [(40, 26)])
  expect_longest_first(tab, :blackrigg)
  tab.click("Undo")
  expect_longest_first(tab, :blackrigg)
  tab.type("Lost in compaction", "20")
  expect_longest_first(tab, :blackrigg)
  tab.type("Site", "Cwm Du")
  tab.click("Ease slopes")
  expect_longest_first(tab, :cwm_du)
}

// The header that the table is sorted by, and which way.
fn order_shown(tab: BrowserTab) -> List<Text> {
  wait(10s)
  ["ascending", "descending"].flat_map(way => {
    tab.texts(css("th[aria-sort={way}]")).map(label => "{label} {way}")
  })
}

test "the chosen order outlasts every kind of change, until another is chosen or the page reloads" {
  set_time_limit(300s)
  (label, clicks, way) =
    each(("Squares", 2, "descending"), ("Volume", 1, "ascending"), ("Distance", 2, "descending"))
  tab = small_job()
  for _ in 0..clicks { tab.click(label) }
  chosen: List<Text> = ["{label} {way}"]
  for change in Change.all {
    make_change(tab, change)

    // Starting again leaves no table, until there's something to list.
    if change == :start_again { make_change(tab, :stroke) }
    expect order_shown(tab) == chosen
  }

  tab.type("Site", "Cwm Du")
  make_change(tab, :stroke)
  expect order_shown(tab) == chosen

  other = open_tab("/")
  make_change(other, :stroke)
  expect order_shown(other) == [] and order_shown(tab) == chosen

  tab.click(if label == "Volume" { "Distance" } else { "Volume" })
  second_choice = order_shown(tab)
  make_change(tab, :stroke)
  expect second_choice.size == 1 and second_choice != chosen and order_shown(tab) == second_choice
  tab.reload()
  expect order_shown(tab) == []
}

// The table only draws the rows that are in view, so this scrolls through it.
fn all_rows(tab: BrowserTab) -> List<Text> {
  var rows = List<Text>()
  loop {
    unseen = tab.texts(css("tbody tr:has(td *)")).filter(row => not rows.has(row))
    if unseen.is_empty() { return rows }
    rows.append(unseen)
    tab.scroll_by(css(".schedule"), 0.0, 250.0)
    wait(100ms)
  }
}
