import test_tabs { css, wait }
import ../planner { paint, point, small_job, text_of }

with test_tabs

test "a haul is listed, drawn and downloaded, beside the earth that's left over" {
  tab = small_job()
  expect text_of(tab, "tbody tr:has(td *)") == "A7 to D7 100 m³ 101 m | Surplus at A7 80 m³"
  expect text_of(tab, "#summary") == "100 m³ is hauled 101 m on average."

  tab.click("A7 to D7")
  curve = tab.attribute(css(".hauls .road"), "d") else ""
  expect curve.starts_with("M35 265") and curve.ends_with("L135 265")
  expect tab.attribute("A7 to D7", "aria-pressed") == "true"
  expect (tab.attribute(css(".traced .road:first-child"), "d") else "").starts_with("M25 265")

  tab.click("Download CSV")
  expect tab.downloads()[0].text().lines()[1..] == ["Haul,A7,D7,100.00,101", "Surplus,A7,,80.00,"]
}

test "closing a route takes its arrow away at once, and the haul then goes round" {
  tab = small_job()
  tab.click("Cut, fill and hauls")
  tab.click("Close")
  point(tab, 8, 24)
  expect tab.count(css(".road")) == 1
  tab.pointer_down()
  point(tab, 8, 28)
  expect tab.count(css(".road")) == 0
  tab.pointer_up()
  wait(1s)

  // Three rows out and three back make six steps diagonal, each 4 m longer.
  expect text_of(tab, "#summary") == "100 m³ is hauled 125 m on average."
}

test "fill on closed ground is listed as a shortage" {
  tab = small_job()
  paint(tab, "Close", [(13, 26)])
  wait(1s)
  expect text_of(tab, "tbody tr:has(td *)") == "Surplus at A7 180 m³ | Shortage at D7 100 m³"
  tab.click("Download CSV")
  expect tab.downloads()[0].text().lines()[1..] == ["Surplus,A7,,180.00,", "Shortage,,D7,100.00,"]
}
