import test_tabs
import ../planner { change_at, own_site, paint, text_of }
import ../rules/surveys { tip }

test "a Level stroke that begins off site takes the first height that it reaches" with test_tabs {
  tab = own_site("tip.asc", tip)
  tab.type("Width", "3")
  paint(tab, "Level", [(5, 1)])
  expect tab.is_disabled("Undo")

  tab.type("Width", "0")
  paint(tab, "Level", [(6, 2), (3, 2), (1, 1)])
  expect change_at(tab, 3, 2) == "Fill 0.90 m" and change_at(tab, 1, 1) == "Cut 1.00 m"
  expect text_of(tab, ".dug .amount") == "100 m³"
}
