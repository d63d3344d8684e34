import test_tabs { css, open_tab }
import ../planner { paint }

test "a made-up site's design downloads with its south-west corner at 0, 0" with test_tabs {
  tab = open_tab("/")
  tab.type("Site", "Cwm Du")
  paint(tab, "Raise", [(15, 13)])
  tab.click("Download design")
  file = tab.downloads()[0]
  expect file.name == "cwm_du-design.asc"
  expect file.text().starts_with("ncols 48\nnrows 32\nxllcorner 0\nyllcorner 0\ncellsize 10\n")

  meters = F64(Site.cwm_du.surveyed().plots[13 * 48 + 15].surveyed) / 100.0
  expect file.text().lines()[6 + 13].split(' ').list()[15] == (meters + 1.0).to_fixed(2)
}

test "the buttons stay on the title's line in a window that's 1280 pixels wide" with test_tabs {
  tab = open_tab("/")
  for site in Site.all {
    tab.type("Site", site.title)
    expect tab.bounding_box(css(".masthead")).height < 55.0
  }
}

test "Help tells of Open design" with test_tabs {
  tab = open_tab("/")
  tab.click("Help")
  expect tab.has_text(css("dialog"), "Open design puts such a file's heights on the site")
}
