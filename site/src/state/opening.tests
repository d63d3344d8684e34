import json
import test_tabs { BrowserTab, css, open_tab, wait }
import ../planner {
  change_at, key_of, open_design_file, open_survey, own_site, paint, point, site_shown, text_of,
  touch,
}
import ../rules/saved { OwnSite }
import ../rules/surveys { cone, grid_file, leveled, notched, one_height, patch, tip }

with test_tabs

fn fill_90_cm(tab: BrowserTab, column: Int, row: Int) {
  tab.type("Strength", "90")
  paint(tab, "Raise", [(column, row)])
  wait(1s)
}

test "a survey opens as a site, whose hauls and design download under its name" {
  tab = own_site("tip.asc", tip)
  expect site_shown(tab) == "tip" and text_of(tab, "#slopes .badge") == "9 cells too steep"
  for _ in 0..2 { paint(tab, "Lower", [(1, 1)]) }
  fill_90_cm(tab, 3, 2)
  expect text_of(tab, "#slopes .badge, .surplus .amount, #summary")
    == "None too steep | 90 m³ | 90 m³ is hauled 24 m on average."

  for button in ["Download CSV", "Download design"] { tab.click(button) }
  expect tab.downloads().map(file => file.name) == ["tip-hauls.csv", "tip-design.asc"]
  design = tab.downloads()[1].text()
  expect design.starts_with(
    "ncols 48\nnrows 32\nxllcorner 305000\nyllcorner 200720\ncellsize 10\nNODATA_value -9999\n"
  )
  expect design.lines()[7].starts_with("250.00 252.00 250.00 250.00 250.00 -9999 ")
}

test "trucks go round ground that's off site, or are cut off by it" {
  (depth, report) = each(
    (28, "0 m³ | 0 m³ | 90 m³ is hauled 504 m on average."),
    (32, "90 m³ | 90 m³ | No cut can reach a fill yet."),
  )
  tab = own_site("notch.asc", notched(depth))
  expect text_of(tab, "#slopes .badge") == "None too steep"
  paint(tab, "Unlock", [(23, 5)])
  paint(tab, "Reopen", [(24, 5)])
  expect tab.is_disabled("Undo")
  paint(tab, "Lower", [(20, 5)])
  fill_90_cm(tab, 28, 5)
  expect text_of(tab, ".surplus .amount, .shortage .amount, #summary") == report
}

fn all_stored(tab: BrowserTab) -> List<(Text, Text?)> {
  tab.stored_keys(:local).map(key => (key, tab.stored(:local, key)))
}

test "each refusal has its own reason, and changes nothing" {
  set_time_limit(120s)
  tab = open_tab("/")
  tab.type("Site", "Cwm Du")
  paint(tab, "Raise", [(9, 9)])
  before = all_stored(tab)
  files: List<(Text, Text)> = [
    (tip.strip_suffix(" 250") else "", "too few heights"),
    (tip.replace("254", "25O"), "On line 7"),
    (tip.replace("cellsize 10", "cellsize 3"), "cellsize of 1, 2, 5 or 10"),
    (tip.replace("254", "349.11"), "more than 100 m apart"),
    (tip.replace("nrows 4", "nrows 2").lines()[..7].join("\n"), "no cell inside its boundary"),
    ("", "It's empty"),
    (grid_file(49, 4, 10, (_, _) => "250"), "490 m from west to east"),
    (tip, "no room to save it"),
  ]
  for (text, reason) in files {
    tab.set_storage_full(text == tip)
    open_survey(tab, "tip.asc", text)
    notice = text_of(tab, "[role=alert]")
    expect notice.starts_with("tip.asc wasn't opened. ") and notice.contains(reason)
    expect site_shown(tab) == "Cwm Du" and tab.count(css(".masthead option")) == 3
    expect all_stored(tab) == before
  }

  tab.set_storage_full(false)
  tab.click("Undo")
  expect change_at(tab, 9, 9) == "Unchanged"
  open_survey(tab, "tip.asc", tip.replace("254", "349.10"))
  expect site_shown(tab) == "tip" and tab.count(css(".notice")) == 0
}

test "a survey's nan is off site if its header says so, and is refused if not" {
  file = (tip.strip_suffix("250") else "") + "NaN"
  tab = own_site("tip.asc", file)
  expect text_of(tab, "[role=alert]")
    == "tip.asc wasn't opened. On line 9 it has “NaN”, which isn't a number."

  open_survey(tab, "tip.asc", file.replace("cellsize 10", "cellsize 10\nNODATA_value nan"))
  point(tab, 4, 3)
  expect site_shown(tab) == "tip" and text_of(tab, ".readout") == "B1 · Off site"
}

test "-nan is refused, even where nan means no data" {
  file = grid_file(3, 3, 10, (x, y) => if (x, y) == (2, 2) { "-nan" } else { "250" })
  tab = own_site("a.asc", file.replace("cellsize 10", "cellsize 10\nNODATA_value nan"))
  expect text_of(tab, "[role=alert]")
    == "a.asc wasn't opened. On line 9 it has “-nan”, which isn't a number."
}

test "a file that isn't text is refused, and the reason can be dismissed" {
  tab = open_tab("/")
  tab.add_file("tip.tif", "image/tiff", [0x49, 0x49, 0x2a, 0xff, 0xfe])
  tab.type(css(".masthead > input[type=file]"), "tip.tif")
  wait(1s)
  expect tab.has_text(css(".notice"), "couldn't be read as text")
  tab.click("Dismiss")
  expect tab.count(css(".notice")) == 0
}

test "a file of the greatest size opens, and a larger one is refused" {
  set_time_limit(120s)
  largest = tip + " ".repeat(20_000_000 - tip.size)
  tab = own_site("large.asc", largest)
  open_survey(tab, "larger.asc", largest + " ")
  expect site_shown(tab) == "large" and tab.has_text(css(".notice"), "It's over 20 MB")
}

test "a finished design opens as a survey that needs no work, and downloads the same" {
  tab = open_tab("/")
  for button in ["Ease slopes", "Balance earth", "Download design"] { tab.click(button) }
  wait(1s)
  (finished, file) = (text_of(tab, ".report"), tab.downloads()[0])
  open_survey(tab, file.name, file.text())
  expect site_shown(tab) == "blackrigg-design"
  expect text_of(tab, ".report .badge") == "None too steep | Nothing moved yet"
  tab.click("Download design")
  expect tab.downloads()[1].body == file.body

  tab.type("Site", "Blackrigg Bing")
  wait(1s)
  expect text_of(tab, ".report") == finished
}

test "the largest survey can be finished, and stays so through a reload" {
  set_time_limit(120s)
  tab = own_site("cone.asc", cone())
  for button in ["Ease slopes", "Balance earth"] { tab.click(button) }
  for _ in 0..2 {
    wait(1s)
    expect site_shown(tab) == "cone"
    expect text_of(tab, ".report .badge") == "None too steep | Balanced to within 1%"
    tab.reload()
  }
}

fn figures_at(tab: BrowserTab, column: Int, row: Int) -> Text {
  point(tab, column, row)
  text_of(tab, "#height, #change")
}

test "a design's hauls are measured against the survey, in every tab and after a reload" {
  set_time_limit(120s)
  (tab, second) = (own_site("tip.asc", tip), open_tab("/"))
  expect open_design_file(tab, "level.asc", leveled()) == "level.asc changed 2 cells."
  for _ in 0..2 {
    for it in [tab, second] {
      expect figures_at(it, 1, 1) == "Height 252.00 m | Cut 2.00 m"
      expect text_of(it, "#slopes .badge, .surplus .amount, #summary")
        == "None too steep | 90 m³ | 90 m³ is hauled 24 m on average."
      expect site_shown(it) == "tip" and it.count(css(".masthead option")) == 4
    }

    tab.reload()
    wait(1s)
  }
}

test "a design is one step of Undo, unless it changes no cell" {
  tab = own_site("tip.asc", tip)
  expect open_design_file(tab, "level.asc", leveled()) == "level.asc changed 2 cells."
  expect open_design_file(tab, "level.asc", leveled()) == "level.asc changed no cells."
  tab.click("Undo")
  wait(1s)
  expect text_of(tab, ".report .badge") == "9 cells too steep | Nothing moved yet"
  expect open_design_file(tab, "tip.asc", tip) == "tip.asc changed no cells."
  expect tab.is_disabled("Undo")
  tab.click("Redo")
  expect figures_at(tab, 1, 1) == "Height 252.00 m | Cut 2.00 m"
}

test "a patch leaves the rest of the design as it was" {
  tab = own_site("tip.asc", tip)
  paint(tab, "Raise", [(2, 1)])
  expect open_design_file(tab, "patch.asc", patch) == "patch.asc changed 1 cell."
  expect figures_at(tab, 1, 1) == "Height 251.51 m | Cut 2.49 m"
  expect figures_at(tab, 2, 1) == "Height 251.00 m | Fill 1.00 m"
  expect text_of(tab, ".surplus .amount, #summary") == "124 m³ | 100 m³ is hauled 10 m on average."
}

test "a design's nan leaves its cell as it was, if the header says that's no data" {
  tab = own_site("tip.asc", tip)
  file = leveled().replace("252", "nan")
  expect open_design_file(tab, "level.asc", file)
    == "level.asc wasn't opened. On line 7 it has “nan”, which isn't a number."

  declared = file.replace("cellsize 10", "cellsize 10\nNODATA_value nan")
  expect open_design_file(tab, "level.asc", declared) == "level.asc changed 1 cell."
  expect figures_at(tab, 1, 1) == "Height 254.00 m | Unchanged"
}

test "a design that's refused has its own reason, and changes nothing, not even Undo" {
  set_time_limit(120s)
  tab = own_site("tip.asc", tip)
  for column in [2, 3] { paint(tab, "Raise", [(column, 1)]) }
  tab.click("Undo")
  before = all_stored(tab)
  files: List<(Text, Text)> = [
    (leveled().replace("305000", "305010"), "It lies somewhere else."),
    (leveled().replace("252", "301.56"), "It has a cell at 301.56 m in square A1"),
    (leveled().strip_suffix(" 250") else "", "It has too few heights"),
    (leveled() + " ".repeat(20_000_000), "It's over 20 MB"),
  ]
  for (text, reason) in files {
    expect open_design_file(tab, "level.asc", text).starts_with("level.asc wasn't opened. {reason}")
    expect all_stored(tab) == before and tab.is_enabled("Redo")
    expect change_at(tab, 1, 1) == "Unchanged" and change_at(tab, 2, 1) == "Fill 1.00 m"
  }

  tab.click("Undo")
  expect change_at(tab, 2, 1) == "Unchanged" and tab.is_disabled("Undo")
  expect open_design_file(tab, "level.asc", leveled().replace("252", "301.55"))
    == "level.asc changed 2 cells."
  expect figures_at(tab, 1, 1) == "Height 301.55 m | Fill 47.55 m"
}

// Level ground at 250 m, with one higher cell.
fn knoll(west: Str, south: Str, meters: Int) -> Text {
  grid_file(5, 4, 10, (x, y) => if (x, y) == (1, 1) { "{meters}" } else { "250" })
    .replace("xllcorner 0", "xllcorner {west}")
    .replace("yllcorner 0", "yllcorner {south}")
}

test "a design whose corner is out by up to a millimeter opens, and the site keeps its own" {
  set_time_limit(120s)
  tab = own_site("knoll.asc", knoll("305000.1", "201000", 254))
  before = all_stored(tab)
  for (west, south) in [("305000.1011", "201000"), ("305000.1", "200999.9989")] {
    expect open_design_file(tab, "d.asc", knoll(west, south, 252))
      .starts_with("d.asc wasn't opened. It lies somewhere else.")
    expect all_stored(tab) == before and tab.is_disabled("Undo")
  }

  for (west, south) in [("305000.099999999977", "201000"), ("305000.101", "200999.999")] {
    expect open_design_file(tab, "d.asc", knoll(west, south, 252)) == "d.asc changed 1 cell."
    tab.click("Download design")
    tab.click("Undo")
  }

  tab.reload()
  tab.click("Download design")
  expect tab.downloads().map(file => file.text().lines()[2..4].join(" "))
    == List.filled(3, "xllcorner 305000.1 yllcorner 200720")
}

test "a finished design opens on its site after starting again, and downloads the same" {
  set_time_limit(120s)
  tab = open_tab("/")
  for button in ["Ease slopes", "Balance earth"] { tab.click(button) }
  wait(1s)
  for button in ["Download design", "Download CSV", "Start again", "Clear my work"] {
    tab.click(button)
  }

  file = tab.downloads()[0]
  expect open_design_file(tab, file.name, file.text()).ends_with(" cells.")
  expect text_of(tab, ".report .badge") == "None too steep | Balanced to within 1%"
  for button in ["Download design", "Download CSV"] { tab.click(button) }
  expect tab.downloads()[2..] == tab.downloads()[..2]
}

test "one made-up site's design opens on another, since they share a corner" {
  set_time_limit(120s)
  tab = open_tab("/")
  for button in ["Ease slopes", "Balance earth", "Download design"] { tab.click(button) }
  tab.type("Site", "Cwm Du")
  expect open_design_file(tab, "b.asc", tab.downloads()[0].text())
    == "b.asc changed 1,203 cells. 333 locked cells kept their heights."
  tab.click("Undo")
  wait(1s)
  expect text_of(tab, ".report .badge") == "487 cells too steep | Nothing moved yet"
}

test "a design moves no locked cell, and leaves the marks and the sliders as they are" {
  set_time_limit(120s)
  tab = own_site("tip.asc", tip)
  for tool in ["Lower", "Lock"] { paint(tab, tool, [(1, 1)]) }
  paint(tab, "Close", [(3, 2)])
  tab.type("Steepest allowed", "2")
  tab.type("Lost in compaction", "22")
  expect open_design_file(tab, "level.asc", leveled())
    == "level.asc changed 1 cell. 1 locked cell kept its height."
  expect open_design_file(tab, "edge.asc", leveled().replace("\n250 252", "\n251 252"))
    == "edge.asc changed no cells. 2 locked cells kept their heights."

  tab.reload()
  expect figures_at(tab, 0, 1) == "Height 250.00 m | Unchanged"
  expect figures_at(tab, 1, 1) == "Height 253.00 m | Cut 1.00 m"
    and tab.has_text(css(".readout"), "Locked")
  expect change_at(tab, 3, 2) == "Fill 0.90 m" and tab.has_text(css(".readout"), "Closed")
  expect tab.value("Steepest allowed") == "2" and tab.value("Lost in compaction") == "22"
}

test "a design changes neither the survey nor another site, even one from the same survey" {
  set_time_limit(120s)
  tab = open_tab("/")
  paint(tab, "Lower", [(9, 9)])
  for _ in 0..2 { open_survey(tab, "tip.asc", tip) }
  (key, before) = (key_of(tab, "tip (2)"), all_stored(tab))
  survey = json.decode<OwnSite>(tab.stored(:local, key) else "").survey
  expect open_design_file(tab, "level.asc", leveled()) == "level.asc changed 2 cells."
  expect all_stored(tab).filter(it => not before.has(it)).map(it => it.0) == [key]
  expect json.decode<OwnSite>(tab.stored(:local, key) else "").survey == survey

  tab.type("Site", "Cwm Du")
  expect open_design_file(tab, "spot.asc", one_height(9, 9, 50)) == "spot.asc changed 1 cell."
  tab.type("Site", "Blackrigg Bing")
  expect change_at(tab, 9, 9) == "Cut 1.00 m"
}

test "a design that gives way to another tab's work isn't said to have changed anything" {
  tab = own_site("tip.asc", tip)
  expect open_design_file(tab, "level.asc", patch) == "level.asc changed 1 cell."
  theirs = tab.stored(:local, key_of(tab, "tip"))?.replace(`"limit":4`, `"limit":2`)
  tab.store(:local, key_of(tab, "tip"), theirs, is_heard: false)
  expect open_design_file(tab, "level.asc", leveled()) == ""
  expect tab.has_text(css(".toast"), "Another tab") and change_at(tab, 3, 2) == "Unchanged"
}

test "a stroke that's under way outlasts a refused design, and is a step before one that opens" {
  tab = own_site("tip.asc", tip)
  touch(tab, 2, 2)
  expect open_design_file(tab, "level.asc", "") == "level.asc wasn't opened. It's empty."
  expect tab.is_disabled("Undo")
  expect open_design_file(tab, "patch.asc", patch) == "patch.asc changed 1 cell."
  tab.cancel_touch()
  tab.click("Undo")
  expect change_at(tab, 1, 1) == "Unchanged" and change_at(tab, 2, 2).starts_with("Cut")
  tab.click("Undo")
  expect change_at(tab, 2, 2) == "Unchanged" and tab.is_disabled("Undo")
}
