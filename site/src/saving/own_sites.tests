import test_tabs { BrowserTab, css, open_tab, wait }
import ../planner {
  Change, change_at, key_of, make_change, open_survey, own_site, paint, point, site_shown, text_of,
  touch, unsaved_warning,
}
import ../rules/surveys { grid_file, notched, tip }

with test_tabs

const removed = "tip was removed, so this is Blackrigg Bing."

fn remove_shown(tab: BrowserTab) {
  tab.click("Remove site")
  tab.click("Remove it")
  wait(1s)
}

fn own_names(tab: BrowserTab) -> List<Text> {
  List.filled_by(tab.count(css(".masthead option")) - 3, i => {
    tab.name_of(css(".masthead option:nth-child({i + 4})"))
  })
}

test "an own site is shared between tabs, outlasts a reload, and can be started again" {
  set_time_limit(120s)
  other = open_tab("/")
  tab = own_site("tip.asc", tip)
  expect site_shown(other) == "Blackrigg Bing"
  other.type("Site", "tip")
  paint(tab, "Lower", [(1, 1)])
  tab.type("Lost in compaction", "22")
  expect change_at(other, 1, 1) == "Cut 1.00 m" and other.value("Lost in compaction") == "22"

  tab.reload()
  expect change_at(tab, 1, 1) == "Cut 1.00 m" and tab.value("Lost in compaction") == "22"
  make_change(tab, :start_again)
  expect change_at(other, 1, 1) == "Unchanged" and text_of(other, "#height") == "Height 254.00 m"
  tab.click("Undo")
  expect change_at(other, 1, 1) == "Cut 1.00 m"
}

test "own sites are listed after the made-up ones, in the order of their characters' codes" {
  set_time_limit(120s)
  tab = open_tab("/")
  for name in ["alpha.asc", "Zed.asc", "tip 2.asc", "tip 10.asc"] { open_survey(tab, name, tip) }
  expect List.filled_by(3, i => tab.name_of(css(".masthead option:nth-child({i + 1})")))
    == ["Blackrigg Bing", "Wheal Prosper", "Cwm Du"]
  expect own_names(tab) == ["Zed", "alpha", "tip 10", "tip 2"]
}

test "removing a site asks first, moves every tab off it, and spares the other sites" {
  set_time_limit(120s)
  tab = own_site("tip.asc", tip)
  open_survey(tab, "tip.asc", tip)
  for site in ["Wheal Prosper", "tip (2)", "tip"] {
    tab.type("Site", site)
    paint(tab, "Lower", [(2, 2)])
    expect tab.is_visible("Remove site") == (site != "Wheal Prosper")
  }

  second = open_tab("/")
  tab.click("Remove site")
  tab.click("Cancel")
  expect site_shown(second) == "tip" and own_names(tab) == ["tip", "tip (2)"]

  remove_shown(tab)
  for it in [tab, second] {
    expect site_shown(it) == "Blackrigg Bing" and text_of(it, "[role=alert]") == removed
    expect own_names(it) == ["tip (2)"] and it.is_disabled("Undo")
  }

  tab.reload()
  expect site_shown(tab) == "Blackrigg Bing" and change_at(tab, 2, 2) == "Unchanged"
  for site in ["Wheal Prosper", "tip (2)"] {
    tab.type("Site", site)
    expect change_at(tab, 2, 2) == "Cut 1.00 m"
  }
}

test "no change in a tab that missed a removal brings the site back, or lands on another" {
  set_time_limit(180s)

  // Its corner and its heights are such that a design for it would fit Blackrigg Bing too.
  tab = own_site("tip.asc", notched(5).replace("300\n", "50\n").replace("300", "40"))
  for column in [5, 6] { paint(tab, "Lower", [(column, 26)]) }
  tab.click("Undo")
  before = tab.stored(:local, "regrading")
  tab.store(:local, key_of(tab, "tip"), none, is_heard: false)
  make_change(tab, each(Change.all))
  expect tab.stored_keys(:local) == ["regrading"] and tab.stored(:local, "regrading") == before
  expect site_shown(tab) == "Blackrigg Bing" and text_of(tab, "[role=alert]") == removed
}

test "a stroke or a question that was under way when its site was removed changes no site" {
  set_time_limit(120s)
  tab = open_tab("/")
  paint(tab, "Lower", [(9, 9)])
  open_survey(tab, "tip.asc", tip)
  (painter, before) = (open_tab("/"), tab.stored(:local, "regrading"))
  point(painter, 1, 1)
  painter.pointer_down()
  tab.click("Start again")
  remove_shown(open_tab("/"))

  point(painter, 15, 13)
  painter.pointer_up()
  tab.click("Clear my work")
  expect tab.stored_keys(:local) == ["regrading"] and tab.stored(:local, "regrading") == before
  expect change_at(tab, 9, 9) == "Cut 1.00 m" and change_at(painter, 15, 13) == "Unchanged"
}

test "Ease slopes changes no site, if ending a finger's stroke shows that its own has gone" {
  tab = own_site("tip.asc", tip)
  before = tab.stored(:local, "regrading")
  touch(tab, 2, 2)
  tab.store(:local, key_of(tab, "tip"), none, is_heard: false)
  tab.fire_event("Ease slopes", "click")
  expect site_shown(tab) == "Blackrigg Bing" and tab.stored(:local, "regrading") == before
}

test "the rest of a drag on a slider changes no site, once its own has gone" {
  tab = own_site("tip.asc", tip)
  (slider, before) =
    (each("Lost in compaction", "Steepest allowed"), tab.stored(:local, "regrading"))
  tab.store(:local, key_of(tab, "tip"), none, is_heard: false)
  tab.point_at(slider, 175.0, 8.0)
  tab.pointer_down()
  for x in [120.0, 70.0, 10.0] { tab.point_at(slider, x, 8.0) }
  tab.pointer_up()
  expect site_shown(tab) == "Blackrigg Bing" and tab.stored(:local, "regrading") == before
}

test "a new site with a removed one's name doesn't get a stale tab's work" {
  tab = own_site("tip.asc", tip)
  key = key_of(tab, "tip")
  fresh = tab.stored(:local, key)
  tab.store(:local, key, none, is_heard: false)
  tab.store(:local, "{prefix}another-id/tip", fresh, is_heard: false)
  paint(tab, "Lower", [(1, 1)])
  expect tab.stored(:local, key_of(tab, "tip")) == fresh and text_of(tab, "[role=alert]") == removed
}

test "a tab that missed another's work on an own site gives up its change, and says so" {
  tab = own_site("tip.asc", tip)
  theirs = tab.stored(:local, key_of(tab, "tip"))?.replace(`"limit":4`, `"limit":2`)
  tab.store(:local, key_of(tab, "tip"), theirs, is_heard: false)
  paint(tab, "Lower", [(1, 1)])
  expect tab.stored(:local, key_of(tab, "tip")) == theirs and tab.value("Steepest allowed") == "2"
  expect change_at(tab, 1, 1) == "Unchanged" and tab.has_text(css(".toast"), "Another tab")
}

test "work that a full device refuses is saved with the next change on either kind of site" {
  set_time_limit(120s)
  (first, second) = each(("tip", "Cwm Du"), ("Cwm Du", "tip"))
  tab = own_site("tip.asc", tip)
  tab.type("Site", first)
  tab.set_storage_full(true)
  paint(tab, "Lower", [(1, 1)])
  expect tab.is_visible(unsaved_warning)
  for site in [second, first] { tab.type("Site", site) }
  expect change_at(tab, 1, 1) == "Cut 1.00 m"

  tab.type("Site", second)
  tab.set_storage_full(false)
  paint(tab, "Lower", [(1, 1)])
  expect tab.count(css(".notice")) == 0
  tab.reload()
  tab.type("Site", first)
  expect change_at(tab, 1, 1) == "Cut 1.00 m"
}

test "each kind of site has its own warning, and only the made-up sites' can be dismissed" {
  set_time_limit(120s)
  tab = own_site("level.asc", grid_file(5, 4, 10, (_, _) => "250"))
  tab.set_storage_full(true)
  paint(tab, "Lower", [(1, 1)])
  expect tab.texts(css("[role=alert]")) == [unsaved_warning] and not tab.is_visible("Dismiss")

  tab.type("Site", "Cwm Du")
  paint(tab, "Lower", [(9, 9)])
  expect tab.texts(css("[role=alert]")) == [unsaved_warning, unsaved_warning]
  tab.click("Dismiss")
  expect tab.texts(css("[role=alert]")) == [unsaved_warning] and not tab.is_visible("Dismiss")

  tab.set_storage_full(false)
  paint(tab, "Lower", [(9, 20)])
  expect tab.count(css("[role=alert]")) == 0
  tab.reload()
  for row in [9, 20] { expect change_at(tab, 9, row) == "Cut 1.00 m" }
  tab.type("Site", "level")
  expect change_at(tab, 1, 1) == "Cut 1.00 m"
}

test "a site can be removed from a full device, and its unsaved work doesn't bring it back" {
  (tab, other) = (own_site("tip.asc", tip), open_tab("/"))
  tab.set_storage_full(true)
  paint(tab, "Lower", [(1, 1)])
  remove_shown(other)
  tab.set_storage_full(false)
  paint(tab, "Lower", [(1, 1)])
  expect tab.stored_keys(:local) == ["regrading"] and own_names(tab).is_empty()
}

test "removing a site to make room saves the work that was refused" {
  tab = own_site("tip.asc", tip)
  tab.set_storage_full(true)
  tab.type("Site", "Cwm Du")
  paint(tab, "Lower", [(1, 1)])
  tab.type("Site", "tip")
  tab.set_storage_full(false)
  remove_shown(tab)
  tab.reload()
  tab.type("Site", "Cwm Du")
  expect change_at(tab, 1, 1) == "Cut 1.00 m"
}

test "a damaged own site costs only itself, and is kept until it's discarded" {
  set_time_limit(180s)
  tab = own_site("tip.asc", tip)
  open_survey(tab, "tip.asc", tip)
  for site in ["Wheal Prosper", "tip", "tip (2)"] {
    tab.type("Site", site)
    paint(tab, "Lower", [(2, 2)])
  }

  // The first is a surveyed height, and the others are the one that was lowered.
  (good, bad) = each(("5245", "null"), ("4745", "99999"), ("4745", "47O5"))
  key = key_of(tab, "tip (2)")
  spoiled = tab.stored(:local, key)?.replace(good, bad)
  tab.store(:local, key, spoiled)
  expect tab.is_visible("tip (2) couldn't be read, so this is Blackrigg Bing.")

  tab.reload()
  expect text_of(tab, "[role=alert]")
    == "A site couldn't be read, so tip (2) is left out of the list."
  expect site_shown(tab) == "Blackrigg Bing" and own_names(tab) == ["tip"]
  for site in ["Wheal Prosper", "tip"] {
    tab.type("Site", site)
    expect change_at(tab, 2, 2) == "Cut 1.00 m"
  }

  open_survey(tab, "tip.asc", tip)
  expect site_shown(tab) == "tip (3)" and tab.stored(:local, key) == spoiled
  tab.click("Discard tip (2)")
  tab.click("Remove it")
  expect tab.stored(:local, key) is none and tab.count(css(".notice")) == 0
  expect site_shown(tab) == "tip (3)"
}

test "damage to the made-up sites' save costs an own site nothing" {
  tab = own_site("tip.asc", tip)
  paint(tab, "Lower", [(2, 2)])
  tab.store(:local, "regrading", "rubbish")
  tab.reload()
  tab.type("Site", "tip")
  expect change_at(tab, 2, 2) == "Cut 1.00 m"
}
