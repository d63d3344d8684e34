import test_tabs { BrowserTab, css, open_tab, wait }
import ../planner {
  Change, change_at, make_change, marked, paint, saved_scheme, small_job, text_of, unsaved_warning,
  work_shown,
}
import ../rules/grid { cell_at }

with test_tabs

test "a reload shows the site that any tab chose last" {
  (tab, other) = (open_tab("/"), open_tab("/"))
  tab.type("Site", "Wheal Prosper")
  other.type("Site", "Cwm Du")
  expect tab.value("Site") == "prosper"
  tab.reload()
  expect tab.value("Site") == "cwm_du"
}

// Another tab locks a cell, which is the top of Blackrigg's great tip, and this one doesn't hear.
fn lock_unheard(tab: BrowserTab, site: Site) -> Scheme {
  var kept = json.decode<Saved>(tab.stored(:local, "regrading") else `{}`)
  var scheme = kept.scheme_for(site)
  scheme.locked[cell_at(15, 13)] = true
  kept.schemes[site] = scheme
  tab.store(:local, "regrading", json.encode(kept), is_heard: false)
  scheme
}

test "a tab that hasn't heard of another's lock can't dig that cell" {
  tab = open_tab("/")
  _ = lock_unheard(tab, :blackrigg)
  paint(tab, "Lower", [(15, 13)])
  tab.reload()
  expect change_at(tab, 15, 13) == "Unchanged" and marked(tab, "locked").has(cell_at(15, 13))
}

fn expect_no_work_lost(site: Site) {
  tab = open_tab("/")
  for column in [5, 6] { paint(tab, "Lower", [(column, 26)]) }
  tab.click("Undo")
  (ours, theirs) = (saved_scheme(tab, :blackrigg), lock_unheard(tab, site))
  make_change(tab, each(Change.all))
  expect saved_scheme(tab, site) == theirs

  // A change gives way only to work on its own site, and then the planner is told.
  expect tab.count(css(".toast"), showing: "Another tab") == if site == :blackrigg { 1 } else { 0 }
  expect saved_scheme(tab, :blackrigg) != ours

  shown = work_shown(tab)
  tab.reload()
  expect work_shown(tab) == shown
}

test "no change loses unheard work on the same site, and the page shows what's saved" {
  set_time_limit(120s)
  expect_no_work_lost(:blackrigg)
}

test "no change loses unheard work on another site, or is lost to it" {
  set_time_limit(120s)
  expect_no_work_lost(:cwm_du)
}

test "work that a full device refuses stays on the page, and is saved when there's room" {
  tab = open_tab("/")
  tab.set_storage_full(true)
  for column in [9, 30] { paint(tab, "Lower", [(column, 9)]) }
  expect tab.is_visible(unsaved_warning)
  for site in ["Wheal Prosper", "Blackrigg Bing"] { tab.type("Site", site) }
  tab.set_storage_full(false)
  paint(tab, "Lower", [(9, 20)])
  tab.reload()
  for (x, y) in [(9, 20), (9, 9), (30, 9)] { expect change_at(tab, x, y) == "Cut 1.00 m" }
}

test "work that was refused is saved beside what another tab has saved since" {
  set_time_limit(120s)
  (tab, other) = (open_tab("/"), open_tab("/"))
  for it in [tab, other] { it.type("Width", "0") }
  tab.set_storage_full(true)
  paint(tab, "Lower", [(9, 9)])
  expect tab.is_visible(unsaved_warning)
  tab.set_storage_full(false)
  other.type("Site", "Cwm Du")
  paint(other, "Lower", [(9, 9)])
  paint(tab, "Lower", [(9, 20)])
  expect not tab.is_visible(unsaved_warning)

  tab.reload()
  expect tab.value("Site") == "cwm_du" and change_at(tab, 9, 9) == "Cut 1.00 m"
  tab.type("Site", "Blackrigg Bing")
  for row in [9, 20] { expect change_at(tab, 9, row) == "Cut 1.00 m" }
}

test "a warning that's been dismissed comes back with the next change that's refused" {
  tab = open_tab("/")
  tab.set_storage_full(true)
  for column in [9, 30] {
    paint(tab, "Lower", [(column, 9)])
    expect tab.is_visible(unsaved_warning)
    tab.click("Dismiss")
    expect not tab.is_visible(unsaved_warning)
  }
}

test "work that was refused gives way to another tab's on its site, and saving goes on" {
  set_time_limit(120s)
  (tab, other) = (open_tab("/"), open_tab("/"))
  tab.type("Width", "0")
  tab.set_storage_full(true)
  for column in [9, 30] { paint(tab, "Lower", [(column, 9)]) }
  tab.set_storage_full(false)
  other.type("Lost in compaction", "20")

  // The planner is busy in the other tab.
  wait(1m)
  expect tab.count(css(".toast"), showing: "Another tab changed Blackrigg Bing") == 1
  expect tab.value("Lost in compaction") == "20" and not tab.is_visible(unsaved_warning)
  for column in [9, 30] { expect change_at(tab, column, 9) == "Unchanged" }

  paint(tab, "Lower", [(9, 20)])
  tab.reload()
  expect change_at(tab, 9, 20) == "Cut 1.00 m" and tab.value("Lost in compaction") == "20"
}

test "refused work gives way to another tab's that it didn't hear of, and the rest is saved" {
  set_time_limit(120s)
  tab = open_tab("/")
  tab.set_storage_full(true)
  for site in ["Cwm Du", "Wheal Prosper"] {
    tab.type("Site", site)
    paint(tab, "Lower", [(9, 9)])
  }

  tab.set_storage_full(false)
  theirs = lock_unheard(tab, :cwm_du)
  paint(tab, "Lower", [(9, 20)])
  expect tab.count(css(".toast"), showing: "Another tab changed Cwm Du") == 1
  expect saved_scheme(tab, :cwm_du) == theirs and not tab.is_visible(unsaved_warning)

  tab.reload()
  expect tab.value("Site") == "prosper"
  for row in [9, 20] { expect change_at(tab, 9, row) == "Cut 1.00 m" }
}

test "the warning is in sight on a phone that has scrolled down to the report" {
  tab = open_tab("/")
  tab.resize(390, 800)
  tab.set_storage_full(true)
  tab.click("Ease slopes")
  expect 0.0 < tab.bounding_box("Dismiss").y < 800.0
}

const unreadable =
  "Your saved work on Blackrigg Bing couldn't be read, so it's shown as it was surveyed."

test "the planner is told if the saved work can't be read" {
  tab = small_job()
  expect not tab.is_visible(unreadable)
  tab.store(:local, "regrading", tab.stored(:local, "regrading")?.replace(`"limit":4`, `"limit":9`))
  tab.reload()
  expect change_at(tab, 2, 26) == "Unchanged" and tab.is_visible(unreadable)

  // New work replaces it, and a copy is kept.
  damaged = tab.stored(:local, "regrading")
  paint(tab, "Lower", [(9, 9)])
  expect not tab.is_visible(unreadable) and tab.stored(:local, "regrading.unread") == damaged
}

test "a damaged made-up site costs only itself, before the next change and after it" {
  set_time_limit(120s)
  tab = small_job()
  tab.type("Site", "Cwm Du")
  paint(tab, "Raise", [(9, 9)])
  start = `["blackrigg",{"heights":[`
  damaged = tab.stored(:local, "regrading")?.replace(start, start + "O")
  (is_heard, is_reloaded) = each((false, false), (true, false), (false, true))
  tab.store(:local, "regrading", damaged, is_heard: is_heard)
  if is_reloaded {
    tab.reload()
    expect tab.is_visible(unreadable) and change_at(tab, 9, 9) == "Fill 1.00 m"
  }

  paint(tab, "Lower", [(9, 20)])
  tab.reload()
  expect change_at(tab, 9, 9) == "Fill 1.00 m" and change_at(tab, 9, 20) == "Cut 1.00 m"
  expect tab.stored(:local, "regrading.unread") == damaged
}

test "two damaged sites are both named, and the one between them keeps its work" {
  set_time_limit(120s)
  tab = open_tab("/")
  tab.type("Width", "0")
  for site in Site.all {
    tab.type("Site", site.title)
    paint(tab, "Lower", [(9, 9)])
  }

  for start in [`["blackrigg",{"heights":[`, `["cwm_du",{"heights":[`] {
    tab.store(:local, "regrading", tab.stored(:local, "regrading")?.replace(start, start + "O"))
  }

  tab.reload()
  expect text_of(tab, "[role=alert]")
    == "Your saved work on Blackrigg Bing and Cwm Du couldn't be read, so they're shown as they were surveyed."
  tab.type("Site", "Wheal Prosper")
  expect change_at(tab, 9, 9) == "Cut 1.00 m"
}

test "the planner is told even if there's no telling which site was damaged" {
  tab = open_tab("/")
  tab.store(:local, "regrading", each("", "rubbish"))
  tab.reload()
  expect text_of(tab, "[role=alert]").starts_with("Some of your saved work couldn't be read.")
}

test "a save that's cut short names the site that it ends in, and warns of any after that" {
  set_time_limit(120s)
  tab = open_tab("/")
  for site in Site.all {
    tab.type("Site", site.title)
    tab.click("Ease slopes")
  }

  whole = tab.stored(:local, "regrading") else ""
  tab.store(:local, "regrading", whole.first_bytes(whole.size / 2))
  tab.reload()
  expect text_of(tab, "[role=alert]")
    == "Your saved work on Wheal Prosper couldn't be read, so it's shown as it was surveyed. Other sites may have lost their work too."

  tab.type("Site", "Blackrigg Bing")
  expect text_of(tab, "#slopes .badge") == "None too steep"
}
