import json
import test_tabs { css, open_tab }
import ../planner { paint }
import ../rules/saved { Saved, Scheme, salvage }

test "a made-up site's design downloads with its south-west corner at 0, 0" with test_tabs {
  tab = open_tab("/")
  tab.type("Site", "Cwm Du")
  paint(tab, "Raise", [(15, 13)])
  tab.click("Download design")
  file = tab.downloads()[0]
  expect file.name == "cwm_du-design.asc"
  expect file.text().starts_with("ncols 48\nnrows 32\nxllcorner 0\nyllcorner 0\ncellsize 10\n")

  meters = F64(Site.cwm_du.surveyed().plots[13 * 48 + 15].surveyed) / 100.0
  expect file.text().lines()[6 + 13].split(' ').list()[15] == (meters + 1.0).to_fixed(2)
}

test "the buttons stay on the title's line in a window that's 1280 pixels wide" with test_tabs {
  tab = open_tab("/")
  for site in Site.all {
    tab.type("Site", site.title)
    expect tab.bounding_box(css(".masthead")).height < 55.0
  }
}

test "Help tells of Open design" with test_tabs {
  tab = open_tab("/")
  tab.click("Help")
  expect tab.has_text(css("dialog"), "Open design puts such a file's heights on the site")
}

// The sites are saved in the order that they first come in.
fn work_on(sites: [Site]) -> Saved {
  var saved = Saved {}
  for site in sites {
    saved.schemes[site] = Scheme(site.surveyed(), compaction: 21)
  }

  saved
}

// Returns the sites that the page names, and whether it says that others may have lost work.
fn told_of(damaged: Str) -> (List<Site>, Bool) {
  said = loss_text(salvage(damaged)?.lost else return ([], false))
  (
    Site.all.filter(site => said.contains(site.title)),
    said.lower_ascii().contains("other sites may"),
  )
}

fn expect_no_silent_loss(saved: Saved, damaged: Str) {
  (named, is_warned) = told_of(damaged)
  for site in Site.all {
    (was, kept) = (saved.schemes.get(site), salvage(damaged)?.schemes.get(site))
    expect kept == was or (kept is none and (named.has(site) or is_warned))
    expect not named.has(site) or kept != was
  }
}

fn expect_told_of_cut(saved: Saved, size: Int) {
  whole = json.encode(saved)
  left = whole[..size]
  expect_no_silent_loss(saved, left)

  (named, is_warned) = told_of(left)
  var known = 0
  for site, scheme in saved.schemes {
    name_at = whole.find_bytes("\"{site.name}\",\{") else panic("it's saved")
    is_whole = left.contains("\"{site.name}\",{json.encode(scheme)}")

    // A name can be told from its first letter, and the third site from the other two.
    is_begun = size > name_at + 1 or (known == 2 and size > name_at - 2)
    expect named.has(site) == (is_begun and not is_whole)
    expect is_whole == (salvage(left)?.schemes.get(site) == scheme)
    if is_begun { known += 1 }
  }

  expect is_warned == (known < 3 and not left.ends_with("]]"))
}

test "wherever a save is cut, each loss is named if it can be, and warned of if it can't" (
  first: Site,
  others: [Site],
  at: u32,
) {
  set_time_limit(120s)
  saved = work_on([first][..] + others)
  expect_told_of_cut(saved, at * 997 % json.encode(saved).size)
}

test "so it is at each byte from the end of one site's work to the start of the next's" {
  set_time_limit(120s)
  saved = work_on(Site.all[each(0..3)..].reversed())
  whole = json.encode(saved)
  for at, byte in whole.bytes {
    if byte != '}' { continue }
    for size in at - 3..min(at + 18, whole.size) { expect_told_of_cut(saved, size) }
  }
}

test "no loss goes untold if a stretch of the save is blanked, or its start is missing" (
  first: Site,
  others: [Site],
  ends: (u32, u32),
) {
  set_time_limit(120s)
  saved = work_on([first][..] + others)
  whole = json.encode(saved)
  (a, b) = (Int(ends.0) * 997 % whole.size, Int(ends.1) * 997 % whole.size)
  (from, to) = (min(a, b), max(a, b) + 1)
  expect_no_silent_loss(saved, whole[..from] + "?".repeat(to - from) + whole[to..])
  expect_no_silent_loss(saved, whole[to..])
}

test "a site whose name is spoiled or cut out is named if it's the only one that it could be" {
  (all, two) = (json.encode(work_on(Site.all)), json.encode(work_on([:cwm_du, :prosper])))
  expect told_of(all.replace("prosper", "pr0sper")) == ([Site.prosper][..], false)
  expect told_of(two.replace("prosper", "pr0sper")) == (List<Site>(), true)
  expect told_of(two[..1000] + two[two.size - 1000..]) == ([Site.cwm_du][..], true)
}
