// The sites are saved in the order that they first come in. Each has its own limit, so that no
// site's work can pass for another's, and ends in two digits, so that a cut can fall between them.
fn work_on(sites: [Site]) -> Saved {
  var saved = Saved { last_site: :cwm_du }
  for site in sites {
    saved.schemes[site] = Scheme(site.surveyed(), limit: 2 + Int(site), compaction: 21)
  }

  saved
}

fn read_save(text: Str) -> Reading {
  Reading { saved: read_whole(text) else return salvage(text) }
}

test "a save from before there were own sites still opens" {
  scheme = json.encode(Scheme(Site.cwm_du.surveyed(), limit: 3))
  reading = read_save(`{"last_site":"cwm_du","schemes":[["cwm_du",` + scheme + "]]}")
  saved = reading.saved
  expect reading.loss is none and saved.last_site == :cwm_du and saved.last_own_site is none
  expect saved.scheme_for(:cwm_du).limit == 3
}

test "a bad value costs only its own site, and names it" {
  saved = work_on(Site.all)
  site = each(Site.all)
  start = "[\"{site.name}\",\{\"heights\":["
  text = json.encode(saved).replace(start, start + each("99999,", "25O", "null,", "}", "\"", "]"))
  var expected = Reading { saved, loss: Loss { sites: [site], may_be_more: false } }
  expected.saved.schemes.swap_remove(site)
  expect read_save(text) == expected
}

test "wherever a byte is spoiled, at most one site is touched" (at: u32, byte: u8) {
  set_time_limit(120s)
  saved = work_on(Site.all)
  var bytes = json.encode(saved).into_bytes()
  between = bytes.find_bytes(`["prosper"`) else panic("it's saved")
  bytes[each(at % bytes.size, at % 60, between - 20 + at % 50, bytes.size - 1 - at % 20)] = byte
  found = read_save(bytes.utf8_lossy()).saved
  expect Site.all.count(site => found.schemes.get(site) != saved.schemes.get(site)) <= 1
}

test "damage to the word that introduces the sites costs none of them, and no work isn't damage" {
  saved = work_on(Site.all)
  expect read_save(json.encode(saved).replace("schemes", "sche es")).saved.schemes == saved.schemes
  expect read_save(json.encode(Saved {})) == Reading { saved: Saved {} }
}

// Returns the sites that the page names, and whether it says that others may have lost work.
fn told_of(damaged: Str) -> (List<Site>, Bool) {
  said = read_save(damaged).loss?.text() else return ([], false)
  (
    Site.all.filter(site => said.contains(site.title)),
    said.lower_ascii().contains("other sites may"),
  )
}

fn expect_no_silent_loss(saved: Saved, damaged: Str) {
  (named, is_warned) = told_of(damaged)
  for site in Site.all {
    (was, kept) = (saved.schemes.get(site), read_save(damaged).saved.schemes.get(site))
    expect kept == was or (kept is none and (named.has(site) or is_warned))
    expect not named.has(site) or kept != was
  }
}

fn expect_told_of_cut(saved: Saved, size: Int) {
  whole = json.encode(saved)
  left = whole[..size]
  expect_no_silent_loss(saved, left)

  (named, is_warned) = told_of(left)
  var known = 0
  for site, scheme in saved.schemes {
    name_at = whole.find_bytes("\"{site.name}\",\{") else panic("it's saved")
    is_whole = left.contains("\"{site.name}\",{json.encode(scheme)}")

    // A name can be told from its first letter, and the third site from the other two.
    is_begun = size > name_at + 1 or (known == 2 and size > name_at - 2)
    expect named.has(site) == (is_begun and not is_whole)
    expect is_whole == (read_save(left).saved.schemes.get(site) == scheme)
    if is_begun { known += 1 }
  }

  expect is_warned == (known < 3 and not left.ends_with("]]"))
}

test "wherever a save is cut, each loss is named if it can be, and warned of if it can't" (
  first: Site,
  others: [Site],
  at: u32,
) {
  set_time_limit(120s)
  saved = work_on([first][..] + others)
  expect_told_of_cut(saved, at * 997 % json.encode(saved).size)
}

test "a save that's cut at any byte between two sites names each loss, or warns of it" {
  set_time_limit(120s)
  saved = work_on(Site.all[each(0..Site.all.size)..].reversed())
  whole = json.encode(saved)
  for at, byte in whole.bytes {
    if byte != '}' { continue }
    for size in at - 3..min(at + 18, whole.size) { expect_told_of_cut(saved, size) }
  }
}

test "no loss goes untold if a stretch of the save is blanked, or its start is missing" (
  first: Site,
  others: [Site],
  ends: (u32, u32),
) {
  set_time_limit(120s)
  saved = work_on([first][..] + others)
  whole = json.encode(saved)
  (a, b) = (Int(ends.0) * 997 % whole.size, Int(ends.1) * 997 % whole.size)
  (from, to) = (min(a, b), max(a, b) + 1)
  expect_no_silent_loss(saved, whole[..from] + "?".repeat(to - from) + whole[to..])
  expect_no_silent_loss(saved, whole[to..])
}

test "a site whose name is spoiled or cut out is named if it's the only one that it could be" {
  (all, two) = (json.encode(work_on(Site.all)), json.encode(work_on([:cwm_du, :prosper])))
  expect told_of(all.replace("prosper", "pr0sper")) == ([Site.prosper][..], false)
  expect told_of(two.replace("prosper", "pr0sper")) == (List<Site>(), true)
  expect told_of(two[..1000] + two[two.size - 1000..]) == ([Site.cwm_du][..], true)
}
