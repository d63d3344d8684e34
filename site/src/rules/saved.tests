test "a design comes back from its JSON with its locks and closures" {
  var design = Site.prosper.surveyed()
  design.reshape(List.filled_by(cell_count, cell => cell))
  design.set_locked(500, true)
  design.set_closed(600, true)
  expect json.decode<Scheme>(json.encode(Scheme(design))).design_on(:made_up(:prosper)) == design
}

test "a save can't move the boundary or open the river" {
  var scheme = Scheme(Site.cwm_du.surveyed())
  scheme.locked.fill(false)
  scheme.closed.fill(false)
  scheme.heights[0] = 0
  expect scheme.design_on(:made_up(:cwm_du)) == Site.cwm_du.surveyed()
}

fn worked_on_all() -> Saved {
  var saved = Saved { last_site: :prosper }
  for site in Site.all {
    saved.schemes[site] = Scheme(site.surveyed(), limit: 2 + Int(site))
  }

  saved
}

test "a save from before there were own sites still opens" {
  scheme = json.encode(Scheme(Site.cwm_du.surveyed(), limit: 3))
  saved = salvage(`{"last_site":"cwm_du","schemes":[["cwm_du",` + scheme + "]]}")
  expect saved?.lost is none and saved?.last_site == :cwm_du and saved?.last_own_site is none
  expect saved?.scheme_for(:cwm_du).limit == 3
}

test "a bad value costs only its own site, and names it" {
  saved = worked_on_all()
  site = Site.all[each(0..3)]
  start = "[\"{site.name}\",\{\"heights\":["
  text = json.encode(saved).replace(start, start + each("99999,", "25O", "null,", "}", "\"", "]"))
  var expected = Saved { ..saved, lost: Loss { sites: [site], may_be_more: false } }
  expected.schemes.swap_remove(site)
  expect salvage(text) == expected
}

test "wherever a byte is spoiled, at most one site is touched" (at: u32, byte: u8) {
  set_time_limit(120s)
  saved = worked_on_all()
  var bytes = json.encode(saved).into_bytes()
  between = bytes.find_bytes(`["prosper"`) else panic("it's saved")
  bytes[each(at % bytes.size, at % 60, between - 20 + at % 50, bytes.size - 1 - at % 20)] = byte
  found = salvage(bytes.utf8_lossy()) else panic("it always gives what it can")
  expect Site.all.count(site => found.schemes.get(site) != saved.schemes.get(site)) <= 1
}

test "damage to the word that introduces the sites costs none of them, and no work isn't damage" {
  saved = worked_on_all()
  expect salvage(json.encode(saved).replace("schemes", "sche es"))?.schemes == saved.schemes
  expect salvage(json.encode(Saved {})) == Saved {}
}
