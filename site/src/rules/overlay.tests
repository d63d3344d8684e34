import ./ascii_grid { read_design, read_survey, write }
import ./grid { cell_at, column_of, row_of }
import ./places { OwnKey }
import ./sites { Site }
import ./survey { Survey, highest_boundary, lowest_boundary }
import ./surveys { grid_file, leveled, patch, tip }

fn own(survey: Survey) -> Place { :own(OwnKey { name: "own", id: "1" }, survey) }

// What the file does to a fresh tip, and the true height that it leaves at (1, 1).
fn on_tip(file: Str) -> (Tally, Int?) {
  site = own(read_survey(tip))
  var design = site.surveyed()
  tally = read_design(file, site).lay_on(edit design)
  (tally, true_height(design, site.datum(), cell_at(1, 1)))
}

fn reason_for(file: Str) -> Text {
  _ = on_tip(file) catch refusal { return refusal.reason }
  "It opens."
}

test "a cell takes the file's mean, unless any part of it has no data or is beyond the file" {
  narrow = patch.replace("ncols 4", "ncols 3").lines()[..5].join("\n") + " 250".repeat(12)
  expect on_tip(leveled()) == (Tally { changed: 2, locked: 0 }, 252_00)
  expect on_tip(patch) == (Tally { changed: 1, locked: 0 }, 251_51)
  for file in [patch.replace("252.04", "-9999"), narrow] {
    expect on_tip(file) == (Tally { changed: 0, locked: 0 }, 254_00)
  }
}

test "a design may be one cell, or less" {
  (cellsize, south, locked) = each((10, 201030, 1), (1, 201039, 0))
  file = "ncols 1 nrows 1 xllcorner 305000 yllcorner {south} cellsize {cellsize} 260"
  expect on_tip(file) == (Tally { changed: 0, locked }, 254_00)
}

test "the boundary is counted as locked, and what's off site isn't counted" {
  file = "ncols 6 nrows 5 xllcorner 305000 yllcorner 200990 cellsize 10" + " 260".repeat(30)
  expect on_tip(file) == (Tally { changed: 6, locked: 14 }, 260_00)
}

test "the north-west corner has to be the site's, to within a millimeter" {
  (from, to, corner) = each(
    ("305000", "305010", "(305010, 201040)"),
    ("201000", "200990", "(305000, 201030)"),
    ("305000", "305000.001000000000000001", "(305000.001000000000000001, 201040)"),
    ("305000", "304999.998999999999999999", "(304999.998999999999999999, 201040)"),
    ("201000", "201000.001000000000000001", "(305000, 201040.001000000000000001)"),
    ("201000", "200999.998999999999999999", "(305000, 201039.998999999999999999)"),
    ("llcorner", "llcenter", "(304995, 201035)"),
  )
  expect reason_for(leveled().replace(from, to))
    == "It lies somewhere else. Its north-west corner is at {corner}, and this site's is at (305000, 201040)."
}

test "a whole millimeter is allowed either way, in both coordinates, and from a center too" {
  (x, y) = (each("305002.499", "305002.501"), each("201022.499", "201022.501"))
  expect on_tip(patch.replace("305002.5", x).replace("201022.5", y)) == on_tip(patch)
}

test "each cell's mean has to be in the site's range, even if the cell is locked" {
  range = "and this site's heights go from 201.55 m to 301.55 m."
  for height in ["201.55", "301.55", "301.554"] {
    expect reason_for(leveled().replace("252", height)) == "It opens."
  }

  for height in ["201.54", "301.56"] {
    expect reason_for(leveled().replace("252", height))
      == "It has a cell at {height} m in square A1, {range}"
  }

  expect on_tip(patch.replace("252.04", "402")).1 == 289_00
  expect reason_for(tip.replace("249.10 250", "249.10 0"))
    == "It has a cell at 0.00 m in square B1, {range}"
}

type Span = Int where 1 <= it <= 12

test "a file does what a plain model says, among locks, closures and earlier work" (
  size: (Span, Span),
  values: [Height?],
  marks: [(Span, Span, Bool)],
) {
  site = Place.made_up(:blackrigg)
  var design = site.surveyed()
  design.reshape(List.filled(cell_count, 0))
  for (x, y, is_lock) in marks {
    if is_lock {
      design.set_locked(cell_at(x, y), true)
    } else {
      design.set_closed(cell_at(x, y), true)
    }
  }

  (across, down) = size
  given = List.filled_by(cell_count, cell => {
    if column_of(cell) >= across or row_of(cell) >= down { return none }
    try values.get(cell % max(values.size, 1))
  })

  var expected = copy design.plots, tally = Tally { changed: 0, locked: 0 }
  for cell, edit plot in expected {
    height = given[cell] else continue
    if height == plot.height { continue }
    if plot.is_locked {
      tally.locked += 1
    } else {
      (plot.height, tally.changed) = (height, tally.changed + 1)
    }
  }

  file =
    grid_file(across, down, 10, (x, y) => given[cell_at(x, y)].map(it => "{it}e-2") else "-9999")
  overlay = read_design(file.replace("yllcorner 0", "yllcorner {320 - down * 10}"), site)
  expect overlay.lay_on(edit design) == tally and design.plots == expected
}

fn expect_round_trip(site: Place, changes: [(Cell, Height)]) {
  var design = site.surveyed(), heights = design.heights()
  for (cell, height) in changes { heights[cell] = height }
  (heights[cell_at(1, 1)], heights[cell_at(2, 1)]) = (0, max_height)
  design.reshape(heights)

  var fresh = site.surveyed()
  tally = read_design(write(design, site.datum(), site.corner()), site).lay_on(edit fresh)
  expect fresh == design and tally.locked == 0
}

test "a downloaded design comes back on a fresh copy of a made-up site" (
  site: Site,
  changes: [(Cell, Height)],
) {
  set_time_limit(120s)
  expect_round_trip(:made_up(site), changes)
}

test "a downloaded design comes back on a fresh copy of an own site, even at the limits" (
  changes: [(Cell, Height)],
  gaps: [Cell],
  corner: Corner,
) {
  set_time_limit(120s)
  level = each(lowest_boundary, -3, highest_boundary)
  levels = List.filled_by(cell_count, cell => if cell > 150 and gaps.has(cell) {
    none
  } else {
    some(level)
  })

  expect_round_trip(own(Survey(levels, corner)), changes)
}
