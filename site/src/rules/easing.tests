import ./balancing { balance }
import ./brush { Brush }
import ./design { Height, Sample, max_height }
import ./designs { field_with, level_field, moved_cells }
import ./grid { cell_at, cell_count, column_of, row_of }
import ./sites { Site }
import ./slopes { is_steep, steep_cells }

test "easing leaves nothing too steep on any site, at any limit" {
  var design = each(Site.all).surveyed()
  limit: Limit = each(2, 3, 4, 5)
  ease(edit design, limit)
  expect steep_cells(design.plots, limit).count(it => it) == 0
}

test "ground that's within the limit is left alone" {
  var design = field_with([(9, 9, 250)])
  ease(edit design, 4)
  expect design == field_with([(9, 9, 250)])
}

test "a locked peak is banked up, and one beside the boundary stays steep" {
  (column, stays_steep) = each((20, false), (2, true))
  var design = field_with([(column, 15, 2000)])
  design.set_locked(cell_at(column, 15), true)
  ease(edit design, 4)
  expect design.plots[cell_at(column, 15)].height == 4000
  expect steep_cells(design.plots, 4).has(true) == stays_steep
}

test "easing a spike doesn't spoil a safe slope between locks, far away" {
  mound = [(1, 14), (2, 14), (3, 14), (1, 15), (3, 15), (1, 16), (2, 16), (3, 16)]
  var design = field_with(mound.map(((x, y)) => (x, y, 250)) + [(2, 15, 500), (30, 15, 400)])
  design.set_locked(cell_at(2, 15), true)
  expect steep_cells(design.plots, 4).count(it => it) == 9
  ease(edit design, 4)
  expect steep_cells(design.plots, 4).count(it => it) == 0
}

test "a slope that's just at the limit stays, while a spike elsewhere slumps" {
  var design = field_with([(9, 9, 250), (30, 15, 400)])
  ease(edit design, 4)
  expect not steep_cells(design.plots, 4).has(true)
  expect design.plots[cell_at(9, 9)].rise() == 250
  expect neighbors[cell_at(9, 9)].all(cell => design.plots[cell].rise() == 0)
}

test "a slope that's just at the limit stays, even beside ground that slumps" {
  var design = field_with([(9, 15, 400), (11, 15, 250)])
  ease(edit design, 4)
  expect design.plots[cell_at(10, 15)].rise() > 0
  expect design.plots[cell_at(11, 15)].rise() == 250 and design.plots[cell_at(12, 15)].rise() == 0
}

test "a bump on the face of a finished tip moves few cells" {
  var design = Site.blackrigg.surveyed()
  ease(edit design, 4)
  balance(edit design, 10, 4)
  var bumped = design.heights()
  bumped[cell_at(18, 13)] += 400
  design.reshape(bumped)

  ease(edit design, 4)
  expect not steep_cells(design.plots, 4).has(true)
  expect moved_cells(bumped, design.heights()).size <= 50
}

type West = Int where 1 <= it <= 16
type Row = Int where 1 <= it <= 30
type Rise = Int where -1500 <= it <= 1500
type Hold = lock | closure

fn Hold.put_on(self, edit design: Design, cell: Cell) {
  match self {
    :lock => design.set_locked(cell, true)
    :closure => design.set_closed(cell, true)
  }
}

// The knolls, or the dips around a pit, stand on every other cell that the slump doesn't reach, so
// some of them touch it.
test "slopes that stay within the limit make no difference, however near they are to a slump" (
  center: (West, Row),
  rise: Rise,
  limit: Limit,
) {
  set_time_limit(120s)
  var plain = field_with([(center.0, center.1, rise)]), knolled = copy plain
  ease(edit plain, limit)

  var heights = knolled.heights(), expected = plain.heights()
  for cell, plot in plain.plots {
    if column_of(cell) % 2 + row_of(cell) % 2 > 0 or plot.is_locked or plot.rise() != 0 { continue }
    heights[cell] = 2000 + 1000 / limit * if rise < 0 { -1 } else { 1 }
    expected[cell] = heights[cell]
  }

  knolled.reshape(heights)
  ease(edit knolled, limit)
  expect moved_cells(expected, knolled.heights()) == []
}

// Each cell that moves would have been too steep if it had stayed.
fn expect_no_needless_fitting(design: Design, limit: Limit) {
  before = design.heights()
  after = Room(design.plots, limit).fit(before)
  for cell in moved_cells(before, after) {
    expect neighbors[cell].any(
      other => (before[cell] - after[other]).abs() > allowed_drop(cell, other, limit)
    )
  }
}

test "fitting moves no safe ground on account of a tower that has no room" {
  var design = field_with([(1, 15, each(-1500, 800, 2000))])
  each(Hold.lock, Hold.closure).put_on(edit design, cell_at(1, 15))
  expect_no_needless_fitting(design, 4)
}

test "fitting moves no safe ground on account of any held ground" (
  towers: [(West, Row, Rise, Hold)],
  limit: Limit,
) {
  set_time_limit(120s)
  var design = field_with(towers.map(((x, y, rise, _)) => (x, y, rise)))
  for (x, y, _, hold) in towers { hold.put_on(edit design, cell_at(x, y)) }
  expect_no_needless_fitting(design, limit)
}

// A level field with mounds or hollows whose sides are just at the limit, and whose tips are held.
fn tight_design(tips: [(West, Row, Hold)], is_hollow: Bool, limit: Limit) -> Design {
  (straight, diagonal) = (1000 / limit, 1400 / limit)
  var design = level_field()
  design.reshape(List.filled_by(cell_count, cell => {
    sizes = tips.map(((x, y, _)) => {
      (across, down) = ((column_of(cell) - x).abs(), (row_of(cell) - y).abs())
      fall = min(across, down) * diagonal + (across - down).abs() * straight
      max(min(min(x, min(y, 31 - y)) * straight, 2000) - fall, 0)
    })

    2000 + (sizes.max() else 0) * if is_hollow { -1 } else { 1 }
  }))

  for (x, y, hold) in tips { hold.put_on(edit design, cell_at(x, y)) }
  design
}

// The slump runs through the strip between the lock and the boundary, which then has to go back.
test "a nick on one side of a tight mound doesn't move the other side" {
  var design = tight_design([(5, 15, Hold.lock)], false, 4)
  var nicked = design.heights()
  nicked[cell_at(3, 14)] -= 28
  design.reshape(nicked)
  room = Room(design.plots, 4)
  expect moved_cells(nicked, room.fit(slump_toward(room.terms))).any(cell => row_of(cell) > 15)

  ease(edit design, 4)
  expect not steep_cells(design.plots, 4).has(true)
  expect moved_cells(nicked, design.heights()).all(cell => row_of(cell) < 15)
}

test "wherever locked and closed ground leaves room for safe slopes, easing finds them" (
  tips: [(West, Row, Hold)],
  is_hollow: Bool,
  holds: [(West, Row, Hold)],
  damage: [(Cell, Rise)],
  tower: Hold?,
  limit: Limit,
) {
  set_time_limit(120s)
  var design = tight_design(tips, is_hollow, limit)
  expect not steep_cells(design.plots, limit).has(true)
  for (x, y, hold) in holds { hold.put_on(edit design, cell_at(x, y)) }

  // A held tower by the east boundary can never be made safe, which is no excuse elsewhere.
  var heights = design.heights()
  for (cell, rise) in damage {
    if not design.plots[cell].is_closed { heights[cell] = 2000 + rise }
  }

  if tower is not none { heights[cell_at(46, 15)] = 2800 }
  design.reshape(heights)
  if tower is some(hold) { hold.put_on(edit design, cell_at(46, 15)) }

  closed_before = design.plots.filter(plot => plot.is_closed)
  ease(edit design, limit)
  expect design.plots.filter(plot => plot.is_closed) == closed_before
  for cell, is_steep in steep_cells(design.plots, limit) {
    expect not is_steep or (tower is not none and column_of(cell) > 40)
  }
}

// A heap that's cut by gaps, which are given a height that shouldn't matter.
fn finished_around(gaps: [(West, Row)], gap_height: Height) -> List<Int> {
  var design = Design(List.filled_by(cell_count, cell => {
    (x, y) = (column_of(cell), row_of(cell))
    if gaps.any(gap => gap.0 == x and gap.1 == y) {
      return Sample { cover: :off_site, height: gap_height }
    }

    Sample {
      cover: :ground,
      height: 2000 + max(2400 - 400 * max((x - 9).abs(), (y - 15).abs()), 0),
    }
  }))

  Brush { tool: :smooth, radius: 8, strength: 200 }.dab(edit design, cell_at(9, 15))
  ease(edit design, 4)
  balance(edit design, 10, 4)
  design.plots.map(plot => plot.rise())
}

test "smoothing, easing and balancing take no height from off site" (gaps: [(West, Row)]) {
  set_time_limit(120s)
  expect finished_around(gaps, 0) == finished_around(gaps, max_height)
}

type Across = Int where 0 <= it < 11
type Down = Int where 0 <= it < 9
type Tilt = Int where -300 <= it <= 300

// A small survey of a hillside, which may have a bump or a gap anywhere, even on its boundary.
data Hillside {
  tilt: (Tilt, Tilt),
  bumps: List<(Across, Down, Rise)>,
  holds: List<(Across, Down, Hold)>,
  gap: (Across, Down)?,
}

fn Hillside.design(self) -> Design {
  var survey = List.filled(cell_count, Sample { cover: :off_site, height: 0 })
  for x in 0..11 {
    for y in 0..9 {
      if @gap is some(gap) and gap.0 == x and gap.1 == y { continue }
      bump = @bumps.first_where(it => it.0 == x and it.1 == y).map(it => Int(it.2)) else 0
      height = 5000 + (x - 5) * @tilt.0 + (y - 4) * @tilt.1 + bump
      survey[cell_at(x, y)] = Sample { cover: :ground, height }
    }
  }

  var design = Design(survey)
  for (x, y, hold) in @holds { hold.put_on(edit design, cell_at(x, y)) }
  design
}

// Each slope on the site, once each way, with the most that it may drop if it's to be no worse.
fn slope_bounds(design: Design, limit: Limit) -> List<(Cell, Cell, Int)> {
  var bounds = List<(Cell, Cell, Int)>()
  for a, plot in design.plots {
    for b in neighbors[a] {
      if not (plot.is_on_site() and design.plots[b].is_on_site()) { continue }
      drop = (plot.height - design.plots[b].height).abs()
      bounds.push((a, b, max(drop, allowed_drop(a, b, limit))))
    }
  }

  bounds
}

test "on any hillside, each slope ends within the limit or no steeper than it was" (
  hillside: Hillside,
  limit: Limit,
) {
  set_time_limit(120s)
  var design = hillside.design()
  bounds = slope_bounds(design, limit)
  ease(edit design, limit)
  for (a, b, most) in bounds {
    expect design.plots[a].height - design.plots[b].height <= most
  }
}

test "each patch that moves makes a steep cell in it or beside it safe" (
  hillside: Hillside,
  limit: Limit,
) {
  set_time_limit(120s)
  var design = hillside.design()
  (before, was_steep) = (design.heights(), steep_cells(design.plots, limit))
  ease(edit design, limit)
  moved = moved_cells(before, design.heights())
  is_mended =
    List.filled_by(cell_count, it => was_steep[it] and not is_steep(design.plots, it, limit))

  // This grows until it has all of each patch that mends something.
  var useful = moved.filter(cell => is_mended[cell] or neighbors[cell].any(it => is_mended[it]))
  for _ in moved {
    useful = moved.filter(cell => useful.has(cell) or neighbors[cell].any(it => useful.has(it)))
  }

  expect useful == moved
}

// Lowers the free ground from the sky, and sees if that would drag any held ground down with it.
fn can_be_made_safe(design: Design, cell: Cell, limit: Limit) -> Bool {
  bounds = slope_bounds(design, limit).map(((a, b, most)) => {
    (a, b, if a == cell or b == cell { allowed_drop(a, b, limit) } else { most })
  })

  is_free = design.plots.map(plot => not plot.is_locked and not plot.is_closed)
  var heights: List<Int> =
    List.filled_by(cell_count, it => if is_free[it] { max_height } else { design.plots[it].height })
  loop {
    var is_settled = true
    for (a, b, most) in bounds {
      if heights[a] - heights[b] <= most { continue }
      if not is_free[a] { return false }
      (heights[a], is_settled) = (heights[b] + most, false)
    }

    if is_settled { return true }
  }
}

test "no cell that stays too steep could be made safe without making another slope worse" (
  hillside: Hillside,
  limit: Limit,
) {
  set_time_limit(120s)
  var design = hillside.design()
  ease(edit design, limit)
  for cell, is_left in steep_cells(design.plots, limit) {
    expect not (is_left and can_be_made_safe(design, cell, limit))
  }

  eased = copy design
  ease(edit design, limit)
  expect moved_cells(eased.heights(), design.heights()) == []
}

// These are sums of what easing has always given, so that a planner can get the same design again.
test "a site that has room is eased to the same heights as ever" {
  sums = Site.all.flat_map(site => [Limit(2), 3, 4, 5].map(limit => {
    var design = site.surveyed()
    ease(edit design, limit)
    List.filled_by(cell_count, cell => cell * design.plots[cell].rise()).sum()
  }))

  expect sums == [
    351888, -30015, -147823, 214697, -31279, 1823792, 13733247, 20426059, 83621, 46060, 242217,
    2225025,
  ]
}
