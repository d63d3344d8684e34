// Heights from a file, to be laid over the design on a site.
import ./design { Design, Height, Plot, max_height }
import ./exact { meter }
import ./grid { Cell, cell_count }
import ./places { Place }
import ./survey { Corner, true_height }

// A mapping program may round a corner as it writes it.
const corner_tolerance: i128 = meter / 1000

// A cell is none if the file has no height for it.
pub type Overlay { pub readonly heights: List<Height?> } where heights.size == cell_count

pub type Misfit = elsewhere(Corner) | out_of_range(cell: Cell, level: Int)

// `levels` has each cell's true height, or none.
pub fn Overlay.new(levels: [Int?], corner: Corner, site: Place) -> Overlay {
  require levels.size == cell_count
  spec is_in_range = every level in levels {
    if level is some(it) { site.datum() <= it <= site.datum() + 100_00 }
  }

  spec is_within_a_millimeter = -meter <= (corner.west - site.corner().west) * 1000 <= meter
    and -meter <= (corner.north - site.corner().north) * 1000 <= meter
  claim succeeds == (is_within_a_millimeter and is_in_range)
  claim if succeeds {
    every cell: Cell {
      match levels[cell] {
        some(level) => result.heights[cell] is some(height) and site.datum() + height == level
        none => result.heights[cell] is none
      }
    }
  }

  offset = max((corner.west - site.corner().west).abs(), (corner.north - site.corner().north).abs())
  if offset > corner_tolerance { fail Misfit.elsewhere(corner) }

  datum = site.datum()
  var heights = List<Height?>()
  for cell, found in levels {
    if found is some(level) and not datum <= level <= datum + max_height {
      fail Misfit.out_of_range(cell, level)
    }

    heights.push(if found is some(level) { level - datum } else { none })
  }

  Overlay { heights }
}

// How many cells got a new height, and how many more would have if they weren't locked.
pub data Tally { changed: Int, locked: Int }

pub fn Overlay.lay_on(self, edit design: Design) -> Tally {
  spec before = old design.plots
  claim every cell, was in before {
    design.plots[cell].height
      == if was.is_locked { was.height } else { @heights[cell] else was.height }
  }

  claim result.changed
    == range_list(0, cell_count).count(cell => design.plots[cell].height != before[cell].height)

  // Whatever the file says, the survey and the planner's marks stay, and no locked cell moves.
  claim every cell, was in before { design.plots[cell].is_reshaped_from(was) }
  claim every cell, was in before {
    if was.is_locked or not was.is_on_site() { design.plots[cell] == was }
  }

  var tally = Tally { changed: 0, locked: 0 }
  wanted = List.filled_by(cell_count, cell => @heights[cell] else design.plots[cell].height)
  for cell, plot in design.plots {
    invariant tally.changed == range_list(0, cell)
      .count(it => not before[it].is_locked and wanted[it] != before[it].height)

    if wanted[cell] == plot.height or not plot.is_on_site() { continue }
    if plot.is_locked { tally.locked += 1 } else { tally.changed += 1 }
  }

  design.reshape(wanted)
  tally
}

// Any design's true heights fit its site, and give a fresh copy the same height in every cell.
pub proof fn comes_back(design: Design, site: Place, levels: [Int?]) {
  require levels.size == cell_count
  require every cell, level in levels { level == true_height(design, site.datum(), cell) }
  require every cell, found in site.surveyed().plots {
    design.plots[cell].cover == found.cover and design.plots[cell].surveyed == found.surveyed
  }

  claim on_fresh_copy(levels, site) is some(opened)
    and every cell, plot in opened.plots { plot.height == design.plots[cell].height }

  // The cells that the levels can't move are the ones that no design can.
  prove every cell, found in site.surveyed().plots {
    found.touches_off_site == design.plots[cell].touches_off_site
      and (not found.is_locked or found.height == design.plots[cell].height)
  }
}

// It's none if the levels are refused.
spec fn on_fresh_copy(levels: [Int?], site: Place) -> Design? {
  require levels.size == cell_count

  overlay = Overlay(levels, site.corner(), site) catch _ { return none }
  var fresh = site.surveyed()
  _ = overlay.lay_on(edit fresh)
  fresh
}
