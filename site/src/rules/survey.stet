// A planner's own survey, brought to the map's cells.
import json { Json }
import ./design { Design, Height, Sample, is_protected, max_height }
import ./grid { Cell, cell_count }

// True heights are centimeters above sea level. These bound a survey's boundary, which no design
// can move, so whatever is designed on a survey is within them too when it's opened as one.
pub const lowest_boundary = -9_800_00
pub const highest_boundary = 100_000_00

// The true height that a site's own heights are measured from.
pub type Datum = Int where lowest_boundary - max_height <= it <= highest_boundary

// The coordinates of the map's top left, in units of 10⁻¹⁸ m, so that none of their digits is lost.
pub data Corner is Json { west: Coordinate, north: Coordinate }

pub const coordinate_limit: i128 = 1_000_000_000_000_000_000_000_000_000_000
pub type Coordinate = i128 where -coordinate_limit <= it <= coordinate_limit

pub data Survey is Json {
  corner: Corner,
  datum: Datum,
  heights: List<Height>,
  off_site: List<Bool>,
} where heights.size == cell_count and off_site.size == cell_count

pub type Unfit = no_inside | too_tall(lowest: Int, highest: Int) | boundary_out_of_range

// `levels` has each cell's true height, or none if it's off site.
pub fn Survey.new(levels: [Int?], corner: Corner) -> Survey {
  require levels.size == cell_count
  claim if succeeds { result.corner == corner }
  claim if succeeds {
    every cell: Cell {
      true_height(result.surveyed(), result.datum, cell) == levels[cell]
    }
  }

  // A design may go as far above the midpoint of the lowest and highest cells as below it.
  claim if succeeds {
    every low: Cell {
      every high: Cell {
        if levels[low] is some(least)
            and levels[high] is some(most)
            and are_between(levels, least, most) {
          result.datum + 50_00 == (least + most).floor_div(2)
        }
      }
    }
  }

  known = levels.filter_map(level => level)
  lowest = known.min() else fail Unfit.no_inside
  highest = known.max() else fail Unfit.no_inside
  if highest - lowest > max_height { fail Unfit.too_tall(lowest, highest) }

  datum = (lowest + highest).floor_div(2) - max_height / 2
  survey = Survey {
    corner,
    datum: Datum.of(datum) else fail Unfit.boundary_out_of_range,
    heights: levels.map(level => if level is some(height) { height - datum } else { 0 }),
    off_site: levels.map(level => level is none),
  }

  plots = survey.surveyed().plots
  if plots.all(plot => plot.is_locked) { fail Unfit.no_inside }
  for plot in plots {
    if not (plot.is_on_site() and plot.is_locked) { continue }
    if not lowest_boundary <= datum + plot.height <= highest_boundary {
      fail Unfit.boundary_out_of_range
    }
  }

  survey
}

spec fn are_between(levels: [Int?], least: Int, most: Int) -> Bool {
  every level in levels {
    if level is some(height) { least <= height <= most }
  }
}

pub fn Survey.surveyed(self) -> Design {
  claim every cell, plot in result.plots { plot.is_locked == is_protected(cell, plot) }

  Design(List.filled_by(cell_count, cell => Sample {
    cover: if @off_site[cell] { :off_site } else { :ground },
    height: @heights[cell],
  }))
}

// It's none if the cell is off site.
pub fn true_height(design: Design, datum: Datum, cell: Cell) -> Int? {
  plot = design.plots[cell]
  if plot.is_on_site() { datum + plot.height } else { none }
}
