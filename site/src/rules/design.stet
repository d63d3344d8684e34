// A design is a new surface over a surveyed site. Only this file can write its plots, so a brush or
// a saved file can do no more than propose heights to `reshape`.
import ./grid { Cell, cell_count, is_on_map_edge, neighbors }

pub const max_height = 10_000

// Centimeters above the site's datum.
pub type Height = Int where 0 <= it <= max_height

// What the survey found on a cell. Preserved ground is always locked, and a barrier always closed.
pub table Cover | label: Str | is_preserved: Bool | is_barrier: Bool {
  pasture       | "Pasture"  | false              | false
  spoil         | "Spoil"    | false              | false
  track         | "Track"    | true               | false
  wood          | "Woodland" | true               | true
  water         | "Water"    | true               | true
  building      | "Building" | true               | true
  ground        | "Ground"   | false              | false
  off_site      | "Off site" | true               | true
}

pub data Sample { cover: Cover, height: Height }

// All that's known about one cell. If it's off site, its heights mean nothing.
pub data Plot {
  cover: Cover,
  touches_off_site: Bool,
  surveyed: Height,
  height: Height,
  is_locked: Bool,
  is_closed: Bool,
}

pub fn Plot.is_on_site(self) -> Bool { @cover != :off_site }

// Centimeters of fill, or of cut if it's negative.
pub fn Plot.rise(self) -> Int { @height - @surveyed }

// It's the same ground with the same marks, though perhaps at another height.
pub spec fn Plot.is_reshaped_from(self, was: Plot) -> Bool {
  self == Plot { ..was, height: @height }
}

// The boundary is the map's edge, and all the ground that touches a cell that's off site.
pub fn is_protected(cell: Cell, plot: Plot) -> Bool {
  is_on_map_edge(cell) or plot.touches_off_site or plot.cover.is_preserved
}

pub type Design { pub readonly plots: List<Plot> } where plots.size == cell_count
  // The boundary and preserved ground stay exactly as they were surveyed.
  claim every cell, plot in @plots {
    if is_protected(cell, plot) { plot.is_locked and plot.height == plot.surveyed }
  }
  claim every plot in @plots {
    if plot.cover.is_barrier { plot.is_closed }
  }
  claim every cell, plot in @plots {
    plot.touches_off_site == any other in neighbors[cell] { @plots[other].cover == :off_site }
  }

pub fn Design.new(survey: [Sample]) -> Design {
  require survey.size == cell_count
  claim every cell, plot in result.plots {
    plot.cover == survey[cell].cover and plot.surveyed == survey[cell].height and plot.rise() == 0
  }

  claim every cell, plot in result.plots { plot.is_locked == is_protected(cell, plot) }

  Design { plots: List.filled_by(cell_count, cell => untouched(survey, cell)) }
}

fn untouched(survey: [Sample], cell: Cell) -> Plot {
  sample = survey[cell]
  plot = Plot {
    cover: sample.cover,
    touches_off_site: neighbors[cell].any(other => survey[other].cover == :off_site),
    surveyed: sample.height,
    height: sample.height,
    is_locked: false,
    is_closed: sample.cover.is_barrier,
  }

  Plot { ..plot, is_locked: is_protected(cell, plot) }
}

pub fn Design.heights(self) -> List<Height> { @plots.map(plot => plot.height) }

// Gives each cell its new height, unless it's locked.
pub fn Design.reshape(edit self, heights: [Height]) {
  require heights.size == cell_count
  claim every cell, was in old @plots {
    @plots[cell] == if was.is_locked { was } else { Plot { ..was, height: heights[cell] } }
  }

  for cell, edit plot in @plots {
    if not plot.is_locked { plot.height = heights[cell] }
  }
}

// A lock holds a cell at the height that it has now. Protected ground can't be unlocked.
pub fn Design.set_locked(edit self, cell: Cell, is_locked: Bool) {
  spec was = old @plots[cell]
  claim @plots[cell] == Plot { ..was, is_locked: is_locked or is_protected(cell, was) }
  claim every other, plot in old @plots { other == cell or @plots[other] == plot }

  if not is_protected(cell, @plots[cell]) { @plots[cell].is_locked = is_locked }
}

// A barrier can't be opened.
pub fn Design.set_closed(edit self, cell: Cell, is_closed: Bool) {
  spec was = old @plots[cell]
  claim @plots[cell] == Plot { ..was, is_closed: is_closed or was.cover.is_barrier }
  claim every other, plot in old @plots { other == cell or @plots[other] == plot }

  if not @plots[cell].cover.is_barrier { @plots[cell].is_closed = is_closed }
}
