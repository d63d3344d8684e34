// What the browser keeps between visits.
import json { Json }
import ./design { Design, Height }
import ./earthworks { Compaction }
import ./grid { cell_count }
import ./sites { Site }
import ./slopes { Limit }

pub data Saved is Json { last_site: Site = :blackrigg, schemes: Map<Site, Scheme> = Map() }

// A planner's work on one site.
pub data Scheme is Json {
  heights: List<Height>,
  locked: List<Bool>,
  closed: List<Bool>,
  limit: Limit,
  compaction: Compaction,
} where heights.size == cell_count and locked.size == cell_count and closed.size == cell_count

pub fn Scheme.new(design: Design, limit: Limit = 4, compaction: Compaction = 10) -> Scheme {
  Scheme {
    heights: design.heights(),
    locked: design.plots.map(plot => plot.is_locked),
    closed: design.plots.map(plot => plot.is_closed),
    limit,
    compaction,
  }
}

pub fn Saved.scheme_for(self, site: Site) -> Scheme {
  @schemes.get(site) else Scheme(site.surveyed())
}

// The work is done again over the survey, so a save that's been tampered with can't break a rule.
pub fn Scheme.design_on(self, site: Site) -> Design {
  var design = site.surveyed()
  design.reshape(@heights)
  for cell in 0..cell_count {
    design.set_locked(cell, @locked[cell])
    design.set_closed(cell, @closed[cell])
  }

  design
}
