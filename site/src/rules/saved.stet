// What the browser keeps between visits.
import json { Json }
import ./design { Design, Height, Plot, is_protected }
import ./earthworks { Compaction }
import ./grid { cell_count }
import ./places { Place }
import ./sites { Site }
import ./slopes { Limit }
import ./survey { Survey }

// The work on all the made-up sites, which is saved together with the last choice of site. If that
// was the planner's own, `last_own_site` has its id.
pub data Saved {
  last_site: Site = :blackrigg,
  last_own_site: Text? = none,
  schemes: Map<Site, Scheme> = Map(),
}

pub Saved is Json

// Each of the planner's own sites is saved by itself.
pub data OwnSite { survey: Survey, scheme: Scheme }
pub OwnSite is Json { is_saved = true }

// A planner's work on one site.
pub data Scheme is Json {
  heights: List<Height>,
  locked: List<Bool>,
  closed: List<Bool>,
  limit: Limit,
  compaction: Compaction,
} where heights.size == cell_count and locked.size == cell_count and closed.size == cell_count

pub fn Scheme.new(design: Design, limit: Limit = 4, compaction: Compaction = 10) -> Scheme {
  Scheme {
    heights: design.heights(),
    locked: design.plots.map(plot => plot.is_locked),
    closed: design.plots.map(plot => plot.is_closed),
    limit,
    compaction,
  }
}

pub fn Saved.scheme_for(self, site: Site) -> Scheme {
  @schemes.get(site) else Scheme(site.surveyed())
}

// If an own site has gone by the next visit, that begins at Blackrigg Bing.
pub fn Saved.choose(edit self, site: Place) {
  claim identical(@schemes, old @schemes)

  (@last_site, @last_own_site) = match site {
    :made_up(it) => (it, none)
    :own(key, _) => (Site.blackrigg, some(key.id))
  }
}

// Refuses a scheme that wasn't made from the one that's saved now, since it would undo that work.
pub fn Saved.replace(edit self, site: Site, base: Scheme, next: Scheme) -> Bool {
  claim result == ((old self).scheme_for(site) == base)
  claim if result { @schemes.get(site) == next } else { identical(self, old self) }
  claim every other: Site {
    other == site or @schemes.get(other) == (old @schemes).get(other)
  }

  if @scheme_for(site) != base { return false }
  @schemes[site] = next
  true
}

// Takes in `theirs`, which another tab has saved over `base`, the save that this one's changes were
// made to. Returns the sites that both changed, on which this one gives up its work.
pub fn Saved.catch_up(edit self, base: Saved, theirs: Saved) -> List<Site> {
  claim every site: Site {
    is_theirs = theirs.scheme_for(site) != base.scheme_for(site)
    @scheme_for(site)
      == if is_theirs { theirs.scheme_for(site) } else { (old self).scheme_for(site) }
  }

  // No change is dropped without being reported, and no other site is.
  claim every site: Site {
    ours = (old self).scheme_for(site)
    result.has(site) == (ours != base.scheme_for(site) and ours != @scheme_for(site))
  }

  var merged = theirs, given_up = List<Site>()
  for site in Site.all {
    if @schemes.get(site) == base.schemes.get(site) { continue }
    (was, ours) = (base.scheme_for(site), @scheme_for(site))
    if ours == was or ours == theirs.scheme_for(site) { continue }
    if not merged.replace(site, was, ours) { given_up.push(site) }
  }

  if (theirs.last_site, theirs.last_own_site) == (base.last_site, base.last_own_site) {
    (merged.last_site, merged.last_own_site) = (@last_site, @last_own_site)
  }

  self = merged
  given_up
}

pub fn OwnSite.replace(edit self, base: Scheme, next: Scheme) -> Bool {
  claim result == (old @scheme == base)
  claim @scheme == if result { next } else { old @scheme }
  claim @survey == old @survey

  if @scheme != base { return false }
  @scheme = next
  true
}

// The work is done again over the survey, so a save that's been tampered with can't break a rule.
pub fn Scheme.design_on(self, site: Place) -> Design {
  claim every cell, found in site.surveyed().plots {
    result.plots[cell] == Plot {
      ..found,
      height: if is_protected(cell, found) { found.surveyed } else { @heights[cell] },
      is_locked: @locked[cell] or is_protected(cell, found),
      is_closed: @closed[cell] or found.cover.is_barrier,
    }
  }

  var design = site.surveyed()
  design.reshape(@heights)
  for cell in 0..cell_count {
    design.set_locked(cell, @locked[cell])
    design.set_closed(cell, @closed[cell])
  }

  design
}

// Any design on a site comes back from its scheme with the same heights, locks and closures.
pub proof fn comes_back(design: Design, site: Place, limit: Limit, compaction: Compaction) {
  require every cell, found in site.surveyed().plots {
    design.plots[cell].cover == found.cover and design.plots[cell].surveyed == found.surveyed
  }

  claim every cell, plot in Scheme(design, limit, compaction).design_on(site).plots {
    plot == design.plots[cell]
  }
}
