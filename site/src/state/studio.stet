// The design that's being worked on.
import ../rules/sites { Site }
import ../rules/slopes { Limit, steep_cells }

pub var site = Site.blackrigg
pub var design = Site.blackrigg.surveyed()
pub var limit: Limit = 4

pub live heights = @design.heights()
pub live steep = steep_cells(@heights, @limit)

pub fn open_site(site: Site) {
  @site = site
  @design = site.surveyed()
}
