import ./routes { areas }
import ./slopes { steep_cells }

test "each site has slopes to mend, and all its steep ground is on or beside the workings" {
  design = each(Site.all).surveyed()
  expect steep_cells(design.plots, 2).count(it => it) > 100
  for cell, is_steep in steep_cells(design.plots, 5) {
    if is_steep {
      expect grid.neighbors[cell].any(other => design.plots[other].cover == :spoil)
    }
  }
}

test "the bridge is the only way across the river at Cwm Du" {
  plots = Site.cwm_du.surveyed().plots
  expect areas(plots.map(plot => plot.is_closed)).count(area => area.size > 300) == 1
  without_track = plots.map(plot => plot.is_closed or plot.cover == :track)
  expect areas(without_track).count(area => area.size > 300) == 2
}
