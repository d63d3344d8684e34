test "a design comes back from its JSON with its locks and closures" {
  var design = Site.prosper.surveyed()
  design.reshape(List.filled_by(cell_count, cell => cell))
  design.set_locked(500, true)
  design.set_closed(600, true)
  expect json.decode<Scheme>(json.encode(Scheme(design))).design_on(:made_up(:prosper)) == design
}

test "a save can't move the boundary or open the river" {
  var scheme = Scheme(Site.cwm_du.surveyed())
  scheme.locked.fill(false)
  scheme.closed.fill(false)
  scheme.heights[0] = 0
  expect scheme.design_on(:made_up(:cwm_du)) == Site.cwm_du.surveyed()
}
