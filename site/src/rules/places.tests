test "a site is named after its file, with the first number that's free" {
  keys = ["tip", "tip (2)", "tip (4)", "pit (2)"].map(name => OwnKey { name, id: "" })
  files = ["tip.asc", "tip (2).ASC", "pit.asc", "tip.v2.txt", "levels", ".asc", "Cwm Du.asc"]
  expect files.map(file => free_name(file, keys))
    == ["tip (3)", "tip (2) (2)", "pit", "tip.v2", "levels", "Survey", "Cwm Du (2)"]
}
