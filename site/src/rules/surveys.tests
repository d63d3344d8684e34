// Survey files that the tests share.
pub const tip = """
  ncols 5
  nrows 4
  xllcorner 305000
  yllcorner 201000
  cellsize 10
  250 250 250 250 250
  250 254 250 250 250
  250 250 250 249.10 250
  250 250 250 250 250
  """

// A design for the tip, with its bump halved and its hollow filled.
pub fn leveled() -> Text { tip.replace("254", "252").replace("249.10", "250") }

// A design at a finer cellsize, which has heights only for the tip's (1, 1).
pub const patch = """
  ncols 4
  nrows 4
  xllcenter 305002.5
  yllcenter 201022.5
  cellsize 5
  -9999 -9999 -9999 -9999
  -9999 -9999 -9999 -9999
  -9999 -9999 251 251
  -9999 -9999 252 252.04
  """

// `value` is given a column and a row of the file.
pub fn grid_file(across: Int, down: Int, cellsize: Int, value: fn(Int, Int) -> Text) -> Text {
  header = "ncols {across}\nnrows {down}\nxllcorner 0\nyllcorner 0\ncellsize {cellsize}\n"
  header + List.filled_by(down, y => List.filled_by(across, x => value(x, y)).join(" ")).join("\n")
}

// A design with a made-up site's corner, which has a height for only one cell.
pub fn one_height(column: Int, row: Int, meters: Int) -> Text {
  grid_file(48, 32, 10, (x, y) => if (x, y) == (column, row) { "{meters}" } else { "-9999" })
}

// Ground below sea level, in a file from Windows that has a gap in its first cell.
pub fn polder() -> Text {
  no_data = "-3.4028234663852886e+38"
  header = "NCOLS 9\r\nNROWS 6\r\nCELLSIZE 5.000000\r\nXLLCENTER 1002.75\r\nYLLCENTER 2002.5\r\nNODATA_VALUE {no_data}\r\n"
  var values = List.filled(54, "-2")
  for (at, value) in [(0, no_data), (22, "1"), (23, "1.01"), (31, "1.02"), (32, "1.04")] {
    values[at] = value
  }

  header + List.filled_by(6, row => values[row * 9..row * 9 + 9].join(" ") + "\r\n").join("")
}

// Level ground at 300 m, where column 24 has no data in this many rows from the north.
pub fn notched(depth: Int) -> Text {
  grid_file(48, 32, 10, (x, y) => if x == 24 and y < depth { "-9999" } else { "300" })
}

// The largest grid, at 412.5 m, with a cone in the middle that's 30 m high and 50 m in radius.
pub fn cone() -> Text {
  grid_file(480, 320, 1, (x, y) => {
    from_middle = (F64(x) - 239.5).hypot(F64(y) - 159.5)
    (412.5 + max(30.0 - from_middle * 0.6, 0.0)).to_fixed(3)
  })
}
