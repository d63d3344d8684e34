import ./design { Height }
import ./grid { column_of, row_of }
import ./surveys { grid_file, polder, tip }

fn levels_in(text: Str) -> List<Int?> {
  opened = read_survey(text)
  design = opened.surveyed()
  List.filled_by(cell_count, cell => true_height(design, opened.datum, cell))
}

fn reason_for(text: Str) -> Text {
  _ = read_survey(text) catch refusal { return refusal.reason }
  "It opens."
}

test "a grid's north-west corner goes at the top left, and what's beyond it is off site" {
  levels = levels_in(tip)
  expect levels[48..54] == [250_00, 254_00, 250_00, 250_00, 250_00, none]
  expect levels[cell_at(3, 2)] == 249_10 and levels.count(it => it is not none) == 20
  expect read_survey(tip).corner == Corner { west: 305000 * meter, north: 201040 * meter }
}

test "a cell is the mean of its values, unless any is missing" {
  levels = levels_in(polder())
  expect levels[..2] == [none, -2_00] and levels[48..53] == [-2_00, -2_00, 1_02, -2_00, none]
  expect read_survey(polder()).corner == Corner { west: 1000_25 * centimeter, north: 2030 * meter }
}

test "the header comes in any order, and any white space will do" {
  reordered =
    "CellSize 1e1\nYllCorner 2.01e5\n" + tip.replace("yllcorner 201000\ncellsize 10\n", "")
  spaced = tip.replace(each(" ", "\n"), each("\t", "\r", "\n\n", "  ", "\u{a0}", "\u{b}", "\u{c}"))
  expect read_survey(reordered) == read_survey(tip)
    and read_survey("\u{feff}" + spaced) == read_survey(tip)
}

test "no data is a number, however it's written, and is -9999 only if the header is silent" {
  expect levels_in(tip.replace("249.10 250", "249.10 -9.999e3"))[cell_at(4, 2)] is none
  zeros = tip.replace("cellsize 10", "cellsize 10 nodata_value 0")
  expect levels_in(zeros.replace("249.10 250", "249.10 -0.00"))[cell_at(4, 2)] is none
  expect reason_for(zeros.replace("254", "-9999")).contains("more than 100 m apart")
}

test "nan is no data, in any case of letters, where the header says so" {
  (declared, value) = (each("nan", "NaN", "NAN"), each("nan", "NaN", "nAN"))
  file = tip.replace("cellsize 10\n250", "cellsize 10\nNODATA_value {declared}\n{value}")
  levels = levels_in(file.replace("249.10 250", "249.10 {value}"))
  expect levels[0] is none and levels[cell_at(4, 2)] is none
  expect levels.count(it => it is not none) == 18
}

test "nan is refused unless it's declared and a height, and no other word means no data" {
  (declared, from, to, reason) = each(
    ("-9999", "254", "NaN", "On line 7 it has “NaN”, which isn't a number."),
    ("nan", "305000", "nan", "On line 3 it has “nan”, which isn't a number."),
    ("nan", "254", "nano", "On line 7 it has “nano”, which isn't a number."),
    ("nan", "254", "inf", "On line 7 it has “inf”, which isn't a number."),
    ("inf", "254", "inf", "On line 5 it has “inf”, which isn't a number."),
    (
      "nan",
      "254",
      "-9999",
      "Its cells are more than 100 m apart in height, from -9999.00 m to 250.00 m.",
    ),
  )
  file = tip.replace("cellsize 10", "cellsize 10 NODATA_value {declared}")
  expect reason_for(file.replace(from, to)) == reason
}

test "half a centimeter rounds away from sea level, and less doesn't" {
  (value, level) =
    each(("1.005", 1_01), ("-1.005", -1_01), ("1.00499999999999", 1_00), ("-0.004", 0))
  expect levels_in(grid_file(30, 30, 1, (_, _) => value))[0] == level
}

type Extra = Int where 0 <= it <= 25
type Millimeters = Int where -50_000 <= it <= 50_000

test "each cell has what a plain average of its square meters gives" (
  extra: (Extra, Extra),
  samples: [Millimeters],
  gaps: [(Extra, Extra)],
) {
  spacing: Int = each(1, 2, 5, 10)
  (across, down) = (30 / spacing + extra.0, 30 / spacing + extra.1)
  var grid = List.filled_by(down, y => List.filled_by(across, x => {
    some(Int(samples.get((x * 7 + y * 13) % max(samples.size, 1)) else 0))
  }))

  for (x, y) in gaps {
    if x < across and y < down and max(x, y) * spacing >= 30 { grid[y][x] = none }
  }

  file = grid_file(across, down, spacing, (x, y) => grid[y][x].map(it => "{it}e-3") else "-9999")
  for cell, level in levels_in(file) {
    found = List
      .filled_by(100, i => {
        (east, south) = (column_of(cell) * 10 + i % 10, row_of(cell) * 10 + i / 10)
        try (try grid.get(south / spacing)).get(east / spacing)
      })
      .filter_map(it => it)

    expect (level is none) == (found.size < 100)
    if level is some(it) { expect F64(it) == (F64(found.sum()) / 1000.0).round() }
  }
}

test "each fault in a header has its own reason" {
  (from, to, reason) = each(
    ("cellsize 10", "cellsize 3", "On line 5 it has “3”, which isn't a cellsize of 1, 2, 5 or 10."),
    ("cellsize 10", "", "Its header doesn't give cellsize."),
    (
      "cellsize",
      "dx",
      "On line 5 it has “dx”, which doesn't belong in the header of an ASCII grid.",
    ),
    ("nrows", "NCOLS", "On line 2 it has “NCOLS”, which the header has already given."),
    ("ncols 5", "ncols 0", "On line 1 it has “0”, which isn't a whole number above 0."),
    ("nrows 4", "nrows 4.5", "On line 2 it has “4.5”, which isn't a whole number above 0."),
    ("nrows 4", "nrows four", "On line 2 it has “four”, which isn't a number."),
    ("nrows 4", "nrows 1e30", "On line 2 it has “1e30”, which is far too large."),
    ("nrows 4", "nrows 33", "It covers 330 m from north to south, and the map has room for 320 m."),
    ("ncols 5", "ncols 49", "It covers 490 m from west to east, and the map has room for 480 m."),
    ("305000", "2e12", "On line 3 it has “2e12”, which is too far away to be on a map."),
    (
      "xllcorner",
      "xllcenter",
      "Its header needs xllcorner and yllcorner, or xllcenter and yllcenter, and not a mixture.",
    ),
  )
  expect reason_for(tip.replace(from, to)) == reason
}

test "each fault in the heights has its own reason, whatever ends the lines" {
  (from, to, reason) = each(
    ("249.10", "", "It has too few heights: 19, where its header calls for 20."),
    ("249.10", "249 10", "It has too many heights: 21, where its header calls for 20."),
    ("254", "25O", "On line 7 it has “25O”, which isn't a number."),
    ("254", "nan", "On line 7 it has “nan”, which isn't a number."),
    (
      "254",
      "-3.4e38",
      "On line 7 it has “-3.4e38”, which is too far from sea level to be a height, and isn't its NODATA_value.",
    ),
    ("254", "349.11", "Its cells are more than 100 m apart in height, from 249.10 m to 349.11 m."),
    ("254", "349.10", "It opens."),
  )
  expect reason_for(tip.replace(from, to).replace("\n", each("\n", "\r\n", "\r"))) == reason
}

test "a file needs some ground to work on" {
  expect reason_for(each("", " \r\n")) == "It's empty."
  expect reason_for("ncols") == "On line 1 it has “ncols”, which has no value."
  expect reason_for(grid_file(5, 5, 10, (_, _) => "-9999")).contains("no cell inside its boundary")
  expect reason_for(grid_file(5, 5, 10, (_, _) => "-9990"))
    == "Its boundary isn't between -9,800 m and 100,000 m high."
}

test "no word in any place makes the reader panic" (place: u8, other: Text, number: F64) {
  var words: List<Text> = tip.words().list().map(it => "{it}")
  words[place % 30] = each(other, "{number}", "9.99e17", "-9.99e17", "1e-18", "cellsize")
  expect not reason_for(words.join(" ")).is_empty()
}

fn written(text: Str) -> Text {
  opened = read_survey(text)
  write(opened.surveyed(), opened.datum, opened.corner)
}

test "a design covers the whole map, with its top left at the survey's" {
  lines = written(polder()).lines().map(line => "{line}")
  expect lines[..6].join("|")
    == "ncols 48|nrows 32|xllcorner 1000.25|yllcorner 1710|cellsize 10|NODATA_value -9999"
  expect lines[7] == "-2.00 -2.00 1.02 -2.00" + " -9999".repeat(44) and lines.size == 38
}

test "a corner keeps all its digits" {
  moved = tip.replace("305000", "39512345.123456789012").replace("201000", "0.1")
  expect written(moved).contains("xllcorner 39512345.123456789012\nyllcorner -279.9\n")
}

test "a design that's opened as a survey has the same heights at the same place" (
  changes: [(Cell, Height)],
  gaps: [Cell],
  corner: Corner,
) {
  set_time_limit(120s)
  level = each(lowest_boundary, -3, 412_50, highest_boundary)
  first = Survey(
    List.filled_by(cell_count, cell => if cell > 150 and gaps.has(cell) { none } else { level }),
    corner,
  )

  var design = first.surveyed(), heights = design.heights()
  for (cell, height) in changes { heights[cell] = height }
  design.reshape(heights)

  file = write(design, first.datum, corner)
  expect levels_in(file)
    == List.filled_by(cell_count, cell => true_height(design, first.datum, cell))
  expect read_survey(file).corner == corner and written(file) == file
}
