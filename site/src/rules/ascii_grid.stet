// The ASCII grid (.asc) that mapping programs exchange.
import unicode
import ./design { Design, max_height }
import ./exact { centimeter, meter }
import ./grid { Cell, cell_at, cell_count, cell_meters, columns, rows }
import ./overlay { Misfit, Overlay }
import ./places { Place }
import ./schedule { square_of }
import ./survey {
  Coordinate, Corner, Datum, Survey, Unfit, highest_boundary, lowest_boundary, true_height,
}

// What's wrong with a file, in a planner's words.
pub data Refusal { reason: Text }

const usual_no_data = -9999
const furthest_meters = 1_000_000

data Word { text: Str, line: Int }

type Setting =
  | ncols
  | nrows
  | xllcorner
  | yllcorner
  | xllcenter
  | yllcenter
  | cellsize
  | nodata_value

// What a file writes where it has no height.
type NoData = number(F64) | nan

// `spacing` is the cellsize, in meters.
data Header { across: Int, down: Int, spacing: Int, corner: Corner, no_data: NoData }

// The designed heights, on a grid that covers the whole map.
pub fn write(design: Design, datum: Datum, corner: Corner) -> Text {
  header: List<Text> = [
    "ncols {columns}",
    "nrows {rows}",
    "xllcorner {exact.text(corner.west)}",
    "yllcorner {exact.text(corner.north - meter * rows * cell_meters)}",
    "cellsize {cell_meters}",
    "NODATA_value {usual_no_data}",
  ]

  values = List.filled_by(cell_count, cell => {
    true_height(design, datum, cell).map(exact.hundredths_text) else "{usual_no_data}"
  })

  lines = List.filled_by(rows, row => values[row * columns..(row + 1) * columns].join(" "))
  (header + lines).join("\n") + "\n"
}

// No height that can be designed is written as the number that means no data.
pub proof fn is_never_no_data(design: Design, datum: Datum, cell: Cell) {
  claim true_height(design, datum, cell) != some(usual_no_data * 100)
}

pub fn read_survey(text: Str) -> Survey fails Refusal {
  (levels, corner) = read_levels(text)
  Survey(levels, corner) catch unfit { fail Refusal { reason: explained(unfit) } }
}

pub fn read_design(text: Str, site: Place) -> Overlay fails Refusal {
  (levels, corner) = read_levels(text)
  Overlay(levels, corner, site) catch misfit { fail Refusal { reason: explained_on(site, misfit) } }
}

fn read_levels(text: Str) -> (List<Int?>, Corner) {
  unix_text = text.replace("\r\n", "\n").replace("\r", "\n")
  var words = List<Word>()
  for index, line in unix_text.lines() {
    for word in unicode.words(line) { words.push(Word { text: word, line: index + 1 }) }
  }

  if words.is_empty() { fail Refusal { reason: "It's empty." } }

  settings = settings_in(words)
  header = Header(settings)
  (header.levels(words[settings.size * 2..]), header.corner)
}

// The header ends at the first number that has no name before it.
fn settings_in(words: [Word]) -> Map<Setting, Word> {
  var settings = Map<Setting, Word>()
  while words.get(settings.size * 2) is some(name) {
    setting = Setting.from_name(name.text.lower_ascii()) else {
      if settings.size >= 5 or name.text.to_float() is not none { break }
      fail name.refused("doesn't belong in the header of an ASCII grid")
    }

    if settings.has(setting) { fail name.refused("the header has already given") }
    settings[setting] = words.get(settings.size * 2 + 1) else fail name.refused("has no value")
  }

  settings
}

fn Header.new(settings: Map<Setting, Word>) -> Header {
  (across, down) = (given(settings, :ncols).count(), given(settings, :nrows).count())
  cellsize = given(settings, :cellsize)
  size = cellsize.length()
  spacing: Int = [1, 2, 5, 10].first_where(it => meter * it == size)
    else fail cellsize.refused("isn't a cellsize of 1, 2, 5 or 10")
  check_extent(i128(across) * spacing, columns * cell_meters, "west to east")
  check_extent(i128(down) * spacing, rows * cell_meters, "north to south")

  is_centered = settings.has(:xllcenter) or settings.has(:yllcenter)
  if is_centered and (settings.has(:xllcorner) or settings.has(:yllcorner)) {
    fail Refusal {
      reason: "Its header needs xllcorner and yllcorner, or xllcenter and yllcenter, and not a mixture.",
    }
  }

  x = given(settings, if is_centered { :xllcenter } else { :xllcorner })
  y = given(settings, if is_centered { :yllcenter } else { :yllcorner })
  inset: i128 = if is_centered { size / 2 } else { 0 }
  corner = Corner { west: x.coordinate(-inset), north: y.coordinate(size * down - inset) }
  no_data: NoData = match settings.get(:nodata_value) {
    some(word) => if word.is_nan() { :nan } else { :number(word.float()) }
    none => :number(F64(usual_no_data))
  }

  Header { across, down, spacing, corner, no_data }
}

fn given(settings: Map<Setting, Word>, setting: Setting) -> Word {
  settings.get(setting) else fail Refusal { reason: "Its header doesn't give {setting.name}." }
}

fn check_extent(meters: i128, most: Int, way: Str) {
  if meters > most {
    fail Refusal { reason: "It covers {meters} m from {way}, and the map has room for {most} m." }
  }
}

// Each cell's true height, or none if any part of it has no data.
fn Header.levels(self, values: [Word]) -> List<Int?> {
  heights: List<i128?> = values.map(word => word.height(@no_data))
  needed = @across * @down
  if heights.size != needed {
    fault = if heights.size < needed { "too few" } else { "too many" }
    fail Refusal {
      reason: "It has {fault} heights: {heights.size.with_commas()}, where its header calls for {needed.with_commas()}.",
    }
  }

  side = cell_meters / @spacing
  var sums = List.filled(cell_count, i128(0)), counts = List.filled(cell_count, 0)
  for i, height in heights {
    cell = cell_at(i % @across / side, i / @across / side)
    sums[cell] += height else continue
    counts[cell] += 1
  }

  List.filled_by(cell_count, cell => {
    if counts[cell] < side * side { none } else { nearest_centimeter(sums[cell], counts[cell]) }
  })
}

// The mean of `count` lengths that add up to `sum`. A half goes away from zero.
fn nearest_centimeter(sum: i128, count: Int) -> Int {
  require 1 <= count <= 100
  claim (sum - centimeter * count * result).abs() * 2 <= centimeter * count

  divisor = centimeter * count
  size = Int((sum.abs() + divisor / 2) / divisor)
  if sum < 0 { -size } else { size }
}

fn Word.refused(self, fault: Str) -> Refusal {
  shown = if @text.size > 40 { "{@text.first_bytes(40)}…" } else { "{@text}" }
  Refusal { reason: "On line {@line} it has “{shown}”, which {fault}." }
}

fn Word.is_nan(self) -> Bool { @text.equals_no_case_ascii("nan") }

fn Word.float(self) -> F64 { @text.to_float() else fail @refused("isn't a number") }

fn Word.length(self) -> i128 {
  _ = @float()
  exact.read(@text) else fail @refused("is far too large")
}

fn Word.count(self) -> Int {
  length = @length()
  if length <= 0 or length % meter != 0 { fail @refused("isn't a whole number above 0") }
  Int(length / meter)
}

fn Word.coordinate(self, offset: i128) -> Coordinate {
  Coordinate.of(@length() + offset) else fail @refused("is too far away to be on a map")
}

fn Word.height(self, no_data: NoData) -> i128? {
  if no_data == :nan and @is_nan() { return none }
  if no_data == :number(@float()) { return none }
  if exact.read(@text) is some(length) and length.abs() <= meter * furthest_meters { return length }
  fail @refused("is too far from sea level to be a height, and isn't its NODATA_value")
}

fn explained(unfit: Unfit) -> Text {
  match unfit {
    :no_inside =>
      "It has no cell inside its boundary. That takes at least 30 m by 30 m of ground with no gaps."
    :too_tall(lowest, highest) => "Its cells are more than 100 m apart in height, from {exact.hundredths_text(lowest)} m to {exact.hundredths_text(highest)} m."
    :boundary_out_of_range => "Its boundary isn't between {(lowest_boundary / 100).with_commas()} m and {(highest_boundary / 100).with_commas()} m high."
  }
}

fn explained_on(site: Place, misfit: Misfit) -> Text {
  match misfit {
    :elsewhere(corner) => "It lies somewhere else. Its north-west corner is at {position(corner)}, and this site's is at {position(site.corner())}."
    :out_of_range(cell, level) => {
      lowest = exact.hundredths_text(site.datum())
      highest = exact.hundredths_text(site.datum() + max_height)
      "It has a cell at {exact.hundredths_text(level)} m in square {square_of(cell).name()}, and this site's heights go from {lowest} m to {highest} m."
    }
  }
}

fn position(corner: Corner) -> Text { "({exact.text(corner.west)}, {exact.text(corner.north)})" }
