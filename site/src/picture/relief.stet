// A smooth, sunlit surface through the middles of the cells.
import vectors { Vec2, vec2, vec3 }
import ../rules/design { Design }
import ../rules/grid { cell_meters, columns, rows }
import ./tints { Color }

// Meters east and south of the map's north-west corner.
pub type Point = Vec2<F64>

// The sun is in the north-west, as it is on most maps.
const sun = vec3(-0.5, -0.5, 0.7).normalize_or_zero()

// There are `detail` samples each way in a cell, and their heights are in meters.
pub type Relief {
  pub readonly detail: Int,
  pub readonly heights: List<F64>,
  on_site: List<Bool>,
  reds: List<F64>,
  greens: List<F64>,
  blues: List<F64>,
}

pub fn Relief.new(heights: [F64?], tints: [Color], detail: Int) -> Relief {
  on_site = heights.map(height => height is not none)
  across = columns * detail
  Relief {
    detail,
    heights: enlarged(heights.map(height => height else 0.0), on_site, detail),
    on_site: List.filled_by(
      across * rows * detail,
      i => on_site[i / across / detail * columns + i % across / detail],
    ),
    reds: enlarged(tints.map(tint => tint.x), on_site, detail),
    greens: enlarged(tints.map(tint => tint.y), on_site, detail),
    blues: enlarged(tints.map(tint => tint.z), on_site, detail),
  }
}

// The ground in meters, when this share of the work has been done. There's none off site. Given the
// site's datum, these are true heights.
pub fn heights_at(design: Design, progress: F64, datum: Int = 0) -> List<F64?> {
  design.plots.map(plot => {
    if not plot.is_on_site() { return none }
    (F64(datum + plot.surveyed) + F64(plot.rise()) * progress) / 100.0
  })
}

pub fn Relief.across(self) -> Int { columns * @detail }
pub fn Relief.down(self) -> Int { rows * @detail }
pub fn Relief.height(self, x: Int, y: Int) -> F64 { @heights[y * @across() + x] }

pub fn Relief.is_on_site(self, x: Int, y: Int) -> Bool {
  0 <= x < @across() and 0 <= y < @down() and @on_site[y * @across() + x]
}

// Whether all four corners are on site, of the square whose north-west corner is this sample.
pub fn Relief.has_square(self, x: Int, y: Int) -> Bool {
  @is_on_site(x, y)
    and @is_on_site(x + 1, y)
    and @is_on_site(x, y + 1)
    and @is_on_site(x + 1, y + 1)
}

// The next sample's height, or this one's at the edge of the site.
fn Relief.height_toward(self, x: Int, y: Int, east: Int, south: Int) -> F64 {
  if @is_on_site(x + east, y + south) { @height(x + east, y + south) } else { @height(x, y) }
}

fn Relief.spacing(self) -> F64 { F64(cell_meters) / F64(@detail) }

pub fn Relief.point(self, x: Int, y: Int) -> Point {
  vec2((F64(x) + 0.5) * @spacing(), (F64(y) + 0.5) * @spacing())
}

// Level ground has just its tint, and a slope is lighter or darker as it faces the sun or not.
pub fn Relief.color(self, x: Int, y: Int) -> Color {
  fall_east = @height_toward(x, y, -1, 0) - @height_toward(x, y, 1, 0)
  fall_south = @height_toward(x, y, 0, -1) - @height_toward(x, y, 0, 1)
  normal = vec3(fall_east, fall_south, 1.4 * @spacing())
  light = 0.5 + 0.5 * max(normal.dot(sun) / normal.length(), 0.0) / sun.z
  at = y * @across() + x
  vec3(@reds[at] * light, @greens[at] * light, @blues[at] * light)
}

// Four bytes for each sample, as a canvas takes them. Those off site are clear.
pub fn Relief.pixels(self) -> List<u8> {
  var bytes = List.filled(@heights.size * 4, u8(0))
  for y in 0..@down() {
    for x in 0..@across() {
      if not @is_on_site(x, y) { continue }
      color = @color(x, y)
      at = (y * @across() + x) * 4
      bytes[at] = u8(color.x.round().to_int_clamped(0, 255))
      bytes[at + 1] = u8(color.y.round().to_int_clamped(0, 255))
      bytes[at + 2] = u8(color.z.round().to_int_clamped(0, 255))
      bytes[at + 3] = 255
    }
  }

  bytes
}

fn enlarged(values: [F64], on_site: [Bool], detail: Int) -> List<F64> {
  turned_on_site =
    List.filled_by(on_site.size * detail, i => on_site[i % rows * columns + i / rows / detail])
  stretch_and_turn(stretch_and_turn(values, on_site, columns, detail), turned_on_site, rows, detail)
}

// Stretches each row, and writes it out as a column. Doing that twice enlarges a grid both ways.
fn stretch_and_turn(values: [F64], on_site: [Bool], width: Int, detail: Int) -> List<F64> {
  height = values.size / width
  var turned = List.filled(values.size * detail, 0.0)
  for x in 0..width * detail {
    position = (F64(x) + 0.5) / F64(detail) - 0.5
    (own, left) = (x / detail, position.floor().to_int_clamped(-1, width))
    for y in 0..height {
      row = y * width
      if not on_site[row + own] { continue }

      // The curve takes nothing from beyond the edge of the site.
      b = if left >= 0 and on_site[row + left] { left } else { own }
      c = if left + 1 < width and on_site[row + left + 1] { left + 1 } else { own }
      a = if b > 0 and on_site[row + b - 1] { b - 1 } else { b }
      d = if c + 1 < width and on_site[row + c + 1] { c + 1 } else { c }
      turned[x * height + y] = spline(
        values[row + a],
        values[row + b],
        values[row + c],
        values[row + d],
        position - F64(left),
      )
    }
  }

  turned
}

// A Catmull-Rom curve, which passes through `b` when t is 0 and `c` when it's 1.
fn spline(a: F64, b: F64, c: F64, d: F64, t: F64) -> F64 {
  b + 0.5 * t * (c - a + t * (2.0 * a - 5.0 * b + 4.0 * c - d + t * (3.0 * (b - c) + d - a)))
}
