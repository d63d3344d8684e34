// A smooth, sunlit surface through the middles of the cells.
import vectors { Vec2, vec2, vec3 }
import ../rules/design { Design }
import ../rules/grid { cell_meters, columns, rows }
import ./tints { Color }

// Meters east and south of the site's north-west corner.
pub type Point = Vec2<F64>

// The sun is in the north-west, as it is on most maps.
const sun = vec3(-0.5, -0.5, 0.7).normalize_or_zero()

// There are `detail` samples each way in a cell, and their heights are in meters.
pub type Relief {
  pub readonly detail: Int,
  pub readonly heights: List<F64>,
  reds: List<F64>,
  greens: List<F64>,
  blues: List<F64>,
}

pub fn Relief.new(heights: [F64], tints: [Color], detail: Int) -> Relief {
  Relief {
    detail,
    heights: enlarged(heights, detail),
    reds: enlarged(tints.map(tint => tint.x), detail),
    greens: enlarged(tints.map(tint => tint.y), detail),
    blues: enlarged(tints.map(tint => tint.z), detail),
  }
}

// The ground in meters, when this share of the work has been done.
pub fn heights_at(design: Design, progress: F64) -> List<F64> {
  design.plots.map(plot => (F64(plot.surveyed) + F64(plot.rise()) * progress) / 100.0)
}

pub fn Relief.across(self) -> Int { columns * @detail }
pub fn Relief.down(self) -> Int { rows * @detail }
pub fn Relief.height(self, x: Int, y: Int) -> F64 { @heights[y * @across() + x] }

fn Relief.spacing(self) -> F64 { F64(cell_meters) / F64(@detail) }

pub fn Relief.point(self, x: Int, y: Int) -> Point {
  vec2((F64(x) + 0.5) * @spacing(), (F64(y) + 0.5) * @spacing())
}

// Level ground has just its tint, and a slope is lighter or darker as it faces the sun or not.
pub fn Relief.color(self, x: Int, y: Int) -> Color {
  fall_east = @height(max(x - 1, 0), y) - @height(min(x + 1, @across() - 1), y)
  fall_south = @height(x, max(y - 1, 0)) - @height(x, min(y + 1, @down() - 1))
  normal = vec3(fall_east, fall_south, 1.4 * @spacing())
  light = 0.5 + 0.5 * max(normal.dot(sun) / normal.length(), 0.0) / sun.z
  at = y * @across() + x
  vec3(@reds[at] * light, @greens[at] * light, @blues[at] * light)
}

// Four bytes for each sample, as a canvas takes them.
pub fn Relief.pixels(self) -> List<u8> {
  var bytes = List.filled(@heights.size * 4, u8(255))
  for y in 0..@down() {
    for x in 0..@across() {
      color = @color(x, y)
      at = (y * @across() + x) * 4
      bytes[at] = u8(color.x.round().to_int_clamped(0, 255))
      bytes[at + 1] = u8(color.y.round().to_int_clamped(0, 255))
      bytes[at + 2] = u8(color.z.round().to_int_clamped(0, 255))
    }
  }

  bytes
}

fn enlarged(values: [F64], detail: Int) -> List<F64> {
  stretch_and_turn(stretch_and_turn(values, columns, detail), rows, detail)
}

// Stretches each row, and writes it out as a column. Doing that twice enlarges a grid both ways.
fn stretch_and_turn(values: [F64], width: Int, detail: Int) -> List<F64> {
  height = values.size / width
  var turned = List.filled(values.size * detail, 0.0)
  for x in 0..width * detail {
    position = (F64(x) + 0.5) / F64(detail) - 0.5
    left = position.floor().to_int_clamped(-1, width)
    (a, b, c, d) =
      (max(left - 1, 0), max(left, 0), min(left + 1, width - 1), min(left + 2, width - 1))
    for y in 0..height {
      row = y * width
      turned[x * height + y] = spline(
        values[row + a],
        values[row + b],
        values[row + c],
        values[row + d],
        position - F64(left),
      )
    }
  }

  turned
}

// A Catmull-Rom curve, which passes through `b` when t is 0 and `c` when it's 1.
fn spline(a: F64, b: F64, c: F64, d: F64, t: F64) -> F64 {
  b + 0.5 * t * (c - a + t * (2.0 * a - 5.0 * b + 4.0 * c - d + t * (3.0 * (b - c) + d - a)))
}
