// Contour lines, by marching squares.
import ./relief { Point, Relief }

pub const interval_meters = 2

pub data Segment { from: Point, to: Point, meters: Int }

pub fn contours(relief: Relief) -> List<Segment> {
  var segments = List<Segment>()
  for y in 0..relief.down() - 1 {
    for x in 0..relief.across() - 1 {
      if relief.has_square(x, y) { add_square(relief, x, y, edit segments) }
    }
  }

  segments
}

// Adds the pieces of contour in the square whose north-west corner is this sample.
fn add_square(relief: Relief, x: Int, y: Int, edit segments: List<Segment>) {
  (a, b) = (relief.height(x, y), relief.height(x + 1, y))
  (c, d) = (relief.height(x, y + 1), relief.height(x + 1, y + 1))
  for step in steps_below(min(min(a, b), min(c, d)))..steps_below(max(max(a, b), max(c, d))) {
    meters = (step + 1) * interval_meters
    ends = crossings(relief, x, y, F64(meters))
    for i in 1..ends.size by 2 {
      segments.push(Segment { from: ends[i - 1], to: ends[i], meters })
    }
  }
}

fn steps_below(height: F64) -> Int {
  (height / F64(interval_meters)).floor().to_int() else panic("a height is finite")
}

// Where the square's sides pass through this level, in order round it.
fn crossings(relief: Relief, x: Int, y: Int, level: F64) -> List<Point> {
  corners = [(x, y), (x + 1, y), (x + 1, y + 1), (x, y + 1)]
  var found = List<Point>()
  for i, (from_x, from_y) in corners {
    (to_x, to_y) = corners[(i + 1) % 4]
    (from, to) = (relief.height(from_x, from_y), relief.height(to_x, to_y))
    if (from < level) == (to < level) { continue }
    found.push(
      relief.point(from_x, from_y).mix(relief.point(to_x, to_y), (level - from) / (to - from))
    )
  }

  found
}
