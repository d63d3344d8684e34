// The mine sites, which are made up. Positions here are in cells, and heights are in meters.
import json { Json }
import vectors { Vec2, vec2 }
import extra/perlin
import ./design { Cover, Design, Sample, is_protected, max_height }
import ./grid { cell_count, column_of, row_of }

pub table Site | title: Str       | story: Str {
  blackrigg    | "Blackrigg Bing" | "Two shale tips tower over a winding house and a settling pond."
  prosper      | "Wheal Prosper"  | "The dumps could fill the open pit, but an old oak wood lies between."
  cwm_du       | "Cwm Du"         | "The tips are across the river from the quarry, and there's one bridge."
}

pub Site is Json

type Point = Vec2<F64>

pub fn Site.surveyed(self) -> Design {
  claim every cell, plot in result.plots { plot.is_locked == is_protected(cell, plot) }

  Design(List.filled_by(cell_count, cell => {
    at = vec2(F64(column_of(cell)), F64(row_of(cell)))
    match self {
      :blackrigg => blackrigg(at)
      :prosper => prosper(at)
      :cwm_du => cwm_du(at)
    }
  }))
}

fn blackrigg(at: Point) -> Sample {
  from_pond = distance(at, vec2(37.0, 23.5), vec2(41.0, 22.0)) + noise(at, 5.0) * 0.6 - 2.8
  land = 8.0 + (from_pond / 14.0).clamp(0.0, 1.0) * (6.0 - at.y * 0.1 + noise(at, 26.0) * 1.5)
  from_wood = distance(at, vec2(40.0, 2.0), vec2(45.0, 8.0)) + noise(at, 4.0) - 3.4
  from_copse = distance(at, vec2(2.0, 3.0), vec2(4.0, 2.0)) - 2.2

  if from_pond < 0.0 { return sample(:water, land) }
  if min(from_wood, from_copse) < 0.0 { return sample(:wood, land) }
  if 26.0 <= at.x <= 28.0 and 25.0 <= at.y <= 26.0 { return sample(:building, land) }
  if at.y == 29.0 or (at.x == 27.0 and 26.0 < at.y < 29.0) { return sample(:track, land) }

  great_tip =
    max(cone(at, vec2(15.0, 13.0), 48.0), heap(at, vec2(15.0, 14.0), vec2(11.0, 20.0), 22.0))
  worked(at, land, max(great_tip, cone(at, vec2(28.0, 12.0), 36.0)))
}

fn prosper(at: Point) -> Sample {
  land = 34.0 + at.x * 0.08 + noise(at, 30.0) * 2.0
  from_wood = distance(at, vec2(25.0, 10.0), vec2(23.0, 21.0)) + noise(at, 4.0) * 0.8 - 2.2

  if from_wood < 0.0 { return sample(:wood, land) }
  if 21.0 <= at.x <= 22.0 and 2.0 <= at.y <= 3.0 { return sample(:building, land) }
  if at.y == 1.0 and at.x <= 22.0 { return sample(:track, land) }

  pit = min(heap(at, vec2(36.0, 13.0), vec2(35.0, 19.0), 42.0), 26.0)
  north_dump = min(heap(at, vec2(9.0, 10.0), vec2(14.0, 9.0), 34.0), 20.0)
  south_dump = min(heap(at, vec2(9.0, 21.0), vec2(12.0, 23.0), 36.0), 24.0)
  worked(at, land, max(north_dump, south_dump) - pit)
}

fn cwm_du(at: Point) -> Sample {
  from_river = max((at.x - 25.0 - (at.y / 5.0).sin() * 2.5).abs() - 1.2, 0.0)
  land = 20.0 - at.y * 0.06 + from_river * (0.5 + noise(at, 30.0) * 0.1)

  if at.y == 26.0 { return sample(:track, land) }
  if from_river == 0.0 { return sample(:water, land) }
  if from_river < 2.0 and noise(at, 7.0) > 0.1 { return sample(:wood, land) }
  if 31.0 <= at.x <= 34.0 and 27.0 <= at.y <= 28.0 { return sample(:building, land) }

  north_tip = heap(at, vec2(8.0, 7.0), vec2(16.0, 9.0), 26.0)
  south_tip = heap(at, vec2(8.0, 16.0), vec2(13.0, 18.0), 31.0)
  quarry = min(heap(at, vec2(39.0, 10.0), vec2(37.0, 17.0), 32.0), 20.0)
  worked(at, land, max(north_tip, south_tip) - quarry)
}

// Land that the mine raised or lowered by `change`, and left rough.
fn worked(at: Point, land: F64, change: F64) -> Sample {
  if change == 0.0 { return sample(:pasture, land) }
  sample(:spoil, land + change + noise(at, 3.5) * min(change.abs() * 0.3, 1.8))
}

// Tipped spoil falls about six meters in each cell, from a crest that runs from `a` to `b`.
fn heap(at: Point, a: Point, b: Point, height: F64) -> F64 {
  max(height - 6.0 * distance(at, a, b), 0.0)
}

fn cone(at: Point, peak: Point, height: F64) -> F64 { heap(at, peak, peak, height) }

// How far a point is from the line between `a` and `b`.
fn distance(at: Point, a: Point, b: Point) -> F64 {
  if a == b { return (at - a).length() }
  along = ((at - a).dot(b - a) / (b - a).length_squared()).clamp(0.0, 1.0)
  (at - a.mix(b, along)).length()
}

fn noise(at: Point, grid_spacing: F64) -> F64 {
  perlin.Noise { grid_spacing, seed: 3 }.sample(at.x, at.y)
}

fn sample(cover: Cover, meters: F64) -> Sample {
  Sample { cover, height: (meters * 100.0).round().to_int_clamped(0, max_height) }
}
