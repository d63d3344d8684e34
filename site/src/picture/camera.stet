// A view of the site from above and to one side, on a picture that's the size of the map.
import vectors { vec2 }
import ../rules/design { max_height }
import ../rules/grid { Cell }
import ./outlines { cell_under, is_on_map, map_height, map_width, middle_of }
import ./relief { Point }

const middle: Point = vec2(F64(map_width), F64(map_height)).scale(0.5)
const picture_middle: Point = middle + vec2(0.0, 18.0)

// How long a meter looks going into the picture, and going up, beside one that goes across it.
// Heights are exaggerated, as on most relief models.
const foreshortening = 0.56
const lift = 1.45

// Room for the half of a cell that's beyond its middle.
const margin = 4.0

// `across` is the direction on the ground that runs from left to right in the picture.
pub type Camera { across: Point, pub readonly zoom: F64 }

// At 0 degrees, the camera looks north.
pub fn Camera.new(degrees: Int) -> Camera {
  angle = F64(degrees).to_radians()
  across = vec2(angle.cos(), -angle.sin())
  half_width = across.x.abs() * middle.x + across.y.abs() * middle.y
  Camera { across, zoom: min(0.98 * middle.x / half_width, 0.85) }
}

// Draws back if this ground would go off the top of the picture, as a real hillside's may.
pub fn Camera.fitted_to(self, heights: [F64?]) -> Camera {
  var reach = picture_middle.y
  for cell, height in heights {
    reach =
      max(reach, picture_middle.y - @project(middle_of(cell), height else continue).y + margin)
  }

  Camera { ..self, zoom: @zoom * (picture_middle.y / reach) }
}

// The direction on the ground that comes toward the viewer.
pub fn Camera.nearer(self) -> Point { vec2(-@across.y, @across.x) }

pub fn Camera.project(self, at: Point, height: F64) -> Point {
  offset = at - middle
  picture_middle
    + vec2(offset.dot(@across), offset.dot(@nearer()) * foreshortening - height * lift).scale(@zoom)
}

// Follows the line of sight down from the sky until it meets the ground, if it ever does.
pub fn Camera.pick(self, seen: Point, heights: [F64?]) -> Cell? {
  offset = (seen - picture_middle).scale(1.0 / @zoom)
  for decimeters in reverse 0..=max_height / 10 {
    height = F64(decimeters) / 10.0
    at = middle
      + @across.scale(offset.x)
      + @nearer().scale((offset.y + height * lift) / foreshortening)
    if is_on_map(at) and heights[cell_under(at)] is some(ground) and ground >= height {
      return cell_under(at)
    }
  }

  none
}
