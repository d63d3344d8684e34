// The site as a solid block, painted from the back to the front.
import browser
import math
import vectors { vec2, vec3 }
import ../picture/camera { Camera }
import ../picture/outlines { cell_under, map_height, map_width, middle_of, tree_on }
import ../picture/relief { Point, Relief }
import ../picture/tints { Color }
import ../rules/design { Cover }
import ../rules/grid { Cell }
import ../state/studio
import ../state/viewing

const soil: Color = vec3(128.0, 100.0, 74.0)
const brick: Color = vec3(186.0, 116.0, 88.0)
const slate: Color = vec3(86.0, 88.0, 100.0)
const building_meters = 7.0

// `detail` is how many facets there are each way in a cell, and how many pixels in a meter.
pub view Model(detail: Int) {
  task repaint {
    restart on viewing.camera, viewing.ground, viewing.model_tints

    await next_draw()
    pen = document.element("canvas#model").get_context("2d") else return
    pen.set_transform(detail, 0, 0, detail, 0, 0)
    pen.clear_rect(0, 0, map_width, map_height)
    painter = Painter {
      pen,
      camera: viewing.camera,
      relief: Relief(viewing.ground, viewing.model_tints, detail),
    }

    painter.surface(studio.design.plots.map(plot => plot.cover))
  }

  <canvas
    id="model"
    width={map_width * detail}
    height={map_height * detail}
    role="img"
    aria-label="Model of the site"
  ></canvas>
}

data Painter { pen: CanvasRenderingContext2D, camera: Camera, relief: Relief }

fn Painter.surface(self, covers: [Cover]) {
  // What stands on a cell is painted once all of that cell's ground has been.
  var facets_done = List.filled(covers.size, 0)
  for y in far_to_near(@relief.down(), @camera.nearer().y) {
    for x in far_to_near(@relief.across(), @camera.nearer().x) {
      if @relief.has_square(x, y) {
        @facet(x, y)
        @sides(x, y)
      }

      cell = cell_under(@relief.point(x, y))
      facets_done[cell] += 1
      if facets_done[cell] < @relief.detail * @relief.detail { continue }
      if covers[cell] == :wood { @tree(cell, @relief.height(x, y)) }
      if covers[cell] == :building { @building(cell, @relief.height(x, y)) }
    }
  }
}

fn far_to_near(count: Int, toward_viewer: F64) -> List<Int> {
  List.filled_by(count, i => if toward_viewer >= 0.0 { i } else { count - 1 - i })
}

fn Painter.corner(self, x: Int, y: Int) -> Point {
  @camera.project(@relief.point(x, y), @relief.height(x, y))
}

fn Painter.facet(self, x: Int, y: Int) {
  (a, b, c, d) = (@corner(x, y), @corner(x + 1, y), @corner(x + 1, y + 1), @corner(x, y + 1))

  // Facets overlap a little, or the sky would show through their seams.
  @polygon([c.mix(a, 1.1), d.mix(b, 1.1), a.mix(c, 1.1), b.mix(d, 1.1)], @relief.color(x, y))
}

// Where a facet is at the edge of the site, the block has a side, which shows if it faces the
// viewer.
fn Painter.sides(self, x: Int, y: Int) {
  (near_x, beyond_x) = if @camera.nearer().x >= 0.0 { (x + 1, x + 1) } else { (x, x - 1) }
  (near_y, beyond_y) = if @camera.nearer().y >= 0.0 { (y + 1, y + 1) } else { (y, y - 1) }
  if not @relief.has_square(beyond_x, y) { @side([(near_x, y), (near_x, y + 1)], soil.scale(0.75)) }
  if not @relief.has_square(x, beyond_y) { @side([(x, near_y), (x + 1, near_y)], soil) }
}

fn Painter.side(self, ends: [(Int, Int)], color: Color) {
  top = ends.map(((x, y)) => @corner(x, y))
  bottom = ends.map(((x, y)) => @camera.project(@relief.point(x, y), 0.0))
  @polygon(widened(top) + widened(bottom).reversed(), color)
}

fn widened(ends: [Point]) -> List<Point> { [ends[1].mix(ends[0], 1.1), ends[0].mix(ends[1], 1.1)] }

fn Painter.tree(self, cell: Cell, ground: F64) {
  tree = tree_on(cell)
  (crown, radius) = (@camera.project(tree.at, ground + 3.5), tree.radius * @camera.zoom)
  @disc(crown, radius, "#35603c")
  @disc(crown - vec2(0.8, 1.0), radius * 0.7, "#5b9056")
}

fn Painter.building(self, cell: Cell, ground: F64) {
  corners = [vec2(-5.2, -5.2), vec2(5.2, -5.2), vec2(5.2, 5.2), vec2(-5.2, 5.2)]
  floor = corners.map(it => @camera.project(middle_of(cell) + it, ground))
  roof = corners.map(it => @camera.project(middle_of(cell) + it, ground + building_meters))
  for i in 0..4 {
    next = (i + 1) % 4
    faces_viewer = floor[next].x < floor[i].x
    if faces_viewer {
      @polygon([floor[i], floor[next], roof[next], roof[i]], brick.scale(1.0 - 0.25 * F64(i % 2)))
    }
  }

  @polygon(roof, slate)
}

fn Painter.polygon(self, corners: [Point], color: Color) {
  @pen.begin_path()
  for corner in corners { @pen.line_to(corner.x, corner.y) }
  @pen.fill_style = "rgb({color.x.round()},{color.y.round()},{color.z.round()})"
  @pen.fill()
}

fn Painter.disc(self, at: Point, radius: F64, color: Str) {
  @pen.begin_path()
  @pen.arc(at.x, at.y, radius, 0, math.tau)
  @pen.fill_style = color
  @pen.fill()
}
