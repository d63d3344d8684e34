// The site from above: shaded relief on a canvas, with its markings over it in SVG.
import browser
import ../picture/contours { Segment, contours }
import ../picture/outlines { border, map_height, map_width, squares, tree_on, web }
import ../picture/relief { Relief, heights_at }
import ../picture/tints { Color }
import ../rules/grid { cell_meters }
import ../rules/schedule { letter, square_cells }
import ../state/studio

const pixels_per_meter = 3
const samples_per_cell = 4

pub view SiteMap(tints: List<Color>, children: view()) {
  live ground = heights_at(studio.design, 1.0, datum: studio.site.datum())

  task repaint {
    restart on tints, @ground

    await next_draw()
    canvas = document.element("canvas#relief")
    paint(canvas, Relief(@ground, tints, samples_per_cell))
  }

  <canvas
    id="relief"
    width={map_width * pixels_per_meter}
    height={map_height * pixels_per_meter}
  ></canvas>
  <svg id="map" viewBox="0 0 {map_width} {map_height}" role="img" aria-label="Map of the site">
    <Hatching/>
    <Region name="off-site" cells={studio.design.plots.map(plot => not plot.is_on_site())}/>
    <Region
      name="locked"
      cells={studio.design.plots.map(plot => plot.is_locked and not plot.cover.is_preserved)}
    />
    <Landmarks/>
    <Region
      name="closed"
      cells={studio.design.plots.map(plot => plot.is_closed and not plot.cover.is_barrier)}
    />
    <Squares/>
    children()
  </svg>
}

pub view Region(name: Literal, cells: List<Bool>) {
  <g class={name}>
    <path class="area" d={squares(cells)}/>
    <path class="edge" d={border(cells)}/>
  </g>
}

view Hatching() {
  <defs>
    <pattern
      id="steep"
      width="3.5"
      height="3.5"
      patternUnits="userSpaceOnUse"
      patternTransform="rotate(45)"
    >
      <rect width="0.9" height="3.5"/>
    </pattern>
    <pattern id="locked" width="5" height="5" patternUnits="userSpaceOnUse">
      <circle cx="2.5" cy="2.5" r="0.7"/>
    </pattern>
    <pattern id="closed" width="5" height="5" patternUnits="userSpaceOnUse">
      <path d="M0 0L5 5M5 0L0 5"/>
    </pattern>
  </defs>
}

// The lettered and numbered grid that the schedule refers to.
view Squares() {
  side = square_cells * cell_meters

  <g class="squares">
    for east in 0..map_width / side {
      <path d="M{east * side} 0v{map_height}"/>
      <text x={east * side + side / 2} y="7.6">"{letter(east)}"</text>
    }
    for south in 0..map_height / side {
      <path d="M0 {south * side}h{map_width}"/>
      <text x="5" y={south * side + side / 2 + 3}>"{south + 1}"</text>
    }
  </g>
}

view Landmarks() {
  live covers = studio.design.plots.map(plot => plot.cover)
  live water = web(@covers.map(cover => cover == :water))
  live track = web(@covers.map(cover => cover == :track))

  <g class="landmarks">
    <path class="shore" d={@water}/>
    <path class="water" d={@water}/>
    <path class="verge" d={@track}/>
    <path class="track" d={@track}/>
    <Region name="building" cells={@covers.map(cover => cover == :building)}/>
    for cell, cover in @covers key cell {
      if cover != :wood { continue }
      tree = tree_on(cell)
      <circle class="tree" cx={tree.at.x} cy={tree.at.y} r={tree.radius + 0.8}/>
      <circle class="crown" cx={tree.at.x - 0.9} cy={tree.at.y - 0.9} r={tree.radius - 0.8}/>
    }
  </g>
}

fn paint(canvas: HTMLCanvasElement, relief: Relief) {
  pen = canvas.get_context("2d") else return
  shading = OffscreenCanvas(relief.across(), relief.down())
  shading_pen = shading.get_context("2d") else return
  pixels = relief.pixels()
  image = shading_pen.create_image_data(relief.across(), relief.down())
  image.data.update(bytes => bytes.copy_from(pixels))
  shading_pen.put_image_data(image, 0, 0)

  pen.set_transform(pixels_per_meter, 0, 0, pixels_per_meter, 0, 0)
  pen.clear_rect(0, 0, map_width, map_height)
  pen.draw_image(shading, 0, 0, map_width, map_height)
  segments = contours(relief)
  trace_contours(pen, segments, 0.33)
  trace_contours(pen, segments.filter(segment => segment.meters % 10 == 0), 0.7)
}

fn trace_contours(pen: CanvasRenderingContext2D, segments: [Segment], width: F64) {
  pen.begin_path()
  for segment in segments {
    pen.move_to(segment.from.x, segment.from.y)
    pen.line_to(segment.to.x, segment.to.y)
  }

  pen.stroke_style = "rgb(52 40 24 / 0.36)"
  pen.line_width = width
  pen.stroke()
}
