// How the site is being looked at. None of this changes the design.
import ../picture/camera { Camera }
import ../picture/outlines { cell_under }
import ../picture/relief { Point, heights_at }
import ../picture/tints
import ../rules/grid { Cell }
import ../rules/schedule { Movement }
import ./hauling
import ./studio

pub table Layer | label: Str {
  landform      | "Landform"
  earthworks    | "Cut, fill and hauls"
  model         | "3D model"
}

pub var layer = Layer.landform
var traced_name: Text? = none
pub var degrees = 24

// How far the model is from the survey to the design.
pub var percent_done = 100

// It's fitted to the survey and not the design, so that it holds still during a stroke.
pub live camera = match studio.site {
  :made_up(_) => Camera(@degrees)
  :own(_, survey) => Camera(@degrees).fitted_to(heights_at(survey.surveyed(), 0.0))
}

pub live ground = heights_at(studio.design, F64(@percent_done) / 100.0)
pub live model_tints = tints.model(studio.design, studio.steep, F64(@percent_done) / 100.0)
pub live traced: Movement? = hauling.movements.first_where(it => @traced_name == it.name())

pub fn show(layer: Layer) {
  studio.end_stroke()
  @layer = layer
  set_percent_done(100)
}

// Picks a movement out on the map, or puts it back if it's already picked out.
pub fn toggle_trace(name: Str) {
  @traced_name = if @traced_name == name and @layer == :earthworks { none } else { name }
  show(:earthworks)
}

// A change to the ground is always seen in full.
task show_each_change {
  restart on studio.heights

  @traced_name = none
  set_percent_done(100)
}

// The cell that's drawn at this point of the board.
pub fn cell_seen_at(point: Point) -> Cell? {
  if @layer == :model { @camera.pick(point, @ground) } else { cell_under(point) }
}

pub fn turn_to(degrees: Int) { @degrees = degrees }

pub fn set_percent_done(percent: Int) {
  play.stop()
  @percent_done = percent
}

pub action play() {
  restart if running

  @percent_done = 0
  await sleep(400ms)
  start = await Window.next_frame()
  while @percent_done < 100 {
    now = await Window.next_frame()
    @percent_done = ((now - start) / 30.0).to_int_clamped(0, 100)
  }
}
