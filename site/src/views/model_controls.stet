import icons { Icon }
import vectors { vec2 }
import ../picture/outlines { cell_under, map_height, map_width, middle_of }
import ../rules/grid { cell_meters }
import ../state/painting
import ../state/studio
import ../state/viewing
import ./slider { Slider }

pub view ModelControls() {
  live is_untouched = studio.design.plots.all(plot => plot.rise() == 0)

  <div class="inset model-controls">
    <Slider
      label="Turn"
      reading="{viewing.degrees}°"
      min="-180"
      max="180"
      step="2"
      value={viewing.degrees}
      on.input={viewing.turn_to(value)}
    />
    <Slider
      label="Survey to design"
      reading="{viewing.percent_done}%"
      is_quiet={true}
      min="0"
      max="100"
      disabled={@is_untouched}
      value={viewing.percent_done}
      on.input={viewing.set_percent_done(value)}
    />
    <button class="small" disabled={@is_untouched} on.click={viewing.play()}>
      <Icon name={icons.play}/>"Play the change"
    </button>
  </div>
}

// The rim of the brush, draped over the model. Off site, it's level with the brush's middle.
pub view BrushRing() {
  middle = viewing.ground[painting.cursor] else return
  reach = (F64(painting.brush.radius) + 0.5) * F64(cell_meters)
  points = List.filled_by(36, i => {
    angle = F64(i * 10).to_radians()
    at = middle_of(painting.cursor) + vec2(angle.cos(), angle.sin()).scale(reach)
    seen = viewing.camera.project(at, viewing.ground[cell_under(at)] else middle)
    "{seen.x},{seen.y}"
  })

  <svg viewBox="0 0 {map_width} {map_height}" aria-hidden="true">
    <polygon class="brush" points={points.join(" ")}/>
  </svg>
}
