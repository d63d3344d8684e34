// How the site is being looked at. None of this changes the design.
import ../rules/schedule { Movement }
import ./hauling
import ./studio

pub table Layer | label: Str {
  landform      | "Landform"
  earthworks    | "Cut, fill and hauls"
}

pub var layer = Layer.landform
var traced_name: Text? = none

pub live traced: Movement? = hauling.movements.first_where(it => @traced_name == it.name())

pub fn show(layer: Layer) {
  studio.end_stroke()
  @layer = layer
}

// Picks a movement out on the map, or puts it back if it's already picked out.
pub fn toggle_trace(name: Str) {
  @traced_name = if @traced_name == name and @layer == :earthworks { none } else { name }
  show(:earthworks)
}

task forget_trace {
  restart on studio.site, studio.heights

  @traced_name = none
}
