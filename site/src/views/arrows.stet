// The hauls, drawn on the map.
import ../picture/outlines { curve_along }
import ../rules/earthworks { units_per_cubic_meter }
import ../rules/grid { Cell }
import ../state/hauling
import ../state/viewing

pub view Arrows() {
  <marker
    id="head"
    viewBox="0 0 4 4"
    refX="2"
    refY="2"
    markerWidth="3.4"
    markerHeight="3.4"
    orient="auto"
  >
    <path d="M0 0L4 2L0 4z"/>
  </marker>
  <g class="hauls" class.faint={viewing.traced is not none}>
    // A movement is drawn along the route that carries the most of it.
    for movement in hauling.movements key movement.name() {
      busiest = movement.hauls.max_by(haul => haul.volume) else continue
      <Arrow route={busiest.route} volume={movement.volume}/>
    }
  </g>
  if viewing.traced is some(movement) {
    <g class="traced">
      for i, haul in movement.hauls key i { <Arrow route={haul.route} volume={haul.volume}/> }
    </g>
  }
}

view Arrow(route: List<Cell>, volume: Int) {
  width = min(0.6 + F64(volume / units_per_cubic_meter).sqrt() / 40.0, 3.5)
  curve = curve_along(route)

  <path class="road" d={curve} stroke-width={width}/>
  <path class="trucks" d={curve} stroke-width={width * 0.7}/>
}
