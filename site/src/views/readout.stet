// The figures for the cell under the brush.
import ../rules/design { Plot }
import ../rules/exact
import ../rules/schedule { square_of }
import ../rules/slopes { gradient }
import ../state/painting
import ../state/studio

pub view Readout() {
  plot = studio.design.plots[painting.cursor]

  <p class="readout">
    <strong>"{square_of(painting.cursor).name()} · {plot.cover.label}"</strong>
    if plot.is_on_site() { <Figures plot={plot}/> }
  </p>
}

view Figures(plot: Plot) {
  slope = gradient(studio.design.plots, painting.cursor)

  <span id="height">"Height {meters(studio.site.datum() + plot.height)}"</span>
  <span id="change">
    if plot.rise() == 0 {
      "Unchanged"
    } else if plot.rise() < 0 {
      "Cut {meters(-plot.rise())}"
    } else {
      "Fill {meters(plot.rise())}"
    }
  </span>
  <span id="slope">{slope_text(slope)}</span>
  if studio.steep[painting.cursor] { <span class="badge danger">"Too steep"</span> }
  if plot.is_locked { <span class="badge">"Locked"</span> }
  if plot.is_closed { <span class="badge">"Closed"</span> }
}

// Rounds toward steeper, so that a slope that's just over the limit never reads as within it.
fn slope_text(slope: F64) -> Text {
  if slope < 0.01 { "Flat" } else { "Slope 1 in {((10.0 / slope).floor() / 10.0).to_fixed(1)}" }
}

fn meters(centimeters: Int) -> Text { "{exact.hundredths_text(centimeters)} m" }
