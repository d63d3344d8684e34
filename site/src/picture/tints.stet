// The color of each cell, before it's lit.
import vectors { Vec3, vec3 }
import ../rules/design { Cover, Design, Plot }

// Red, green and blue, each from 0 to 255.
pub type Color = Vec3<F64>

const new_grass: Color = vec3(139.0, 186.0, 96.0)
const bare_earth: Color = vec3(158.0, 130.0, 100.0)
const open_water: Color = vec3(112.0, 172.0, 204.0)
const gravel: Color = vec3(226.0, 214.0, 186.0)
const steep_red: Color = vec3(240.0, 57.0, 43.0)
const closed_purple: Color = vec3(138.0, 76.0, 194.0)
const paper: Color = vec3(238.0, 235.0, 224.0)
const deep_cut: Color = vec3(205.0, 104.0, 24.0)
const deep_fill: Color = vec3(38.0, 112.0, 178.0)

// The change in centimeters at which cut and fill reach their deepest colors.
const deepest = 1000.0

table ground_color(cover: Cover) -> Color {
  :pasture or :track or :building => vec3(186.0, 198.0, 142.0)
  :ground or :off_site            => vec3(190.0, 184.0, 152.0)
  :spoil                          => vec3(134.0, 128.0, 128.0)
  :wood                           => vec3(118.0, 152.0, 102.0)
  :water                          => vec3(140.0, 180.0, 176.0)
}

// Ground that's been reshaped grasses over, unless it's too steep to hold soil.
fn surface_color(plot: Plot, is_steep: Bool) -> Color {
  disturbance = min(F64(plot.rise().abs()) / 10.0, 1.0)
  ground_color(plot.cover).mix(if is_steep { bare_earth } else { new_grass }, disturbance)
}

pub fn landform(design: Design, steep: [Bool]) -> List<Color> {
  List.filled_by(design.plots.size, cell => surface_color(design.plots[cell], steep[cell]))
}

// The model has no markings drawn over it, so they're all in its colors. Steep ground is only
// marked on the finished design.
pub fn model(design: Design, steep: [Bool], progress: F64) -> List<Color> {
  List.filled_by(design.plots.size, cell => {
    plot = design.plots[cell]
    var color = match plot.cover {
      :water => open_water
      :track => gravel
      else => ground_color(plot.cover).mix(surface_color(plot, steep[cell]), progress * progress)
    }

    if plot.is_closed and not plot.cover.is_barrier { color = color.mix(closed_purple, 0.6) }
    if steep[cell] and progress == 1.0 { color = color.mix(steep_red, 0.35) }
    if plot.is_locked and plot.cover is not :water | :track { color.scale(0.82) } else { color }
  })
}

pub fn cut_and_fill(design: Design) -> List<Color> {
  design.plots.map(plot => {
    depth = min(F64(plot.rise().abs()) / deepest, 1.0).sqrt()
    paper.mix(if plot.rise() < 0 { deep_cut } else { deep_fill }, depth)
  })
}
