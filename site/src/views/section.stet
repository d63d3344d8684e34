// A slice from west to east through the brush, with the survey against the design.
import ../picture/outlines { map_width, middle_of }
import ../rules/grid { cell_at, columns, row_of }
import ../state/painting
import ../state/studio

const drawing_height = 150.0

pub view Section() {
  // One scale serves the whole site, so that it doesn't jump as the brush moves.
  live highest = studio.design.plots.map(plot => max(plot.height, plot.surveyed)).max() else 0
  live top_meters = max(@highest / 100 + 8, 75)
  live row = row_of(painting.cursor)
  live plots = List.filled_by(columns, column => studio.design.plots[cell_at(column, @row)])

  fn y_of(centimeters: Int) -> F64 {
    (drawing_height * (1.0 - F64(centimeters) / F64(@top_meters * 100))).round_to(1)
  }

  fn line(heights: [Int]) -> Text {
    points = List.filled_by(columns, column => "{middle_of(column).x} {y_of(heights[column])}")
    "M0 {y_of(heights[0])}L{points.join("L")}H{map_width}"
  }

  fn under(heights: [Int]) -> Text { "{line(heights)}V{drawing_height}H0z" }

  surveyed = @plots.map(plot => Int(plot.surveyed))
  designed = @plots.map(plot => Int(plot.height))

  <figure class="inset">
    <figcaption>
      "West to east through the brush " <span class="muted">"(survey dashed)"</span>
    </figcaption>
    <svg
      id="section"
      viewBox="0 0 {map_width} {drawing_height}"
      role="img"
      aria-label="Cross-section"
    >
      for meters in 20..@top_meters - 6 by 20 {
        <path class="level" d="M0 {y_of(meters * 100)}H{map_width}"/>
      }
      <clipPath id="under-survey"><path d={under(surveyed)}/></clipPath>
      <path class="cut" d={under(surveyed)}/>
      <path class="fill" d={under(designed)}/>
      <path class="ground" d={under(designed)}/>
      <path class="surveyed" d={line(surveyed)}/>
      <path class="designed" d={line(designed)}/>
      <circle cx={middle_of(painting.cursor).x} cy={y_of(studio.heights[painting.cursor])} r="3.5"/>
      for meters in 20..@top_meters - 6 by 20 {
        <text x="8" y={y_of(meters * 100) - 3.0}>"{meters} m"</text>
      }
    </svg>
  </figure>
}
