// A slice from west to east through the brush, with the survey against the design.
import ../picture/outlines { map_width, middle_of }
import ../rules/design { Plot }
import ../rules/grid { cell_at, cell_meters, columns, row_of }
import ../state/painting
import ../state/studio

const drawing_height = 150.0

pub view Section() {
  // One scale serves the whole site, so that it doesn't jump as the brush moves.
  live highest = studio.design.plots
      .filter(plot => plot.is_on_site())
      .map(plot => max(plot.height, plot.surveyed))
      .max()
    else 0
  live top_meters = max(@highest / 100 + 8, 75)
  live row = row_of(painting.cursor)
  live plots = List.filled_by(columns, column => studio.design.plots[cell_at(column, @row)])

  live runs = runs_on_site(@plots)
  live datum = studio.site.datum()
  live levels = levels_between(@datum + 6_00, @datum + (@top_meters - 6) * 100)

  fn y_of(centimeters: Int) -> F64 {
    (drawing_height * (1.0 - F64(centimeters) / F64(@top_meters * 100))).round_to(1)
  }

  fn line_along(run: Run, heights: [Int]) -> Text {
    points = List.filled_by(
      run.to - run.from,
      i => "{middle_of(run.from + i).x} {y_of(heights[run.from + i])}",
    )
    "M{run.from * cell_meters} {y_of(heights[run.from])}L{points.join("L")}H{run.to * cell_meters}"
  }

  fn line(heights: [Int]) -> Text { @runs.map(run => line_along(run, heights)).join("") }

  fn under(heights: [Int]) -> Text {
    @runs
      .map(run => "{line_along(run, heights)}V{drawing_height}H{run.from * cell_meters}z")
      .join("")
  }

  surveyed = @plots.map(plot => Int(plot.surveyed))
  designed = @plots.map(plot => Int(plot.height))

  <figure class="inset">
    <figcaption>
      "West to east through the brush " <span class="muted">"(survey dashed)"</span>
    </figcaption>
    <svg
      id="section"
      viewBox="0 0 {map_width} {drawing_height}"
      role="img"
      aria-label="Cross-section"
    >
      for meters in @levels {
        <path class="level" d="M0 {y_of(meters * 100 - @datum)}H{map_width}"/>
      }
      <clipPath id="under-survey"><path d={under(surveyed)}/></clipPath>
      <path class="cut" d={under(surveyed)}/>
      <path class="fill" d={under(designed)}/>
      <path class="ground" d={under(designed)}/>
      <path class="surveyed" d={line(surveyed)}/>
      <path class="designed" d={line(designed)}/>
      if studio.design.plots[painting.cursor].is_on_site() {
        <circle
          cx={middle_of(painting.cursor).x}
          cy={y_of(studio.heights[painting.cursor])}
          r="3.5"
        />
      }
      for meters in @levels {
        <text x="8" y={y_of(meters * 100 - @datum) - 3.0}>"{meters} m"</text>
      }
    </svg>
  </figure>
}

// The multiples of 20 m from one true height up to another.
fn levels_between(low: Int, high: Int) -> List<Int> {
  first = low.ceil_div(20_00)
  List.filled_by(high.ceil_div(20_00) - first, i => (first + i) * 20)
}

// Columns that are all on site, up to but not including `to`.
data Run { from: Int, to: Int }

fn runs_on_site(plots: [Plot]) -> List<Run> {
  var runs = List<Run>()
  for column, plot in plots {
    if not plot.is_on_site() { continue }
    if runs.last()?.to == column {
      runs[runs.size - 1].to += 1
    } else {
      runs.push(Run { from: column, to: column + 1 })
    }
  }

  runs
}
