// The schedule of hauls, and of the earth that no haul accounts for.
import browser
import fields
import icons { Icon }
import extra/data_table
import ../rules/plan { Plan }
import ../rules/schedule { as_csv, by_square, mean_meters }
import ../state/hauling
import ../state/studio
import ../state/viewing
import ./figures { cubic_meters }
import ./help { Brief }

// A surplus or a shortage has no distance.
data Line { name: Text, volume: Int, distance: Int? = none }
pub Line is fields.Fields

const columns = [
  data_table.column("name", "Squares", width: 124),
  data_table.column("volume", "Volume", width: 96),
  data_table.column("distance", "Distance", width: 92),
]

pub view Hauls() {
  <section id="hauls">
    <header>
      <h2>"Hauls"</h2>
      <button class="ghost small" disabled={hauling.current is none} on.click={download()}>
        <Icon name={icons.download}/>"Download CSV"
      </button>
    </header>
    if hauling.current is some(plan) {
      <Schedule plan={plan}/>
    } else if hauling.has_failed {
      <p role="alert">"The hauls couldn't be worked out. Reload the page to try again."</p>
    } else {
      <p class="muted">"Matching cuts to fills…"</p>
    }
  </section>
}

view Schedule(plan: Plan) {
  live lines = lines_of(plan)
  live table = data_table.table(@lines, line => line.name, columns, is_paged: false)

  if @lines.is_empty() {
    <p class="muted">"There's nothing to haul yet. Here is the job."</p>
    <Brief/>
    return
  }

  <p id="summary">
    if plan.hauls.is_empty() {
      "No cut can reach a fill yet."
    } else {
      <strong>{cubic_meters(plan.placed())}</strong>
      " is hauled "
      <strong>"{mean_meters(plan.hauls)} m"</strong>
      " on average."
    }
  </p>
  <data_table.Table table={@table} label="Hauls" cards={false} class="schedule">
    view cell(line, field) {
      match field {
        "name" => <Name line={line}/>
        "volume" => "{cubic_meters(line.volume)}"
        else => if line.distance is some(meters) { "{meters} m" }
      }
    }
  </data_table.Table>
}

view Name(line: Line) {
  if line.distance is none {
    <em>{line.name}</em>
  } else {
    <button
      class="link row-link"
      aria-pressed={viewing.traced?.name() == line.name}
      on.click={viewing.toggle_trace(line.name)}
    >
      {line.name}
    </button>
  }
}

fn lines_of(plan: Plan) -> List<Line> {
  hauling.movements.map(it => Line {
    name: it.name(),
    volume: it.volume,
    distance: mean_meters(it.hauls),
  })
    + by_square(plan.surplus)
      .map((square, volume) => Line { name: "Surplus at {square.name()}", volume })
    + by_square(plan.shortage)
      .map((square, volume) => Line { name: "Shortage at {square.name()}", volume })
}

fn download() {
  plan = hauling.current else return
  Files.download(File([as_csv(plan)], "{studio.site.name}-hauls.csv"))
}
