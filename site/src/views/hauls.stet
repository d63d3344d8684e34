// The schedule of hauls, and of the earth that no haul accounts for.
import browser
import fields
import icons { Icon }
import extra/data_table
import ../rules/listing { as_csv, lines_of }
import ../rules/plan { Plan }
import ../rules/schedule { mean_meters }
import ../state/hauling
import ../state/studio
import ../state/viewing
import ./figures { cubic_meters }
import ./help { Brief }

// A line of the listing, with the fields that the table sorts by.
data Row { name: Text, volume: Int, distance: Int? }
pub Row is fields.Fields

const columns = [
  data_table.column("name", "Squares", width: 124),
  data_table.column("volume", "Volume", width: 96),
  data_table.column("distance", "Distance", width: 92),
]

// The table is taken down while there's no plan, so the order that was chosen is kept out here.
var query = data_table.Query {}

pub view Hauls() {
  <section id="hauls">
    <header>
      <h2>"Hauls"</h2>
      <button class="ghost small" disabled={hauling.current is none} on.click={download()}>
        <Icon name={icons.download}/>"Download CSV"
      </button>
    </header>
    if hauling.current is some(plan) {
      <Schedule plan={plan}/>
    } else if hauling.has_failed {
      <p role="alert">"The hauls couldn't be worked out. Reload the page to try again."</p>
    } else {
      <p class="muted">"Matching cuts to fills…"</p>
    }
  </section>
}

view Schedule(plan: Plan) {
  live rows =
    lines_of(plan).map(it => Row { name: it.name(), volume: it.volume, distance: it.distance })
  live table = data_table.table(
    @rows,
    row => row.name,
    columns,
    @query,
    is_paged: false,
    on.query: @query = value,
  )

  if @rows.is_empty() {
    <p class="muted">"There's nothing to haul yet. Here is the job."</p>
    <Brief/>
    return
  }

  <p id="summary">
    if plan.hauls.is_empty() {
      "No cut can reach a fill yet."
    } else {
      <strong>{cubic_meters(plan.placed())}</strong>
      " is hauled "
      <strong>"{mean_meters(plan.hauls)} m"</strong>
      " on average."
    }
  </p>
  <data_table.Table table={@table} label="Hauls" cards={false} class="schedule">
    view cell(row, field) {
      match field {
        "name" => <Name row={row}/>
        "volume" => "{cubic_meters(row.volume)}"
        else => if row.distance is some(meters) { "{meters} m" }
      }
    }
  </data_table.Table>
}

view Name(row: Row) {
  if row.distance is none {
    <em>{row.name}</em>
  } else {
    <button
      class="link row-link"
      aria-pressed={viewing.traced?.name() == row.name}
      on.click={viewing.toggle_trace(row.name)}
    >
      {row.name}
    </button>
  }
}

fn download() {
  plan = hauling.current else return
  Files.download(File([as_csv(plan)], "{studio.site.file_name()}-hauls.csv"))
}
