import ./earthworks { Earthworks }
import ./designs { best_plan, eased_and_fenced }
import ./routes { meters_along }
import ./sites { Site }

fn square_name(cell: Int) -> Text { "{Char("ABCDEFGHIJKL"[cell % 48 / 4])}{cell / 192 + 1}" }

// The CSV's rows, worked out from the plan without the schedule or the listing.
fn plain_rows(plan: Plan) -> List<Text> {
  var volumes = Map<Text, Int>(), haulages = Map<Text, Int>()
  for haul in plan.hauls {
    item = "Haul,{square_name(haul.from())},{square_name(haul.to())}"
    volumes.get_or_insert(item, 0) += haul.volume
    haulages.get_or_insert(item, 0) += haul.volume * meters_along(haul.route)
  }

  for cell in 0..cell_count {
    volumes.get_or_insert("Surplus,{square_name(cell)},", 0) += plan.surplus[cell]
    volumes.get_or_insert("Shortage,,{square_name(cell)}", 0) += plan.shortage[cell]
  }

  volumes.retain((_, volume) => volume > 0)
  volumes.map((item, volume) => {
    meters = haulages.get(item).map(it => (F64(it) / F64(volume)).round().to_fixed(0)) else ""
    "{item},{(F64(volume) / 100.0).to_fixed(2)},{meters}"
  })
}

test "a whole site's CSV has just the plan's hauls, surplus and shortage" {
  plan = best_plan(Earthworks(eased_and_fenced(each(Site.all)), 13))
  expect plan.surplus.sum() > 0 and plan.shortage.sum() > 0
  expect as_csv(plan).lines()[1..].map(row => "{row}").sorted() == plain_rows(plan).sorted()
}

test "the largest hauls are listed first" {
  lines = lines_of(best_plan(Earthworks(eased_and_fenced(:blackrigg), 10)))
  volumes = lines.filter(line => line.item is :haul(_, _)).map(line => line.volume)
  expect volumes.size > 50 and volumes == volumes.sorted().reversed()
}
