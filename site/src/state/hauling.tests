import test_tabs { css, wait }
import ../planner { paint, small_job, text_of }
import ../rules/flow
import ../rules/grid { cell_at, cell_count }

const gate = cell_at(8, 26)

// What goes wrong once the gate, which is on the small job's route, has been closed.
type FaultySolver = gives_up | misprices | hauls_nothing | drives_through

FaultySolver is Solver {
  fn propose(self, works: Earthworks) -> Solver.propose {
    var proposal = flow.propose(works)
    if not works.closed[gate] { return :proposed(proposal) }
    match self {
      :gives_up => return :failed
      :misprices => proposal.prices.fill(0)
      :hauls_nothing => proposal.hauls.clear()
      :drives_through =>
        proposal = flow.propose(Earthworks { ..works, closed: List.filled(cell_count, false) })
    }

    :proposed(proposal)
  }
}

test "if the solver goes wrong, the page shows an error and no plan, until the design changes"
    with test_tabs, Solver = each(FaultySolver.all) {
  set_time_limit(120s)
  tab = small_job()
  tab.click("Cut, fill and hauls")
  plan_parts = css(".road, .schedule, #earth .badge")
  expect tab.count(plan_parts) == 3 and tab.is_enabled("Download CSV")

  paint(tab, "Close", [(8, 26)])
  wait(1s)
  expect text_of(tab, "#hauls [role=alert]")
    == "The hauls couldn't be worked out. Reload the page to try again."
  expect tab.count(plan_parts) == 0 and tab.is_disabled("Download CSV")

  tab.click("Undo")
  wait(1s)
  expect text_of(tab, "#hauls > p") == "100 m³ is hauled 101 m on average."
}

test "a change to just the cut, the fill or the compaction takes the old plan away at once"
    with test_tabs {
  tab = small_job()
  for i, surplus in ["170", "70", "40"] {
    match i {
      0 => paint(tab, "Lower", [(1, 26)])
      1 => paint(tab, "Raise", [(14, 26)])
      else => tab.type("Lost in compaction", "20")
    }

    expect text_of(tab, "#hauls > p") == "Matching cuts to fills…"
    wait(1s)
    expect text_of(tab, "tbody tr:has(em)") == "Surplus at A7 {surplus} m³"
  }
}
