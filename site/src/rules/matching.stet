// Matches cuts to fills.
import ./earthworks { Earthworks }
import ./flow
import ./plan { Plan }

pub fn best_plan(works: Earthworks) -> Plan {
  claim result.works == works

  var plan = Plan(works)
  for haul in flow.propose(works).hauls {
    if not plan.book(haul) { panic("the flow proposed a haul that can't be made") }
  }

  plan
}
