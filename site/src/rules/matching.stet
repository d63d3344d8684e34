// Matches cuts to fills. The flow proposes the hauls, and proved code checks them.
import ./certificate { Certificate, haulage_of, is_best, volume_of }
import ./earthworks { Earthworks }
import ./flow { Proposal }
import ./plan { Plan }

// The rival places no more earth, and if it places as much, it hauls at least as far.
spec fn is_no_better(rival: Plan, plan: Plan) -> Bool {
  volume_of(rival.hauls) < volume_of(plan.hauls)
    or (volume_of(rival.hauls) == volume_of(plan.hauls)
      and haulage_of(rival.hauls) >= haulage_of(plan.hauls))
}

// It's none if a haul can't be made, or if the prices don't show that the hauls are the best.
pub fn checked_plan(works: Earthworks, proposal: Proposal) -> Plan? {
  claim if result is some(best) { best.works == works }
  claim if result is some(best) {
    every rival: Plan {
      if rival.works == works { is_no_better(rival, best) }
    }
  }

  var plan = Plan(works)
  for haul in proposal.hauls {
    if not plan.book(haul) { return none }
  }

  // If hauling is free, the most profitable plan is the one that places the most.
  fullest = Certificate {
    prices: proposal.is_starved.map(it => if it { i32(1) } else { 0 }),
    reward: 1,
    rate: 0,
  }

  shortest = Certificate { prices: proposal.prices, reward: proposal.prices.max() else 0, rate: 1 }
  if not (fullest.supports(plan) and shortest.supports(plan)) { return none }

  prove every rival: Plan {
    if rival.works == works { is_no_better(rival, plan) }
  } by {
    is_best(fullest, plan, rival)
    is_best(shortest, plan, rival)
  }

  plan
}
