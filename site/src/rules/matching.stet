// Matches cuts to fills. The flow proposes the hauls, and proved code checks them.
import ./certificate { Certificate, haulage_of, is_best, volume_of }
import ./earthworks { Earthworks }
import ./flow
import ./plan { Plan }

// The rival places no more earth, and if it places as much, it hauls at least as far.
spec fn is_no_better(rival: Plan, plan: Plan) -> Bool {
  volume_of(rival.hauls) < volume_of(plan.hauls)
    or (volume_of(rival.hauls) == volume_of(plan.hauls)
      and haulage_of(rival.hauls) >= haulage_of(plan.hauls))
}

pub fn best_plan(works: Earthworks) -> Plan {
  claim result.works == works
  claim every rival: Plan {
    if rival.works == works { is_no_better(rival, result) }
  }

  proposal = flow.propose(works)
  var plan = Plan(works)
  for haul in proposal.hauls {
    if not plan.book(haul) { panic("the flow proposed a haul that can't be made") }
  }

  // If hauling is free, the most profitable plan is the one that places the most.
  fullest = Certificate {
    prices: proposal.is_starved.map(it => if it { i32(1) } else { 0 }),
    reward: 1,
    rate: 0,
  }

  shortest = Certificate { prices: proposal.prices, reward: proposal.prices.max() else 0, rate: 1 }
  if not (fullest.supports(plan) and shortest.supports(plan)) {
    panic("the flow's prices don't show that its hauls are the best")
  }

  prove every rival: Plan {
    if rival.works == works { is_no_better(rival, plan) }
  } by {
    is_best(fullest, plan, rival)
    is_best(shortest, plan, rival)
  }

  plan
}
