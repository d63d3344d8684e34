// Runs the flow away from the page's thread. It's a port so that a test can make it go wrong.
import tasks
import worker
import ../rules/earthworks { Earthworks }
import ../rules/flow { Proposal }

pub port Solver {
  propose(works: Earthworks) within forever -> proposed(Proposal) | failed
}

pub data WorkerSolver {}

pub WorkerSolver is Solver {
  fn propose(self, works: Earthworks) -> Solver.propose {
    proposal = await in_worker(() => flow.propose(works)) else return :failed
    :proposed(proposal)
  }
}

// It's none if the worker can't be loaded, or if `solve` panics.
fn in_worker(solve: pure fn() -> Proposal uses nothing) -> Proposal? {
  await tasks.isolated(() => await worker.run(solve)) catch tasks.StopReport(_) { none }
}
