// The plan for the design, which is worked out in a worker after each change.
import ../rules/earthworks { Earthworks }
import ../rules/matching { checked_plan }
import ../rules/plan { Plan }
import ../rules/schedule { Movement }
import ./solver { Solver }
import ./studio

var latest: Plan? = none
pub var has_failed = false

live works = Earthworks(studio.design, studio.compaction)

// A plan for an earlier design is never shown, since it might cross ground that has been closed.
pub live current: Plan? = if @latest?.works == @works { @latest } else { none }

pub live movements: List<Movement> = if @current is some(it) {
  schedule.movements(it.hauls)
} else {
  []
}

task match_cuts_to_fills {
  run while not studio.is_painting and @current is none
  restart on @works

  wanted = @works
  @has_failed = false
  @latest = match await Solver.propose(wanted) {
    :proposed(proposal) => checked_plan(wanted, proposal)
    else => none
  }

  @has_failed = @latest is none
}
