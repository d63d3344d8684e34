// Raises or lowers the reshaped ground until its cut just supplies its fill.
import ./design { Design, Height, Plot }
import ./earthworks { Compaction, fill_of, yield_of }
import ./grid { Cell, neighbors }
import ./routes { areas }
import ./slopes { Limit, allowed_drop }

pub fn balance(edit design: Design, compaction: Compaction, limit: Limit) {
  claim every cell, was in old design.plots {
    if was.is_locked { design.plots[cell] == was }
  }

  claim every cell, was in old design.plots { design.plots[cell].is_reshaped_from(was) }

  // No truck can reach closed ground, so it's never given more cut or more fill.
  claim every cell, was in old design.plots {
    if was.is_closed { is_no_more_work(was, design.plots[cell].height) }
  }

  design.reshape(balanced(design, compaction, limit))
}

spec fn is_no_more_work(was: Plot, height: Height) -> Bool {
  was.surveyed <= height <= was.height or was.height <= height <= was.surveyed
}

spec fn spares_closed(before: [Plot], after: [Plot]) -> Bool {
  after.size == before.size and every cell, was in before {
    after[cell].is_reshaped_from(was)
      and (not was.is_closed or is_no_more_work(was, after[cell].height))
  }
}

type Draft { plots: List<Plot>, compaction: Compaction, limit: Limit }

// No truck can go between two areas, so each has to balance by itself.
fn balanced(design: Design, compaction: Compaction, limit: Limit) -> List<Height> {
  var draft = Draft { plots: design.plots, compaction, limit }
  for area in areas(design.plots.map(plot => plot.is_closed)) {
    invariant spares_closed(design.plots, draft.plots)

    draft.balance_area(area)
  }

  draft.plots.map(plot => plot.height)
}

// Going a centimeter at a time spreads the change evenly.
fn Draft.balance_area(edit self, area: [Cell]) {
  proved require area.size == 1 or every cell in area { @plots.get(cell)?.is_closed == false }
  claim spares_closed(old @plots, @plots)

  movable = area.filter(cell => @plots[cell].rise() != 0 and not @plots[cell].is_locked)
  var spare = area.sum(cell => @spare_from(@plots[cell]))
  loop {
    invariant spares_closed(old @plots, @plots)

    spare_before = spare
    for cell in movable {
      invariant spares_closed(old @plots, @plots)

      // A closed cell is an area by itself, so what balances it takes it toward the survey.
      invariant if area.size == 1 { spare == @spare_from(@plots[area[0]]) }

      @nudge(cell, edit spare)
    }

    if spare == spare_before { return }
  }
}

fn Draft.spare_from(self, plot: Plot) -> Int { yield_of(plot, @compaction) - fill_of(plot) }

// Moves a cell by a centimeter, if that brings `spare` nearer to zero and spoils no slope.
fn Draft.nudge(edit self, cell: Cell, edit spare: Int) {
  plot = @plots[cell]
  height = Height.of(plot.height + if spare > 0 { 1 } else { -1 }) else return
  if @would_steepen(cell, height) { return }
  new_spare = spare - @spare_from(plot) + @spare_from(Plot { ..plot, height })
  if new_spare.abs() >= spare.abs() { return }
  @plots[cell].height = height
  spare = new_spare
}

// No neighbor here is off site. Only unlocked cells move, and a Design locks every cell that
// touches one that's off site.
fn Draft.would_steepen(self, cell: Cell, height: Height) -> Bool {
  neighbors[cell].any(other => {
    drop = (height - @plots[other].height).abs()
    drop > (@plots[cell].height - @plots[other].height).abs()
      and drop > allowed_drop(cell, other, @limit)
  })
}
