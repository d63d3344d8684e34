// How much earth a design digs and how much it needs, cell by cell.
import ./design { Design, Plot, max_height }
import ./grid { cell_count }
import ./routes { areas }

// The percentage of its volume that earth loses when it's dug and then compacted as fill.
pub type Compaction = Int where 0 <= it <= 30

// Earth is counted in hundredths of a cubic meter, so that compaction never has to round.
pub const units_per_cubic_meter = 100

// An amount of earth that one cell could give or take.
pub type Volume = Int where 0 <= it <= max_height * units_per_cubic_meter

// What's dug from a plot, as it lies in the ground.
fn cut_of(plot: Plot) -> Volume { max(-plot.rise(), 0) * units_per_cubic_meter }

pub fn fill_of(plot: Plot) -> Volume { max(plot.rise(), 0) * units_per_cubic_meter }

// The fill that a plot's cut will make.
pub fn yield_of(plot: Plot, compaction: Compaction) -> Volume {
  claim result * 100 == cut_of(plot) * (100 - compaction)

  max(-plot.rise(), 0) * (100 - compaction)
}

// All that the hauls depend on. `dug` and `needed` are both volumes after compaction.
pub data Earthworks { dug: List<Volume>, needed: List<Volume>, closed: List<Bool> }
  where dug.size == cell_count and needed.size == cell_count and closed.size == cell_count

pub fn Earthworks.new(design: Design, compaction: Compaction) -> Earthworks {
  claim every cell, plot in design.plots {
    result.dug[cell] == max(plot.surveyed - plot.height, 0) * (100 - compaction)
      and result.needed[cell] == max(plot.height - plot.surveyed, 0) * 100
      and result.closed[cell] == plot.is_closed
  }

  // Nothing is dug or placed off site, and no truck may go there.
  claim every cell, plot in design.plots {
    plot.is_on_site()
      or (result.dug[cell] == 0 and result.needed[cell] == 0 and result.closed[cell])
  }

  Earthworks {
    dug: design.plots.map(plot => yield_of(plot, compaction)),
    needed: design.plots.map(fill_of),
    closed: design.plots.map(plot => plot.is_closed),
  }
}

// The sums for a whole site, which are quick enough to follow a stroke, when there's no plan.
pub data Totals { cut: Int, compacted: Int, fill: Int, surplus: Int, shortage: Int }

pub fn Totals.new(design: Design, compaction: Compaction) -> Totals {
  works = Earthworks(design, compaction)
  (compacted, fill) = (works.dug.sum(), works.needed.sum())

  // A truck can go anywhere in an area, and never leaves it.
  placed = areas(works.closed).sum(area => {
    min(area.sum(cell => works.dug[cell]), area.sum(cell => works.needed[cell]))
  })

  Totals {
    cut: design.plots.sum(cut_of),
    compacted,
    fill,
    surplus: compacted - placed,
    shortage: fill - placed,
  }
}
