// A plan accounts for all the earth in a design. It starts with every cut as surplus and every fill
// as a shortage, and the only way to change that is to book a haul.
import ./design { Design }
import ./earthworks { Compaction, Earthworks, Volume }
import ./grid { Cell, cell_count }
import ./routes { is_clear }

// Earth that's dug at the first cell of a route, and placed at the last.
pub data Haul { route: List<Cell>, volume: Volume } where route.size >= 2

pub fn Haul.from(self) -> Cell { @route[0] }
pub fn Haul.to(self) -> Cell { @route[@route.size - 1] }

pub spec fn taken_from(hauls: [Haul], cell: Int) -> Int {
  hauls.sum(haul => if haul.from() == cell { haul.volume } else { 0 })
}

pub spec fn brought_to(hauls: [Haul], cell: Int) -> Int {
  hauls.sum(haul => if haul.to() == cell { haul.volume } else { 0 })
}

pub type Plan {
  pub readonly works: Earthworks,
  pub readonly hauls: List<Haul>,
  pub readonly surplus: List<Volume>,
  pub readonly shortage: List<Volume>,
} where surplus.size == cell_count and shortage.size == cell_count
  // Every unit dug is placed or listed as surplus.
  claim every cell in 0..cell_count {
    taken_from(@hauls, cell) + @surplus[cell] == @works.dug[cell]
  }
  // Every unit of fill has a source or is listed as a shortage.
  claim every cell in 0..cell_count {
    brought_to(@hauls, cell) + @shortage[cell] == @works.needed[cell]
  }
  // Every route can be driven, and none has a closed cell in it.
  claim every haul in @hauls { is_clear(@works.closed, haul.route) }
  claim every haul in @hauls {
    every cell in haul.route { not @works.closed[cell] }
  }

pub fn Plan.new(works: Earthworks) -> Plan {
  claim result.works == works and result.hauls.is_empty()

  Plan { works, hauls: [], surplus: works.dug, shortage: works.needed }
}

// Refuses a haul that can't be driven, or that takes or brings more earth than is left to move.
pub fn Plan.book(edit self, haul: Haul) -> Bool {
  spec room = min(old @surplus[haul.from()], old @shortage[haul.to()])
  claim result == (haul.volume <= room and is_clear(@works.closed, haul.route))
  claim if result { @hauls == old @hauls + [haul] } else { identical(self, old self) }
  claim @works == old @works

  if haul.volume > @surplus[haul.from()] or haul.volume > @shortage[haul.to()] { return false }
  if not is_clear(@works.closed, haul.route) { return false }
  @surplus[haul.from()] -= haul.volume
  @shortage[haul.to()] -= haul.volume
  @hauls.push(haul)
  true
}

pub fn Plan.placed(self) -> Int { @hauls.sum(haul => haul.volume) }

// Nothing is dug, placed or hauled off site, in any plan for any design.
pub proof fn stays_on_site(design: Design, compaction: Compaction, plan: Plan) {
  require plan.works == Earthworks(design, compaction)
  claim every haul in plan.hauls {
    every cell in haul.route { design.plots[cell].is_on_site() }
  }

  claim every cell, plot in design.plots {
    plot.is_on_site() or (plan.works.dug[cell] == 0 and plan.works.needed[cell] == 0)
  }
}
