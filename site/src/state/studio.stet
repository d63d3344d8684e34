// The design that's being worked on, with its history. Each finished change is saved.
import storage
import extra/undo { History }
import widgets/toasts
import ../rules/balancing
import ../rules/brush { Brush }
import ../rules/easing
import ../rules/design { Design }
import ../rules/earthworks { Compaction }
import ../rules/grid { Cell }
import ../rules/saved { Saved, Scheme }
import ../rules/sites { Site }
import ../rules/slopes { Limit, steep_cells }

live slot = storage.slot("regrading", Saved {}, on.outside_change: follow_other_tab())

pub var site: Site = @slot.value.last_site

// The site's scheme as this tab last read or saved it.
var known: Scheme = @slot.value.scheme_for(@site)

pub var design: Design = @known.design_on(:made_up(@site))
pub var limit: Limit = @known.limit
pub var compaction: Compaction = @known.compaction
pub var history = History<Design>.new(max_steps: 100)

// While a stroke is being painted, this is the design as it was when the stroke began.
var before_stroke: Design? = none

pub live is_save_unreadable = @slot.is_unreadable
pub live is_painting = @before_stroke is not none
pub live heights = @design.heights()
pub live steep = steep_cells(@design.plots, @limit)

pub fn open_site(site: Site) {
  end_stroke()
  @site = site
  @slot.change(it => it.last_site = site)
  load()
}

fn load() {
  @known = @slot.value.scheme_for(@site)
  (@design, @limit, @compaction) =
    (@known.design_on(:made_up(@site)), @known.limit, @known.compaction)
  @before_stroke = none
  @history.clear()
}

// Only a change to this site's ground is a reason to lose the stroke and the history. This can run
// in the middle of `save`, so it compares with `known`, and not with what's on the page.
fn follow_other_tab() {
  theirs = @slot.value.scheme_for(@site)
  if theirs == @known { return }
  if theirs != (Scheme { ..@known, limit: theirs.limit, compaction: theirs.compaction }) {
    return load()
  }

  (@known, @limit, @compaction) = (theirs, theirs.limit, theirs.compaction)
}

fn save() {
  (shown, base) = (@site, @known)
  finished = Scheme(@before_stroke else @design, @limit, @compaction)
  if @slot.change(it => it.replace(shown, base, finished)) {
    @known = finished
  } else {
    load()
    toasts.show(
      "Another tab changed this site first, so your last change wasn't kept.",
      kind: :warning,
    )
  }
}

// The first dab begins a stroke.
pub fn dab(brush: Brush, cell: Cell) {
  if @before_stroke is none { @before_stroke = @design }
  brush.dab(edit @design, cell)
}

pub fn end_stroke() {
  before = @before_stroke.take() else return
  if before == @design { return }
  @history.record(before)
  save()
}

pub fn cancel_stroke() {
  if @before_stroke.take() is some(before) { @design = before }
}

pub fn go_back() {
  end_stroke()
  if @history.undo(edit @design) { save() }
}

pub fn go_forward() {
  end_stroke()
  if @history.redo(edit @design) { save() }
}

pub fn set_limit(limit: Limit) {
  @limit = limit
  save()
}

pub fn set_compaction(compaction: Compaction) {
  @compaction = compaction
  save()
}

pub fn ease() { change(it => easing.ease(edit it, @limit)) }

pub fn balance() {
  change(it => balancing.balance(edit it, @compaction, @limit))
}

fn change(make: fn(edit Design)) {
  end_stroke()
  @history.change(edit @design, make)
  save()
}

// Goes back to the survey, without the planner's locks and closures.
pub fn start_again() { change(it => it = @site.surveyed()) }
