// The design that's being worked on, with its history. Each finished change goes to `save`.
import extra/undo { History }
import ../rules/balancing
import ../rules/brush { Brush }
import ../rules/design { Design }
import ../rules/earthworks { Compaction }
import ../rules/easing
import ../rules/grid { Cell }
import ../rules/overlay { Overlay, Tally }
import ../rules/places { OwnKey, Place }
import ../rules/saved { Scheme }
import ../rules/sites { Site }
import ../rules/slopes { Limit, steep_cells }
import ../saving/saves

live other_tabs = saves.watch(on.outside_change: follow_save())

pub var site: Place = saves.last_chosen()

// The site's scheme as this tab last read or saved it.
var known: Scheme = saves.scheme_on(@site) else panic("the site has just been found")

pub var design: Design = @known.design_on(@site)
pub var limit: Limit = @known.limit
pub var compaction: Compaction = @known.compaction
pub var history = History<Design>.new(max_steps: 100)

// While a stroke is being painted, this is the design as it was when the stroke began.
var before_stroke: Design? = none

// What became of a file, or why the site has changed by itself.
pub var notice: Text? = none

pub live is_painting = @before_stroke is not none
pub live heights = @design.heights()
pub live steep = steep_cells(@design.plots, @limit)

pub fn set_notice(notice: Text?) { @notice = notice }

pub fn open_site(site: Place) {
  end_stroke()
  (@site, @notice) = (site, none)
  saves.choose(site)
  load()
}

pub fn remove_site(key: OwnKey) {
  if saves.remove(key) {
    follow_save()
  } else {
    @notice = "This browser wouldn't remove {key.name}."
  }
}

fn load() {
  @known = saves.scheme_on(@site) else return leave_lost_site()
  (@design, @limit, @compaction) = (@known.design_on(@site), @known.limit, @known.compaction)
  @before_stroke = none
  @history.clear()
}

fn leave_lost_site() {
  fate = if saves.is_damaged(@site) { "couldn't be read" } else { "was removed" }
  @notice = "{@site.title()} {fate}, so this is {Site.blackrigg.title}."
  @site = :made_up(:blackrigg)
  load()
}

// Only a change to this site's ground is a reason to lose the stroke and the history.
fn follow_save() {
  theirs = saves.scheme_on(@site) else return leave_lost_site()
  if theirs == @known { return }
  if theirs != (Scheme { ..@known, limit: theirs.limit, compaction: theirs.compaction }) {
    return load()
  }

  (@known, @limit, @compaction) = (theirs, theirs.limit, theirs.compaction)
}

// Returns false if the change had to give way to another tab's. A slider can move during a stroke,
// which isn't saved until it's finished.
fn save() -> ignorable Bool {
  finished = Scheme(@before_stroke else @design, @limit, @compaction)
  is_kept = saves.keep(@site, @known, finished)
  if is_kept { @known = finished } else { load() }
  is_kept
}

pub fn begin_stroke() {
  if @before_stroke is none { @before_stroke = @design }
}

pub fn dab(brush: Brush, cell: Cell) {
  begin_stroke()
  brush.dab(edit @design, cell)
}

pub fn end_stroke() {
  before = @before_stroke.take() else return
  if before == @design { return }
  @history.record(before)
  save()
}

pub fn cancel_stroke() {
  if @before_stroke.take() is some(before) { @design = before }
}

pub fn go_back() {
  end_stroke()
  if @history.undo(edit @design) { save() }
}

pub fn go_forward() {
  end_stroke()
  if @history.redo(edit @design) { save() }
}

pub fn set_limit(limit: Limit) {
  @limit = limit
  save()
}

pub fn set_compaction(compaction: Compaction) {
  @compaction = compaction
  save()
}

pub fn ease() { change(it => easing.ease(edit it, @limit)) }

pub fn balance() {
  change(it => balancing.balance(edit it, @compaction, @limit))
}

// It's none if the change wasn't kept, and then the planner has been told why.
pub fn lay(overlay: Overlay) -> Tally? {
  var tally: Tally? = none
  if change(it => tally = overlay.lay_on(edit it)) { tally } else { none }
}

fn change(make: fn(edit Design)) -> ignorable Bool {
  // Saving a stroke may show that its site has gone, and the change wasn't meant for another.
  meant_for = @site
  end_stroke()
  if @site != meant_for { return false }
  @history.change(edit @design, make)
  save()
}

// Goes back to the survey, without the planner's locks and closures.
pub fn start_again() { change(it => it = @site.surveyed()) }
