// The design that's being worked on, with its history. Each finished change is saved.
import storage
import extra/undo { History }
import widgets/toasts
import ../rules/balancing
import ../rules/brush { Brush }
import ../rules/easing
import ../rules/design { Design }
import ../rules/earthworks { Compaction }
import ../rules/grid { Cell }
import ../rules/overlay { Overlay, Tally }
import ../rules/places { OwnKey, Place }
import ../rules/saved { Scheme }
import ../rules/sites { Site }
import ../rules/slopes { Limit, steep_cells }
import ./drawer
import ./shelf

live made_up_sites = storage.watch(drawer.key, on.outside_change: follow_other_tabs())
live own_sites = storage.watch(shelf.prefix, on.outside_change: follow_other_tabs())

pub var site: Place =
  find_site(drawer.latest.last_own_site else "") else :made_up(drawer.latest.last_site)

// The site's scheme as this tab last read or saved it.
var known: Scheme = scheme_on(@site) else panic("the site has just been found")

pub var design: Design = @known.design_on(@site)
pub var limit: Limit = @known.limit
pub var compaction: Compaction = @known.compaction
pub var history = History<Design>.new(max_steps: 100)

// While a stroke is being painted, this is the design as it was when the stroke began.
var before_stroke: Design? = none

// What became of a file, or why the site has changed by itself.
pub var notice: Text? = none

pub live is_painting = @before_stroke is not none
pub live heights = @design.heights()
pub live steep = steep_cells(@design.plots, @limit)

pub fn set_notice(notice: Text?) { @notice = notice }

pub fn find_site(id: Str) -> Place? {
  if Site.from_name(id) is some(made_up) { return :made_up(made_up) }
  key = try shelf.listed.first_where(it => it.id == id)
  :own(key, (try shelf.find(key)).survey)
}

// It's none if the site has gone.
fn scheme_on(site: Place) -> Scheme? {
  match site {
    :made_up(made_up) => drawer.latest.scheme_for(made_up)
    :own(key, _) => shelf.find(key)?.scheme
  }
}

pub fn open_site(site: Place) {
  end_stroke()
  shelf.read_again()
  (@site, @notice) = (site, none)
  drawer.choose(site)
  save_changes()
  load()
}

pub fn remove_site(key: OwnKey) {
  if shelf.remove(key) {
    save_changes()
    follow_save()
  } else {
    @notice = "This browser wouldn't remove {key.name}."
  }
}

fn load() {
  @known = scheme_on(@site) else return leave_lost_site()
  (@design, @limit, @compaction) = (@known.design_on(@site), @known.limit, @known.compaction)
  @before_stroke = none
  @history.clear()
}

fn leave_lost_site() {
  is_damaged = shelf.damaged.any(key => key.id == @site.id())
  fate = if is_damaged { "couldn't be read" } else { "was removed" }
  @notice = "{@site.title()} {fate}, so this is {Site.blackrigg.title}."
  @site = :made_up(:blackrigg)
  load()
}

fn follow_other_tabs() {
  drawer.read_again()
  shelf.read_again()
  follow_save()
}

// Only a change to this site's ground is a reason to lose the stroke and the history.
fn follow_save() {
  theirs = scheme_on(@site) else return leave_lost_site()
  if theirs == @known { return }
  if theirs != (Scheme { ..@known, limit: theirs.limit, compaction: theirs.compaction }) {
    return load()
  }

  (@known, @limit, @compaction) = (theirs, theirs.limit, theirs.compaction)
}

// There may be room by now for work on any site that the browser refused earlier.
fn save_changes() {
  drawer.save_changes()
  shelf.save_changes()
}

// Returns false if the change had to give way to another tab's.
fn save() -> ignorable Bool {
  shown = @site
  finished = Scheme(@before_stroke else @design, @limit, @compaction)
  is_kept = match shown {
    :made_up(made_up) => drawer.replace(made_up, @known, finished)
    :own(key, _) => shelf.replace(key, @known, finished)
  }

  save_changes()
  if is_kept { @known = finished } else { load() }
  if not is_kept and @site == shown {
    toasts.show(
      "Another tab changed this site first, so your last change wasn't kept.",
      kind: :warning,
    )
  }

  is_kept
}

pub fn begin_stroke() {
  if @before_stroke is none { @before_stroke = @design }
}

pub fn dab(brush: Brush, cell: Cell) {
  begin_stroke()
  brush.dab(edit @design, cell)
}

pub fn end_stroke() {
  before = @before_stroke.take() else return
  if before == @design { return }
  @history.record(before)
  save()
}

pub fn cancel_stroke() {
  if @before_stroke.take() is some(before) { @design = before }
}

pub fn go_back() {
  end_stroke()
  if @history.undo(edit @design) { save() }
}

pub fn go_forward() {
  end_stroke()
  if @history.redo(edit @design) { save() }
}

pub fn set_limit(limit: Limit) {
  @limit = limit
  save()
}

pub fn set_compaction(compaction: Compaction) {
  @compaction = compaction
  save()
}

pub fn ease() { change(it => easing.ease(edit it, @limit)) }

pub fn balance() {
  change(it => balancing.balance(edit it, @compaction, @limit))
}

// It's none if the change wasn't kept, and then the planner has been told why.
pub fn lay(overlay: Overlay) -> Tally? {
  var tally: Tally? = none
  if change(it => tally = overlay.lay_on(edit it)) { tally } else { none }
}

fn change(make: fn(edit Design)) -> ignorable Bool {
  // Saving a stroke may show that its site has gone, and the change wasn't meant for another.
  meant_for = @site
  end_stroke()
  if @site != meant_for { return false }
  @history.change(edit @design, make)
  save()
}

// Goes back to the survey, without the planner's locks and closures.
pub fn start_again() { change(it => it = @site.surveyed()) }
