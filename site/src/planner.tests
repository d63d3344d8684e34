// Steps that the page tests share.
import json
import test_tabs { BrowserTab, css, open_blank_tab, open_tab, wait }
import ./rules/design { Design }
import ./rules/grid { Cell, cell_at }
import ./rules/saved { Saved, Scheme }
import ./rules/sites { Site }
import ./rules/surveys { one_height }

pub const unsaved_warning = "Your changes couldn't be saved on this device."

// Where the middle of a cell is on the board, in pixels.
fn place_of(tab: BrowserTab, column: Int, row: Int) -> (F64, F64) {
  cell = tab.bounding_box(css(".board")).width / 48.0
  ((F64(column) + 0.5) * cell, (F64(row) + 0.5) * cell)
}

pub fn point(tab: BrowserTab, column: Int, row: Int) {
  (x, y) = place_of(tab, column, row)
  tab.point_at(css(".board"), x, y)
}

pub fn touch(tab: BrowserTab, column: Int, row: Int, finger: Int = 1) {
  (x, y) = place_of(tab, column, row)
  tab.finger_down(css(".board"), x, y, finger: finger)
}

pub fn slide_finger(tab: BrowserTab, column: Int, row: Int, finger: Int = 1) {
  (x, y) = place_of(tab, column, row)
  tab.finger_move(css(".board"), x, y, finger: finger)
}

// Paints one stroke through these cells.
pub fn paint(tab: BrowserTab, tool: Str, cells: [(Int, Int)]) {
  tab.click(tool)
  for i, (column, row) in cells {
    point(tab, column, row)
    if i == 0 { tab.pointer_down() }
  }

  tab.pointer_up()
}

pub type Change =
  | stroke
  | undo
  | redo
  | limit
  | compaction
  | ease
  | balance
  | start_again
  | open_design

pub fn make_change(tab: BrowserTab, kind: Change) {
  match kind {
    :stroke => paint(tab, "Lower", [(15, 13)])
    :undo => tab.click("Undo")
    :redo => tab.click("Redo")
    :limit => tab.type("Steepest allowed", "2")
    :compaction => tab.type("Lost in compaction", "22")
    :ease => tab.click("Ease slopes")
    :balance => tab.click("Balance earth")
    :start_again => {
      tab.click("Start again")
      tab.click("Clear my work")
    }
    :open_design => _ = open_design_file(tab, "spot.asc", one_height(15, 13, 50))
  }
}

pub fn text_of(tab: BrowserTab, selector: Str) -> Text { tab.texts(css(selector)).join(" | ") }

pub fn change_at(tab: BrowserTab, column: Int, row: Int) -> Text {
  point(tab, column, row)
  text_of(tab, "#change")
}

// Digs 200 m³ from square A7 and asks for 100 m³ in D7, on open pasture.
pub fn small_job() -> BrowserTab {
  tab = open_tab("/")
  tab.type("Width", "0")
  paint(tab, "Lower", [(2, 26), (3, 26)])
  paint(tab, "Raise", [(13, 26)])
  wait(1s)
  tab
}

// Opens the page as if this design had been saved on an earlier visit, and waits for its hauls.
pub fn open_as_saved(site: Site, design: Design) -> BrowserTab {
  var kept = Saved { last_site: site }
  kept.schemes[site] = Scheme(design)
  tab = open_blank_tab()
  tab.store(:local, "regrading", json.encode(kept))
  tab.visit("/")
  wait(1s)
  tab
}

// The cells that one of the map's regions covers, such as "locked".
pub fn marked(tab: BrowserTab, region: Str) -> List<Cell> {
  path = tab.attribute(css("#map .{region} .area"), "d") else panic("a region has a path")
  path.split('M').list().filter_map(square => {
    (x, y) = (try square.strip_suffix("h10v10h-10z")).cut(' ')
    cell_at((try x.to_int()) / 10, (try y?.to_int()) / 10)
  })
}

pub fn open_survey(tab: BrowserTab, name: Str, text: Str) {
  tab.add_file(name, "text/plain", text.bytes)
  tab.type(css(".masthead > input[type=file]"), name)
  wait(1s)
}

// Returns what the page says of the file.
pub fn open_design_file(tab: BrowserTab, name: Str, text: Str) -> Text {
  tab.add_file(name, "text/plain", text.bytes)
  tab.type(css(".actions input[type=file]"), name)
  wait(1s)
  text_of(tab, "[role=alert]")
}

// Opens the page with a brush that's 10 m wide, and then opens this survey.
pub fn own_site(name: Str, text: Str) -> BrowserTab {
  tab = open_tab("/")
  tab.type("Width", "0")
  open_survey(tab, name, text)
  tab
}

// The key under which one of the planner's own sites is stored.
pub fn key_of(tab: BrowserTab, name: Str) -> Text {
  tab.stored_keys(:local).first_where(key => key.ends_with("/{name}")) else panic("it's stored")
}

pub fn site_shown(tab: BrowserTab) -> Text {
  option = css(`option[value="` + tab.value("Site") + `"]`)
  tab.name_of(option)
}

pub fn saved_scheme(tab: BrowserTab, site: Site) -> Scheme {
  json.decode<Saved>(tab.stored(:local, "regrading") else `{}`).scheme_for(site)
}

// The report, with its settings, and the ground that's marked.
pub fn work_shown(tab: BrowserTab) -> (Text, List<Cell>, List<Cell>) {
  wait(1s)
  (text_of(tab, ".report"), marked(tab, "locked"), marked(tab, "closed"))
}
