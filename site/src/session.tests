// Long, mixed sessions on the page, beside a plain model of what each step should leave.
import random
import test_tabs { BrowserTab, css, open_tab, wait }
import ./planner { open_design_file, point, saved_scheme, text_of }
import ./rules/balancing { balance }
import ./rules/brush { Brush, Tool }
import ./rules/design { Design }
import ./rules/easing { ease }
import ./rules/grid { cell_at }
import ./rules/saved { Scheme }
import ./rules/sites { Site }
import ./rules/surveys { one_height }

// All the strokes are on three cells, so that they often meet. They're steep on every site.
const row = 18
const columns = [10, 11, 12]

// What ends a stroke. All but the first come while the pointer is still down.
type Ending = release | escape | next_tool | undo | redo | next_site | reload

type Step =
  | stroke(tool: Tool, from: Int, ending: Ending)
  | undo
  | redo
  | next_site
  | reload
  | ease
  | balance
  | start_again
  | open_design(column: Int, meters: Int)

fn random_steps(seed: u64, count: Size) -> List<Step> {
  var dice = random.new(seed), steps = List<Step>()
  tools = [Tool.lock, :lock, :lock, :unlock, :raise, :lower][..] + Tool.all
  others = [
    Step.undo,
    :undo,
    :undo,
    :redo,
    :redo,
    :next_site,
    :reload,
    :ease,
    :balance,
    :start_again,
  ]
  for _ in 0..count {
    ending = if dice.below(2) == 0 {
      Ending.release
    } else {
      Ending.all[dice.below(Ending.all.size)]
    }

    stroke = Step.stroke(tools[dice.below(tools.size)], columns[dice.below(2)], ending)
    steps.push(if dice.below(5) < 3 { stroke } else { others[dice.below(others.size)] })
  }

  steps
}

fn take_step(tab: BrowserTab, step: Step, site: Site) {
  match step {
    :stroke(tool, from, ending) => {
      tab.press_in(css(".board"), "{Int(tool) + 1}")
      point(tab, from, row)
      tab.pointer_down()
      point(tab, from + 1, row)
      match ending {
        :release => tab.pointer_up()
        :escape => tab.press("escape")
        :next_tool => tab.press("1")
        :undo => tab.press("ctrl+z")
        :redo => tab.press("ctrl+shift+z")
        :next_site => tab.type("Site", after(site).title)
        :reload => tab.reload()
      }

      // The stroke is over, so this paints nothing.
      point(tab, from, row)
      if ending != :release { tab.pointer_up() }
    }
    :undo => tab.press_in(css(".board"), "ctrl+z")
    :redo => tab.press_in(css(".board"), "ctrl+shift+z")
    :next_site => tab.type("Site", after(site).title)
    :reload => tab.reload()
    :ease => if tab.is_enabled("Ease slopes") { tab.click("Ease slopes") }
    :balance => if tab.is_enabled("Balance earth") { tab.click("Balance earth") }
    :start_again => {
      tab.click("Start again")
      tab.click("Clear my work")
    }
    :open_design(column, meters) =>
      _ = open_design_file(tab, "spot.asc", one_height(column, row, meters))
  }

  // Toasts would cover the controls.
  wait(10s)
}

fn after(site: Site) -> Site { Site.all[(Int(site) + 1) % Site.all.size] }

type Model {
  site: Site = :blackrigg,
  designs: List<Design> = Site.all.map(site => site.surveyed()),
  past: List<Design> = [],
  future: List<Design> = [],
}

fn Model.design(self) -> Design { @designs[Int(@site)] }

fn Model.take_step(edit self, step: Step) {
  match step {
    :stroke(tool, from, ending) => {
      if ending is not :escape | :reload { @change(it => stroke(edit it, tool, from)) }
      match ending {
        :release | :escape | :next_tool => {}
        :undo => @take_step(:undo)
        :redo => @take_step(:redo)
        :next_site => @take_step(:next_site)
        :reload => @take_step(:reload)
      }
    }
    :undo => if @past.pop() is some(earlier) {
      @future.push(replace(edit @designs[Int(@site)], earlier))
    }
    :redo => if @future.pop() is some(later) {
      @past.push(replace(edit @designs[Int(@site)], later))
    }
    :next_site => self = Model { site: after(@site), designs: @designs }
    :reload => self = Model { site: @site, designs: @designs }
    :ease => @change(it => ease(edit it, 4))
    :balance => @change(it => balance(edit it, 10, 4))
    :start_again => {
      survey = @site.surveyed()
      @change(it => it = copy survey)
    }
    :open_design(column, meters) => {
      var heights = @design().heights()
      heights[cell_at(column, row)] = meters * 100
      @change(it => it.reshape(heights))
    }
  }
}

fn Model.change(edit self, make: fn(edit Design)) {
  before = @design()
  make(edit @designs[Int(@site)])
  if @design() == before { return }
  @past.push(before)
  @future.clear()
}

fn stroke(edit design: Design, tool: Tool, from: Int) {
  level = design.plots[cell_at(from, row)].height
  for column in from..=from + 1 {
    Brush { tool, radius: 0, strength: 100, level }.dab(edit design, cell_at(column, row))
  }
}

data Reading { height: Text, is_locked: Bool, is_closed: Bool }

fn Model.readings(self) -> List<Reading> {
  columns.map(column => {
    plot = @design().plots[cell_at(column, row)]
    height = "Height {plot.height / 100}.{(plot.height % 100).zero_pad(2)} m"
    Reading { height, is_locked: plot.is_locked, is_closed: plot.is_closed }
  })
}

fn readings(tab: BrowserTab) -> List<Reading> {
  columns.map(column => {
    point(tab, column, row)
    badges = tab.texts(css(".readout .badge"))
    Reading {
      height: text_of(tab, "#height"),
      is_locked: badges.has("Locked"),
      is_closed: badges.has("Closed"),
    }
  })
}

fn play(steps: [Step]) {
  tab = open_tab("/")
  var model = Model {}, last_seen = Map<Site, List<Reading>>(), locks_tried = 0
  for step in steps {
    if tab.value("Width") != "0" { tab.type("Width", "0") }
    take_step(tab, step, model.site)
    model.take_step(step)
    seen = readings(tab)

    // Whatever the model says, a locked cell only moves if the whole site is started again.
    saved = saved_scheme(tab, model.site)
    for i, was in last_seen.get(model.site) else [] {
      if not was.is_locked or saved == Scheme(model.site.surveyed()) { continue }
      expect seen[i].height == was.height
      locks_tried += 1
    }

    expect seen == model.readings() and saved == Scheme(model.design())
    expect tab.is_disabled("Undo") == model.past.is_empty()
    expect tab.is_disabled("Redo") == model.future.is_empty()
    last_seen[model.site] = seen
  }

  expect locks_tried >= 20
}

test "a lock holds through every other kind of step, however a stroke ends" with test_tabs {
  set_time_limit(300s)
  locking = [Step.stroke(:lower, 10, :next_tool), :stroke(:lock, 10, :release)]
  near_misses = [
    Step.stroke(:unlock, 10, :escape), :stroke(:unlock, 10, :undo), :stroke(:unlock, 10, :reload),
  ]
  reshaping = [
    Step.ease,
    :balance,
    :undo,
    :undo,
    :redo,
    :reload,
    :next_site,
    :next_site,
    :next_site,
  ]
  designs = [Step.open_design(12, 30), :open_design(12, 31), :undo, :open_design(11, 30), :redo]
  strokes = Ending.all.map(ending => Step.stroke(:raise, 11, ending))
  play(locking[..] + near_misses + designs + reshaping + strokes + [:next_site, :next_site])
}

test "a random session keeps its locks, and shows and saves what the model has" with test_tabs {
  set_time_limit(300s)
  play(random_steps(1, 50))
}

// A session takes most of a minute, so each is a test of its own, and they run side by side.
test "a second random session keeps its locks, and shows and saves what the model has"
    with test_tabs {
  set_time_limit(300s)
  play(random_steps(2, 50))
}
