// Two tabs at work while the browser's storage fills and empties, beside a plain model of what each
// should show, say and save.
import random
import test_tabs { BrowserTab, css, open_tab, wait }
import ../planner { change_at, own_site, paint, unsaved_warning }
import ../rules/surveys { tip }

with test_tabs

const titles: List<Text> = ["Blackrigg Bing", "Cwm Du", "tip"]

type Step = lower | slide | choose(Text) | dismiss | fill_storage | make_room

// `depth` is how many meters have been dug from (1, 1).
data Work { depth: Int = 0, compaction: Int = 10 }

data Desk { site: Text = "tip", unsaved: Map<Text, Work> = Map(), is_warned: Bool = false }

type Model {
  saved: Map<Text, Work> = Map.of(titles, title => (title, Work {})),
  desks: List<Desk> = [Desk {}, Desk {}],
  is_full: Bool = false,
}

fn Model.shown(self, who: Int) -> Work {
  site = @desks[who].site
  @desks[who].unsaved.get(site) else @saved.get(site) else panic("it's one of the sites")
}

// Returns the sites on which the other tab has to give up its work.
fn Model.save(edit self, who: Int) -> List<Text> {
  @desks[who].is_warned = @is_full
  if @is_full { return [] }
  var given_up = List<Text>()
  for site, work in replace(edit @desks[who].unsaved, Map()) {
    @saved[site] = work
    if @desks[1 - who].unsaved.swap_remove(site) is not none { given_up.push(site) }
  }

  given_up
}

// Takes the step on the page and in the model. Each `number` gives a slider a new place.
fn Model.take_step(edit self, tab: BrowserTab, who: Int, step: Step, number: Int) -> List<Text> {
  (site, work) = (copy @desks[who].site, @shown(who))
  match step {
    :lower => {
      paint(tab, "Lower", [(1, 1)])
      @desks[who].unsaved[site] = Work { ..work, depth: work.depth + 1 }
    }
    :slide => {
      tab.type("Lost in compaction", "{11 + number}")
      @desks[who].unsaved[site] = Work { ..work, compaction: 11 + number }
    }
    :choose(title) => {
      if title == site { return [] }
      tab.type("Site", title)
      @desks[who].site = title
    }
    :dismiss => {
      if tab.is_visible("Dismiss") { tab.click("Dismiss") }
      @desks[who].is_warned = false
      return []
    }
    :fill_storage | :make_room => {
      @is_full = step == :fill_storage
      tab.set_storage_full(@is_full)
      return []
    }
  }

  @save(who)
}

fn expect_work(tab: BrowserTab, work: Work) {
  expect change_at(tab, 1, 1) == if work.depth == 0 { "Unchanged" } else { "Cut {work.depth}.00 m" }
  expect tab.value("Lost in compaction") == "{work.compaction}"
}

// The news has to wait for a planner who's busy in the other tab.
fn expect_told_of(tab: BrowserTab, given_up: [Text]) {
  if not given_up.is_empty() { wait(1m) }
  expect tab.count(css(".toast")) == given_up.size
  for site in given_up {
    expect tab.has_text(css(".toast"), "Another tab changed {site},")
  }

  for _ in given_up {
    tab.click(css(".toast:first-of-type button"))
    wait(1s)
  }
}

fn play(steps: [(Int, Step)]) {
  tabs = [own_site("tip.asc", tip), open_tab("/")]
  var model = Model {}, slides = 0
  for (who, step) in steps {
    given_up = model.take_step(tabs[who], who, step, slides)
    if step == :slide { slides += 1 }
    expect_told_of(tabs[1 - who], given_up)
    for i, tab in tabs {
      expect_work(tab, model.shown(i))

      // With no work unsaved, a tab that's been warned may still have a choice of site to save.
      desk = model.desks[i]
      if desk.is_warned and desk.unsaved.is_empty() { continue }

      // The warning about a site of the planner's own can't be dismissed.
      expect tab.is_visible(unsaved_warning) == (desk.is_warned or desk.unsaved.has("tip"))
    }
  }

  tabs[0].reload()
  for site, work in model.saved {
    tabs[0].type("Site", site)
    expect_work(tabs[0], work)
  }
}

// In each round, both tabs make changes that are refused, and then some that there's room for.
fn random_steps(seed: u64) -> List<(Int, Step)> {
  var dice = random.new(seed), steps = List<(Int, Step)>()
  kinds = [Step.lower, :lower, :slide, :slide, :dismiss][..] + titles.map(it => Step.choose(it))
  for _ in 0..3 {
    for (storage, count) in [(Step.fill_storage, 9), (:make_room, 3)] {
      steps.push((0, storage))
      for _ in 0..count { steps.push((dice.below(2), kinds[dice.below(kinds.size)])) }
    }
  }

  steps
}

test "a tab gives up only the site that another changed, and any change saves the rest" {
  set_time_limit(300s)
  (contested, last) =
    each(("Blackrigg Bing", Step.slide), ("Cwm Du", :choose("tip")), ("tip", :lower))
  refused = titles.reversed().flat_map(it => [(0, Step.choose(it)), (0, :lower), (0, :dismiss)])
  play(
    [(0, Step.fill_storage)][..]
      + refused
      + [(0, :make_room), (1, :choose(contested)), (1, :slide), (0, last)]
  )
}

test "in a random session, each change is saved or the page says that it wasn't" {
  set_time_limit(300s)
  play(random_steps(1))
}

test "in a second random session, each change is saved or the page says that it wasn't" {
  set_time_limit(300s)
  play(random_steps(2))
}
