import test_tabs { BrowserTab, TestColor, css, open_tab, wait }
import ../planner { open_as_saved, own_site, saved_scheme, text_of }
import ../rules/brush { Tool }
import ../rules/grid { cell_at }
import ../rules/sites { Site }
import ../rules/surveys { cone, grid_file, tip }

with test_tabs

// Where a point is on the board, in pixels. Its height is above the least that the site may be
// designed to.
fn seen(tab: BrowserTab, at: Point, height: F64, degrees: Int = 24) -> Point {
  Camera(degrees).project(at, height).scale(tab.bounding_box(css(".board")).width / 480.0)
}

// A point just under the top of Blackrigg's great tip.
fn summit(tab: BrowserTab, degrees: Int = 24) -> Point {
  seen(tab, vec2(155.0, 135.0), 57.0, degrees: degrees)
}

fn summit_color(tab: BrowserTab) -> TestColor {
  tab.color_at(css("#model"), summit(tab).x, summit(tab).y)
}

test "the tip is red until it's eased, and playing the change goes from gray to green" {
  set_time_limit(120s)
  tab = open_tab("/")
  tab.set_frame_rate(2)
  tab.click("Open the model")
  expect summit_color(tab).r > summit_color(tab).g + 30
  tab.click("Ease slopes")
  finished = summit_color(tab)
  expect finished.g > finished.r

  tab.click("Play the change")
  expect 0 < summit_color(tab).r - summit_color(tab).g < 10
  wait(5s)
  expect summit_color(tab) == finished
}

test "the model can be turned and painted on, which shows the whole design again" {
  tab = open_tab("/")
  tab.click("3D model")
  tab.type("Turn", "-120")
  tab.point_at(css(".board"), summit(tab, -120).x, summit(tab, -120).y)
  for _ in 0..2 {
    tab.pointer_down()
    tab.pointer_up()
    expect tab.value("Survey to design") == "100"
    tab.press_in("Survey to design", "left")
    expect tab.value("Survey to design") == "99"
  }

  expect text_of(tab, ".readout strong, #change") == "D4 · Spoil | Cut 2.00 m"
}

test "ground that's locked and closed on the model is marked there" {
  tab = open_tab("/")
  tab.click("3D model")
  before = summit_color(tab)
  dab_summit(tab, "Lock")
  expect summit_color(tab).r < before.r - 15 and summit_color(tab).b < summit_color(tab).r
  expect summit_color(tab).b <= summit_color(tab).g

  // The summit is too steep, so it stays red as it turns purple.
  dab_summit(tab, "Close")
  expect summit_color(tab).r > summit_color(tab).b > summit_color(tab).g + 15
}

test "the key has tints for the model, and patterns for the maps" {
  tab = open_tab("/")
  expect tab.count(css(".key")) == 1 and tab.count(css(".key.tinted")) == 0
  tab.click("3D model")
  expect tab.count(css(".key.tinted")) == 1
}

fn dab_summit(tab: BrowserTab, tool: Str) {
  tab.click(tool)
  tab.point_at(css(".board"), summit(tab).x, summit(tab).y)
  tab.pointer_down()
  tab.pointer_up()
}

fn point_on_model(tab: BrowserTab, cell: Cell, degrees: Int) {
  meters = F64(Site.blackrigg.surveyed().plots[cell].surveyed - 20) / 100.0
  at = seen(tab, middle_of(cell), meters, degrees: degrees)
  tab.point_at(css(".board"), at.x, at.y)
}

// Raises two far corners of the site in one stroke, which goes from one to the other through the
// sky.
fn raise_by_way_of_sky(degrees: Int, pause: Duration) -> BrowserTab {
  tab = open_tab("/")
  tab.click("3D model")
  for (field, choice) in [("Turn", "{degrees}"), ("Width", "0")] { tab.type(field, choice) }
  tab.click("Raise")
  point_on_model(tab, cell_at(2, 27), degrees)
  tab.pointer_down()
  tab.point_at(css(".board"), 8.0, 8.0)
  wait(pause)
  point_on_model(tab, cell_at(45, 17), degrees)
  tab.pointer_up()
  tab
}

test "a drag that leaves the model and comes back doesn't paint a line across it" {
  expect text_of(raise_by_way_of_sky(24, 0s), ".needed .amount") == "200 m³"
}

test "the brush does nothing while it's off the model, however long that is, from any side" {
  set_time_limit(120s)
  tab = raise_by_way_of_sky(each(0, 24, 180), each(0s, 1s))
  rises =
    saved_scheme(tab, :blackrigg).design_on(:made_up(:blackrigg)).plots.map(plot => plot.rise())
  expect rises[cell_at(2, 27)] == 100 and rises[cell_at(45, 17)] == 100 and rises.sum() == 200

  // It's still one stroke.
  tab.click("Undo")
  expect tab.is_disabled("Undo")
}

// There's something for every tool to do along row 26: a bump, a lock and a closure.
fn model_with_marks() -> BrowserTab {
  var design = Site.blackrigg.surveyed(), heights = design.heights()
  heights[cell_at(5, 26)] += 50
  design.reshape(heights)
  design.set_locked(cell_at(6, 26), true)
  design.set_closed(cell_at(7, 26), true)
  tab = open_as_saved(:blackrigg, design)
  tab.click("3D model")
  tab
}

test "with any tool, a stroke from the sky does what one from its first ground would" {
  set_time_limit(180s)
  tab = model_with_marks()
  before = saved_scheme(tab, :blackrigg)
  for tool in Tool.all {
    tab.press_in(css(".board"), "{Int(tool) + 1}")
    var results = [copy before, copy before]
    for i, begins_in_sky in [true, false] {
      // The brush rests on the summit, whose height and place have no part in the stroke.
      point_on_model(tab, cell_at(15, 13), 24)
      if begins_in_sky {
        tab.point_at(css(".board"), 8.0, 8.0)
        tab.pointer_down()
        wait(1s)
      }

      point_on_model(tab, cell_at(3, 26), 24)
      if not begins_in_sky { tab.pointer_down() }
      point_on_model(tab, cell_at(9, 26), 24)
      tab.pointer_up()
      results[i] = saved_scheme(tab, :blackrigg)
      expect tab.is_enabled("Undo")
      tab.click("Undo")
      expect tab.is_disabled("Undo")
    }

    expect results[0] == results[1] and results[0] != before
  }
}

// A finger doesn't hover, so nothing comes before its press to say that it's off the ground.
test "a finger that's held in the sky paints nothing until it reaches the ground" {
  tab = open_tab("/")
  tab.click("3D model")
  tab.type("Width", "0")
  tab.finger_down(css(".board"), 8.0, 8.0)
  wait(1s)
  expect text_of(tab, ".dug .amount") == "0 m³"
  tab.finger_move(css(".board"), summit(tab).x, summit(tab).y)
  tab.finger_up()
  expect text_of(tab, ".readout strong, #change") == "D4 · Spoil | Cut 1.00 m"
}

test "the model of a high site shows its cone, which can be pointed at" {
  set_time_limit(120s)
  tab = own_site("cone.asc", cone())
  tab.click("3D model")
  (peak, plain) = (seen(tab, vec2(245.0, 165.0), 62.0), seen(tab, vec2(105.0, 165.0), 37.0))
  (red, gray) =
    (tab.color_at(css("#model"), peak.x, peak.y), tab.color_at(css("#model"), plain.x, plain.y))
  expect red.r > red.g + 30 and gray.a == 255 and gray.r < gray.g + 10
  tab.point_at(css(".board"), peak.x, peak.y)
  expect text_of(tab, ".readout strong, #height") == "G5 · Ground | Height 437.91 m"
}

test "the model is blank off site, and has sides where the site ends" {
  tab = own_site("tip.asc", tip)
  tab.click("3D model")
  side = seen(tab, vec2(25.0, 38.0), 20.0)
  expect tab.color_at(css("#model"), side.x, side.y) == TestColor { r: 128, g: 100, b: 74, a: 255 }
  for height in [0.0, 48.0] {
    beyond = seen(tab, vec2(240.0, 160.0), height)
    expect tab.color_at(css("#model"), beyond.x, beyond.y).a == 0
  }
}

test "a stroke that begins in the model's blank part paints the ground that it reaches" {
  set_time_limit(180s)
  (tool, is_cut) = each(("Level", true), ("Raise", false))
  tab = own_site("ramp.asc", grid_file(48, 32, 10, (x, _) => {
    if x < 10 { "-9999" } else { "{2500 + x * 5}e-1" }
  }))

  for button in [tool, "3D model"] { tab.click(button) }
  for (field, choice) in [("Turn", "0"), ("Width", "2")] { tab.type(field, choice) }
  board = tab.bounding_box(css(".board"))
  tab.point_at(css(".board"), 8.0, 8.0)
  tab.pointer_down()
  tab.pointer_up()
  expect tab.is_disabled("Undo")

  for fortieths in 5..=24 {
    tab.point_at(css(".board"), board.width * F64(fortieths) / 40.0, board.height * 0.4)
    if fortieths == 5 { tab.pointer_down() }
  }

  tab.pointer_up()
  expect text_of(tab, "#change").starts_with(if is_cut { "Cut" } else { "Fill" })
  expect (text_of(tab, ".dug .amount") != "0 m³") == is_cut
  tab.click("Undo")
  wait(1s)
  expect tab.is_visible("Nothing moved yet") and tab.is_disabled("Undo")
}
