import test_tabs { BrowserTab, css }
import vectors { vec2 }
import ../picture/outlines { cell_under, middle_of }
import ../picture/relief { Point }
import ../planner { open_as_saved }
import ../rules/earthworks { Earthworks }
import ../rules/designs { best_plan, eased_and_fenced }
import ../rules/grid { neighbors }
import ../rules/plan { Haul }
import ../rules/schedule { square_of }

// The cells that a path of M, Q and L commands passes over, in order.
fn cells_under(path: Str) -> List<Cell> {
  var cells = List<Cell>(), pen = vec2(0.0, 0.0)
  for command in path.replace("Q", ",Q").replace("L", ",L").split(',') {
    points = points_in(command)
    (bend, end) = (points[0], points[points.size - 1])
    if command.starts_with("M") { pen = end }

    // None of these is at a piece's very end, which may be a corner that four cells share.
    for tenth in 0..10 {
      along = (F64(tenth) + 0.5) / 10.0
      cell = cell_under(pen.mix(bend, along).mix(bend.mix(end, along), along))
      if cells.last() != cell { cells.push(cell) }
    }

    pen = end
  }

  cells
}

fn points_in(command: Str) -> List<Point> {
  numbers = command.bytes[1..].utf8_lossy()
    .split(' ')
    .list()
    .map(it => it.to_float() else panic("not a number"))
  List.filled_by(numbers.size / 2, i => vec2(numbers[2 * i], numbers[2 * i + 1]))
}

type Turn = Int where 0 <= it < 8

test "a route's curve passes over its cells and no others" (start: Cell, turns: [Turn]) {
  var route: List<Cell> = [start]
  for turn in turns {
    choices = neighbors[route[route.size - 1]]
    route.push(choices[turn % choices.size])
  }

  expect cells_under(curve_along(route)) == route
}

// An arrow is a road with trucks on it.
fn drawn_routes(tab: BrowserTab, group: Str) -> List<List<Cell>> {
  List.filled_by(tab.count(css("{group} .road")), i => {
    road = tab.attribute(css("{group} .road:nth-child({2 * i + 1})"), "d")
    expect tab.attribute(css("{group} .trucks:nth-child({2 * i + 2})"), "d") == road
    cells_under(road else "")
  })
}

fn line_name(haul: Haul) -> Text {
  "{square_of(haul.from()).name()} to {square_of(haul.to()).name()}"
}

test "each line's arrow follows its busiest route, and none is drawn over closed ground"
    with test_tabs {
  set_time_limit(120s)
  design = eased_and_fenced(:prosper)
  by_line = best_plan(Earthworks(design, 10)).hauls.group_by(line_name)
  tab = open_as_saved(:prosper, design)
  tab.click("Cut, fill and hauls")
  drawn = drawn_routes(tab, ".hauls")
  expect drawn.size > 50 and drawn.size == by_line.size
  expect drawn.all(route => route.all(cell => not design.plots[cell].is_closed))
  for _, hauls in by_line {
    most = hauls.map(haul => haul.volume).max()
    expect hauls.any(haul => most == haul.volume and drawn.has(haul.route))
  }

  // Tracing a line shows all of its routes.
  for name in tab.texts(css(".row-link"))[..3] {
    tab.click(name)
    expect by_line.get(name)?.map(haul => haul.route) == drawn_routes(tab, ".traced")
  }
}
