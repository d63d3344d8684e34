import test_tabs { BrowserTab, open_tab, wait }
import ../planner { change_at, paint, point, small_job, text_of, work_shown }

with test_tabs

fn expect_saved(tab: BrowserTab, make_change: fn()) {
  before = work_shown(tab)
  make_change()
  after = work_shown(tab)
  expect after != before
  tab.reload()
  expect work_shown(tab) == after
}

test "each kind of change is saved by itself, with no later one to save it" {
  set_time_limit(120s)
  tab = small_job()
  expect_saved(tab, () => tab.click("Undo"))
  paint(tab, "Raise", [(13, 26)])
  tab.click("Undo")
  expect_saved(tab, () => tab.click("Redo"))
  expect_saved(tab, () => tab.type("Steepest allowed", "2"))
  expect_saved(tab, () => tab.type("Lost in compaction", "22"))
  expect_saved(tab, () => paint(tab, "Lock", [(9, 9)]))
  expect_saved(tab, () => paint(tab, "Close", [(30, 20)]))
  expect_saved(tab, () => tab.click("Ease slopes"))
  expect_saved(tab, () => tab.click("Balance earth"))
  tab.click("Start again")
  expect_saved(tab, () => tab.click("Clear my work"))
}

test "Undo keeps the last 100 steps" {
  set_time_limit(300s)
  tab = open_tab("/")
  tab.type("Width", "0")
  paint(tab, "Lower", [(9, 9)])
  for column in 3..=12 {
    point(tab, column, 26)
    for _ in 0..10 {
      tab.pointer_down()
      tab.pointer_up()
    }
  }

  for _ in 0..100 { tab.click("Undo") }
  expect tab.is_disabled("Undo") and text_of(tab, ".dug .amount") == "100 m³"
  expect change_at(tab, 3, 26) == "Unchanged" and change_at(tab, 9, 9) == "Cut 1.00 m"
}

test "a stroke that isn't finished isn't saved" {
  tab = open_tab("/")
  point(tab, 15, 13)
  tab.pointer_down()
  expect text_of(tab, "#change") == "Cut 1.00 m"
  expect change_at(open_tab("/"), 15, 13) == "Unchanged"
}

test "a lock from another tab stops a stroke that's digging the same cell" {
  (digger, locker) = (open_tab("/"), open_tab("/"))
  point(digger, 15, 13)
  digger.pointer_down()
  expect text_of(digger, "#change") == "Cut 1.00 m"
  paint(locker, "Lock", [(15, 13)])
  wait(1s)
  digger.pointer_up()
  paint(digger, "Lower", [(15, 13)])
  for tab in [digger, locker] { expect change_at(tab, 15, 13) == "Unchanged" }
}

test "another tab's work on another site doesn't stop a stroke" {
  (digger, other) = (open_tab("/"), open_tab("/"))
  other.type("Site", "Cwm Du")
  point(digger, 15, 13)
  digger.pointer_down()
  paint(other, "Raise", [(15, 13)])
  digger.pointer_up()
  expect change_at(digger, 15, 13) == "Cut 1.00 m" and change_at(other, 15, 13) == "Fill 1.00 m"
}

test "another tab's slider doesn't take away this one's Undo" {
  (tab, other) = (open_tab("/"), open_tab("/"))
  paint(tab, "Lower", [(9, 9)])
  tab.click("Start again")
  tab.click("Clear my work")
  other.type("Lost in compaction", "20")
  expect tab.is_enabled("Undo")
  tab.click("Undo")
  expect change_at(tab, 9, 9) == "Cut 1.00 m"
}

test "whatever another tab saves, a stroke and its history last unless the ground changes" {
  set_time_limit(120s)
  (field, choice) =
    each(("Site", "Cwm Du"), ("Steepest allowed", "2"), ("Lost in compaction", "22"))
  (tab, other) = (open_tab("/"), open_tab("/"))
  paint(tab, "Lower", [(30, 9)])
  point(tab, 9, 9)
  tab.pointer_down()
  other.type(field, choice)
  tab.pointer_up()
  expect change_at(tab, 9, 9) == "Cut 1.00 m"
  if field != "Site" {
    expect tab.value(field) == choice and work_shown(tab) == work_shown(other)
  }

  for _ in 0..2 { tab.click("Undo") }
  expect change_at(tab, 30, 9) == "Unchanged"
}
