// Turns a file that the planner has chosen into a new site, or into a design for the one that's
// showing, or says why it can't.
import browser
import ../rules/ascii_grid { Refusal }
import ../rules/overlay { Tally }
import ../rules/places { Place }
import ../saving/saves
import ./studio

// That's over 100 bytes for each value of the largest grid. A far larger file would hang the page.
const max_megabytes = 20

pub action open_survey(file: File) {
  queue if running

  name = Files.name(file)
  await add_site(name, file) catch refusal { show_refusal(name, refusal) }
}

// `site` is the one that was showing when the file was chosen.
pub action open_design(file: File, site: Place) {
  queue if running

  name = Files.name(file)
  await lay_design(name, file, site) catch refusal { show_refusal(name, refusal) }
}

fn show_refusal(name: Str, refusal: Refusal) {
  studio.set_notice("{name} wasn't opened. {refusal.reason}")
}

fn text_in(file: File, kind: Str) -> Text fails Refusal {
  if Files.size(file) > max_megabytes * 1_000_000 {
    fail Refusal {
      reason: "It's over {max_megabytes} MB, which is more than 480 m by 320 m needs.",
    }
  }

  await Files.read_text(file)
    else fail Refusal { reason: "It couldn't be read as text. A {kind} has to be an ASCII grid." }
}

fn add_site(name: Str, file: File) fails Refusal {
  survey = ascii_grid.read_survey(await text_in(file, "survey"))
  site = saves.add(name, survey) else fail Refusal {
    reason: "This browser has no room to save it. Removing a site may make some.",
  }

  studio.open_site(site)
}

fn lay_design(name: Str, file: File, site: Place) fails Refusal {
  text = await text_in(file, "design")
  if studio.site != site {
    fail Refusal { reason: "It was chosen for {site.title()}, which is no longer showing." }
  }

  overlay = ascii_grid.read_design(text, site)

  // If this change isn't kept, what was said of an earlier file mustn't pass for its outcome.
  studio.set_notice(none)
  if studio.lay(overlay) is some(tally) { studio.set_notice(outcome(name, tally)) }
}

fn outcome(name: Str, tally: Tally) -> Text {
  changed = if tally.changed == 0 { "no cells" } else { tally.changed.with_noun("cell", "cells") }
  kept = tally.locked.with_noun("locked cell kept its height", "locked cells kept their heights")
  "{name} changed {changed}." + if tally.locked == 0 { "" } else { " {kept}." }
}
