// Turns a file that the planner has chosen into a new site, or says why it can't.
import browser
import ../rules/ascii_grid { Refusal }
import ./shelf
import ./studio

// That's over 100 bytes for each value of the largest grid. A far larger file would hang the page.
const max_megabytes = 20

pub action open_survey(file: File) {
  queue if running

  name = Files.name(file)
  await add_site(name, file) catch refusal {
    studio.set_notice("{name} wasn't opened. {refusal.reason}")
  }
}

fn add_site(name: Str, file: File) fails Refusal {
  if Files.size(file) > max_megabytes * 1_000_000 {
    fail Refusal {
      reason: "It's over {max_megabytes} MB, which is more than 480 m by 320 m needs.",
    }
  }

  text = await Files.read_text(file)
    else fail Refusal { reason: "It couldn't be read as text. A survey has to be an ASCII grid." }

  survey = ascii_grid.read(text)
  key = shelf.add(name, survey) else fail Refusal {
    reason: "This browser has no room to save it. Removing a site may make some.",
  }

  studio.open_site(:own(key, survey))
}
