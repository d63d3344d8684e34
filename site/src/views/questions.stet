// What the page asks before it clears a planner's work.
import widgets/dialog
import ../rules/places { OwnKey }
import ../state/studio

pub fn ask_to_start_again() {
  detail = "This takes off your locks and closures, and puts the ground back as it was surveyed."
  site = studio.site
  is_sure = await dialog.confirm(
    "Start {site.title()} again?",
    detail: detail,
    accept: "Clear my work",
    is_destructive: true,
  )

  // Another tab may have removed the site while the question was open.
  if is_sure and studio.site == site { studio.start_again() }
}

pub fn ask_to_remove(site: OwnKey) {
  if await dialog.confirm(
    "Remove {site.name}?",
    detail: "This takes its survey and your work on it out of this browser. It can't be undone.",
    accept: "Remove it",
    is_destructive: true,
  ) {
    studio.remove_site(site)
  }
}
