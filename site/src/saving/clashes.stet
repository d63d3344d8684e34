// Tells the planner that their work has given way to another tab's.
import widgets/toasts

// The change that they've just made was to a site that had moved on.
pub fn report_last_change() {
  toasts.show(
    "Another tab changed this site first, so your last change wasn't kept.",
    kind: :warning,
  )
}

// This work was waiting for room. They're probably in the other tab, so the news stays until it's
// dismissed.
pub fn report_unsaved(title: Str) {
  toasts.show(
    "Another tab changed {title}, so your unsaved changes to it weren't kept.",
    kind: :warning,
    duration: 0s,
  )
}
