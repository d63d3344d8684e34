// Tells the planner that work which couldn't be saved has given way to another tab's.
import widgets/toasts

// They're probably in that other tab, so the news stays until it's dismissed.
pub fn report(title: Str) {
  toasts.show(
    "Another tab changed {title}, so your unsaved changes to it weren't kept.",
    kind: :warning,
    duration: 0s,
  )
}
