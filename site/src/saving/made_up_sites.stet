// The store for work on the made-up sites, and for the last choice of site, which share one key.
import json
import storage
import ../rules/places { Place }
import ../rules/salvage { Reading, read_whole, salvage }
import ../rules/saved { Saved, Scheme }
import ../rules/sites { Site }
import ./clashes

pub const key = "regrading"

// It's only read, since a slot whose change has been refused can't merge that with another tab's.
live slot = storage.slot(key, Saved {}, from_text: read_whole)

// `text` is what the browser had when this tab last looked, and `stored` is what was read from it.
var text: Text? = Storage.get(:local, key)
var stored: Reading = reading()

// The save as this tab has changed it, until the browser has had room for that.
var unsaved: Saved? = none
var is_dismissed = false

pub live latest: Saved = @unsaved else @stored.saved
pub live loss = @stored.loss
pub live shows_warning = @unsaved is not none and not @is_dismissed

pub fn dismiss_warning() { @is_dismissed = true }

fn reading() -> Reading {
  if @slot.is_unreadable and @text is some(damaged) { return salvage(damaged) }
  Reading { saved: @slot.value }
}

// Unsaved work outlasts another tab's save, except on a site that both have changed.
pub fn read_again() {
  found = Storage.get(:local, key)
  if found == @text { return }
  @text = found
  @slot.read_again()
  theirs = reading()
  if theirs == @stored { return }

  if @unsaved.take() is some(ours) {
    var merged = ours
    for site in merged.catch_up(@stored.saved, theirs.saved) { clashes.report_unsaved(site.title) }
    if merged != theirs.saved { @unsaved = merged }
  }

  @stored = theirs
}

pub fn take_choice(site: Place) {
  read_again()
  var changed = @latest
  changed.choose(site)
  set_unsaved(changed)
}

// Refuses a scheme that wasn't made from the site's latest.
pub fn take_change(site: Site, base: Scheme, next: Scheme) -> Bool {
  read_again()
  var changed = @latest
  if not changed.replace(site, base, next) { return false }
  set_unsaved(changed)
  true
}

// A damaged save is written afresh, even if the change leaves the work as it was.
fn set_unsaved(take changed: Saved) {
  @unsaved = if changed == @stored.saved and @loss is none { none } else { changed }
}

pub fn write_unsaved() {
  read_again()
  saved = @unsaved else return

  // What couldn't be read is set aside before it's written over.
  if @loss is not none { _ = Storage.set(:local, "{key}.unread", @text) }

  written = json.encode(saved)
  if Storage.set(:local, key, written) {
    (@text, @stored, @unsaved) = (written, Reading { saved }, none)
  } else {
    @is_dismissed = false
  }
}
