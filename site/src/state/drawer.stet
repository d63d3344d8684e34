// The planner's work on the made-up sites, and their last choice of site, which share one key.
import json
import storage
import ../rules/places { Place }
import ../rules/saved { Saved, Scheme, salvage }
import ../rules/sites { Site }
import ./clashes

pub const key = "regrading"

// It's only read, since a slot whose change has been refused can't merge that with another tab's.
live slot = storage.slot(key, Saved {}, from_text: salvage)

// What the browser had when this tab last looked.
var stored: Saved = @slot.value

// The same, with any changes that the browser had no room for.
pub var wanted: Saved = @stored

var is_dismissed = false

pub live lost_work = @stored.lost
pub live shows_warning = @wanted != @stored and not @is_dismissed

pub fn dismiss_warning() { @is_dismissed = true }

pub fn read_again() {
  @slot.read_again()
  if @slot.value == @stored { return }
  for site in @wanted.catch_up(@stored, @slot.value) { clashes.report(site.title) }
  @stored = @slot.value
}

pub fn choose(site: Place) {
  read_again()
  @wanted.choose(site)
  @wanted.lost = none
}

// Refuses a scheme that wasn't made from the site's latest.
pub fn replace(site: Site, base: Scheme, next: Scheme) -> Bool {
  read_again()
  if not @wanted.replace(site, base, next) { return false }
  @wanted.lost = none
  true
}

// What there's still no room for stays on the page, to be tried again.
pub fn save_changes() {
  read_again()
  if @wanted == @stored { return }

  // What couldn't be read is set aside before it's written over.
  if @lost_work is not none {
    _ = Storage.set(:local, "{key}.unread", Storage.get(:local, key))
  }

  if Storage.set(:local, key, json.encode(@wanted)) {
    @wanted.lost = none
    @stored = @wanted
  } else {
    @is_dismissed = false
  }
}
