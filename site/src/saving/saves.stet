// How a planner's work gets into the browser's storage, and how other tabs' work gets out of it.
//
// There are two stores, made_up_sites and own_sites, and only this file picks between them. Each
// knows the `text` that it last saw in the browser, what was `stored` in that, and any work that's
// still `unsaved`. When the studio finishes a change, such as a stroke, it calls `keep`:
//
// 1. The site's store does `read_again`, in case it has missed another tab's work.
// 2. Its `take_change` makes the change unsaved work, unless another tab changed the site first.
// 3. Both stores do `write_unsaved`. Whatever the browser refuses stays unsaved, until next time.
import storage
import ../rules/places { OwnKey, Place }
import ../rules/saved { Scheme }
import ../rules/sites { Site }
import ../rules/survey { Survey }
import ./clashes
import ./made_up_sites
import ./own_sites

pub fn find_site(id: Str) -> Place? {
  if Site.from_name(id) is some(made_up) { return :made_up(made_up) }
  key = try own_sites.listed.first_where(it => it.id == id)
  :own(key, (try own_sites.latest(key)).survey)
}

// The site that any tab chose last.
pub fn last_chosen() -> Place {
  saved = made_up_sites.latest
  find_site(saved.last_own_site else "") else :made_up(saved.last_site)
}

// The latest work on a site, whether or not it's been written. It's none if the site has gone.
pub fn scheme_on(site: Place) -> Scheme? {
  match site {
    :made_up(made_up) => made_up_sites.latest.scheme_for(made_up)
    :own(key, _) => own_sites.latest(key)?.scheme
  }
}

// Whether a site that has gone is still in the browser, but can't be read.
pub fn is_damaged(site: Place) -> Bool { own_sites.damaged.any(key => key.id == site.id()) }

// Keeps `next`, which was made from `base`. Returns false if another tab has changed or removed the
// site since then. A change that's only waiting for room counts as kept.
pub fn keep(site: Place, base: Scheme, next: Scheme) -> Bool {
  is_kept = match site {
    :made_up(made_up) => made_up_sites.take_change(made_up, base, next)
    :own(key, _) => own_sites.take_change(key, base, next)
  }

  write_unsaved()
  if not is_kept and scheme_on(site) is not none { clashes.report_last_change() }
  is_kept
}

// Whichever kind of site it is, the choice is saved with the made-up sites.
pub fn choose(site: Place) {
  own_sites.read_again()
  made_up_sites.take_choice(site)
  write_unsaved()
}

// It's none if the browser has no room, and then nothing has changed.
pub fn add(file_name: Str, survey: Survey) -> Place? {
  :own(try own_sites.add(file_name, survey), survey)
}

// Returns false if the browser refuses.
pub fn remove(key: OwnKey) -> Bool {
  if not own_sites.remove(key) { return false }
  write_unsaved()
  true
}

// There may be room by now for work on any site that the browser refused earlier.
fn write_unsaved() {
  made_up_sites.write_unsaved()
  own_sites.write_unsaved()
}

// Takes in what other tabs save, and then runs `on.outside_change`.
pub helper watch(on.outside_change) {
  live made_up = storage.watch(made_up_sites.key, on.outside_change: take_in())
  live own = storage.watch(own_sites.prefix, on.outside_change: take_in())

  fn take_in() {
    made_up_sites.read_again()
    own_sites.read_again()
    on.outside_change()
  }
}
