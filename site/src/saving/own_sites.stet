// The store for the planner's own sites. Each has a key of its own, so that nothing that happens to
// one can touch another.
import json
import page
import ../rules/places { OwnKey, free_name }
import ../rules/saved { OwnSite, Scheme }
import ../rules/survey { Survey }
import ./clashes

pub const prefix = "regrading/site/"

// `text` is what the browser had when this tab last looked, and `stored` is what was read from it,
// or none if it's damaged. `unsaved` is the site as this tab has changed it, until the browser has
// had room for that.
data Entry { text: Text, stored: OwnSite?, unsaved: OwnSite? = none }

var entries: Map<OwnKey, Entry> = stored_entries(Map())

pub live listed = @entries.keys().filter(key => is_readable(key)).sorted_by(key => key.name)
pub live damaged = @entries.keys().filter(key => not is_readable(key))
pub live has_unsaved = @entries.any((_, entry) => entry.unsaved is not none)

fn is_readable(key: OwnKey) -> Bool { @entries.get(key)?.stored is not none }

pub fn latest(key: OwnKey) -> OwnSite? {
  entry = try @entries.get(key)
  entry.unsaved else try entry.stored
}

// The name is in the key, where it outlasts any damage to the site.
fn storage_key(key: OwnKey) -> Text { "{prefix}{key.id}/{key.name}" }

fn stored_keys() -> List<OwnKey> {
  Storage.keys(:local).filter_map(text => {
    (id, name) = (try text.strip_prefix(prefix)).cut('/')
    OwnKey { id, name: try name }
  })
}

fn stored_entries(known: Map<OwnKey, Entry>) -> Map<OwnKey, Entry> {
  var found = Map<OwnKey, Entry>()
  for key in stored_keys() {
    text = Storage.get(:local, storage_key(key)) else continue
    found[key] = if known.get(key) is some(entry) and entry.text == text {
      entry
    } else {
      Entry { text, stored: json.try_decode<OwnSite>(text) }
    }
  }

  found
}

// Unsaved work on a site is given up if another tab has changed or removed it.
pub fn read_again() {
  found = stored_entries(@entries)
  for key, entry in @entries {
    theirs = found.get(key) else continue
    if entry.unsaved is not none and theirs.text != entry.text { clashes.report_unsaved(key.name) }
  }

  @entries = found
}

// Refuses a scheme that wasn't made from the site's latest, or whose site has gone.
pub fn take_change(key: OwnKey, base: Scheme, next: Scheme) -> Bool {
  read_again()
  var changed = latest(key) else return false
  if not changed.replace(base, next) { return false }
  @entries[key].unsaved = changed
  true
}

pub fn write_unsaved() {
  if not @has_unsaved { return }
  read_again()
  for key, edit entry in @entries {
    written = json.encode(entry.unsaved else continue)
    if Storage.set_if_unchanged(:local, storage_key(key), entry.text, written) {
      (entry.text, entry.stored) = (written, entry.unsaved.take())
    }
  }
}

// It's none if the browser has no room, and then nothing has changed.
pub fn add(file_name: Str, survey: Survey) -> OwnKey? {
  key = OwnKey { name: free_name(file_name, stored_keys()), id: page.uuid() }
  site = OwnSite { survey, scheme: Scheme(survey.surveyed()) }
  text = json.encode(site)
  if not Storage.set(:local, storage_key(key), text) { return none }
  @entries[key] = Entry { text, stored: site }
  key
}

// Returns false if the browser refuses.
pub fn remove(key: OwnKey) -> Bool {
  claim before Storage.set(_, written, _) { written == storage_key(key) }

  if not Storage.set(:local, storage_key(key), none) { return false }
  @entries.swap_remove(key)
  true
}
