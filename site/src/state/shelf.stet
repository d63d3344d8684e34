// The planner's own sites. Each is saved under a key of its own, so that nothing that happens to
// one can touch another.
import json
import page
import ../rules/places { OwnKey, free_name }
import ../rules/saved { OwnSite, Scheme }
import ../rules/survey { Survey }
import ./clashes

pub const prefix = "regrading/site/"

// `text` is what the browser had when this tab last looked, and `site` is none if that's damaged.
// A change that the browser had no room for is only in `site`.
data Entry { text: Text, site: OwnSite?, is_unsaved: Bool = false }

var entries: Map<OwnKey, Entry> = stored_entries(Map())

pub live listed = @entries.keys().filter(key => find(key) is not none).sorted_by(key => key.name)
pub live damaged = @entries.keys().filter(key => find(key) is none)
pub live has_unsaved = @entries.any((_, entry) => entry.is_unsaved)

pub fn find(key: OwnKey) -> OwnSite? { @entries.get(key)?.site }

// The name is in the key, where it outlasts any damage to the site.
fn storage_key(key: OwnKey) -> Text { "{prefix}{key.id}/{key.name}" }

fn stored_keys() -> List<OwnKey> {
  Storage.keys(:local).filter_map(text => {
    (id, name) = (try text.strip_prefix(prefix)).cut('/')
    OwnKey { id, name: try name }
  })
}

fn stored_entries(known: Map<OwnKey, Entry>) -> Map<OwnKey, Entry> {
  var found = Map<OwnKey, Entry>()
  for key in stored_keys() {
    text = Storage.get(:local, storage_key(key)) else continue
    found[key] = if known.get(key) is some(entry) and entry.text == text {
      entry
    } else {
      Entry { text, site: json.try_decode<OwnSite>(text) }
    }
  }

  found
}

pub fn read_again() {
  found = stored_entries(@entries)
  for key, entry in @entries {
    if entry.is_unsaved and found.get(key)?.is_unsaved == false { clashes.report(key.name) }
  }

  @entries = found
}

// It's none if the browser has no room, and then nothing has changed.
pub fn add(file_name: Str, survey: Survey) -> OwnKey? {
  key = OwnKey { name: free_name(file_name, stored_keys()), id: page.uuid() }
  site = OwnSite { survey, scheme: Scheme(survey.surveyed()) }
  text = json.encode(site)
  if not Storage.set(:local, storage_key(key), text) { return none }
  @entries[key] = Entry { text, site }
  key
}

// Returns false if the browser refuses.
pub fn remove(key: OwnKey) -> Bool {
  claim before Storage.set(_, written, _) { written == storage_key(key) }

  if not Storage.set(:local, storage_key(key), none) { return false }
  @entries.swap_remove(key)
  true
}

// Refuses a scheme that wasn't made from the one that's saved now, or whose site has gone.
pub fn replace(key: OwnKey, base: Scheme, next: Scheme) -> Bool {
  read_again()
  edit entry = @entries.get(key) else return false
  edit site = entry.site else return false
  if not site.replace(base, next) { return false }
  entry.is_unsaved = true
  true
}

// What there's still no room for stays on the page, to be tried again.
pub fn save_changes() {
  if not @has_unsaved { return }
  read_again()
  for key, edit entry in @entries {
    if not entry.is_unsaved { continue }
    text = json.encode(entry.site else continue)
    if Storage.set_if_unchanged(:local, storage_key(key), entry.text, text) {
      (entry.text, entry.is_unsaved) = (text, false)
    }
  }
}
