// Reads the made-up sites' save, gets what it can out of one that's damaged, and says what's lost.
import json
import ./grid { cell_count }
import ./saved { Saved, Scheme }
import ./sites { Site }

// What one reading of the save found. `loss` is none if the text was whole.
pub data Reading { saved: Saved, loss: Loss? = none }

// `sites` are known to have lost their work. The damage may leave no way to tell about the rest.
pub data Loss { sites: List<Site>, may_be_more: Bool }

// It's none if the text is damaged, and then `salvage` gets what it can.
pub fn read_whole(text: Str) -> Saved? {
  // Text that has lost the word "schemes" still reads, but as if there were no work in it.
  if text.contains(`"schemes"`) { json.try_decode<Saved>(text) } else { none }
}

// Damage may leave the text as no JSON at all, so each part is looked for by itself. The guesses
// from here on rely on how a whole save is written:
//
//     {"last_site":"prosper",…,"schemes":[["prosper",{"heights":[…],…}],["cwm_du",{…}]]}
pub fn salvage(text: Str) -> Reading {
  var saved = json.try_decode<Saved>(text.cut_text(`,"schemes"`).0 + "}") else Saved {}

  // If there are the joins between three entries, every site had work, even one whose name has
  // gone.
  had_every_site = text.split_text("}],").list().size == Site.all.size
  var lost = List<Site>()
  for site in Site.all {
    opening = "[\"{site.name}\","
    if scheme_after(opening, text) is some(scheme) {
      saved.schemes[site] = scheme
    } else if had_every_site or text.contains(opening) or ends_in_name(text, opening) {
      lost.push(site)
    }
  }

  found = saved.schemes.size + lost.size
  may_be_more = found < Site.all.size and not has_only(found, text)
  Reading { saved, loss: Loss { sites: lost, may_be_more } }
}

// A scheme has no braces inside it. Without its last one, its last number may have been cut short.
fn scheme_after(opening: Str, text: Str) -> Scheme? {
  (scheme, some(_)) = (try text.cut_text(opening).1).cut('}') else return none
  json.try_decode<Scheme>(scheme + "}")
}

// No two sites' names begin with the same letter.
fn ends_in_name(text: Str, opening: Str) -> Bool {
  last = text.cut_last('[').1 else return false
  last.size > `"`.size and opening.starts_with("[{last}")
}

// Between its commas, a site's entry has its name, three values for each cell, and two sliders.
// None of those, with its label, is near `longest_value` bytes.
const values_per_site = 1 + 3 * cell_count + 2
const longest_value = 50

// Whether the list of sites is there from end to end, with this many sites' values, give or take a
// slip. If so, no other site's work can have been cut out of it or written over.
fn has_only(sites: Int, text: Str) -> Bool {
  list = text.cut_text(`"schemes":[`).1 else return false
  values = list.split(',').list()
  (list.ends_with("]}") or list.ends_with("]]"))
    and (values.size - sites * values_per_site).abs() <= 1
    and values.all(value => value.size <= longest_value)
}

// What the planner is told.
pub fn Loss.text(self) -> Text {
  names = @sites.map(site => site.title).join(" and ")
  others = if @may_be_more { " Other sites may have lost their work too." } else { "" }
  match @sites.size {
    0 if @may_be_more => "Some of your saved work couldn't be read. A site that shows your work has kept it, but other sites may have lost theirs."
    0 => "Some of your saved work couldn't be read. A site that lost its work is shown as it was surveyed."
    1 => "Your saved work on {names} couldn't be read, so it's shown as it was surveyed.{others}"
    else =>
      "Your saved work on {names} couldn't be read, so they're shown as they were surveyed.{others}"
  }
}
