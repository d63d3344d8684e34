// Any site that can be worked on: a made-up one, or one from the planner's own survey.
import unicode
import ./design { Design, is_protected }
import ./exact { meter }
import ./grid { cell_meters, rows }
import ./sites { Site }
import ./survey { Corner, Datum, Survey }

// The id tells a site from an earlier one that had the same name.
pub data OwnKey { name: Text, id: Text }

pub type Place = made_up(Site) | own(key: OwnKey, survey: Survey)

pub fn Place.surveyed(self) -> Design {
  claim every cell, plot in result.plots { plot.is_locked == is_protected(cell, plot) }

  match self {
    :made_up(site) => site.surveyed()
    :own(_, survey) => survey.surveyed()
  }
}

pub fn Place.id(self) -> Str {
  match self {
    :made_up(site) => site.name
    :own(key, _) => key.id
  }
}

pub fn Place.title(self) -> Str {
  match self {
    :made_up(site) => site.title
    :own(key, _) => key.name
  }
}

// What the names of its downloads begin with.
pub fn Place.file_name(self) -> Str {
  match self {
    :made_up(site) => site.name
    :own(key, _) => key.name
  }
}

pub fn Place.datum(self) -> Datum {
  match self {
    :made_up(_) => 0
    :own(_, survey) => survey.datum
  }
}

// A made-up site's south-west corner is at 0, 0.
pub fn Place.corner(self) -> Corner {
  match self {
    :made_up(_) => Corner { west: 0, north: meter * rows * cell_meters }
    :own(_, survey) => survey.corner
  }
}

// A file's name without its ending, and with the first free number if that name is taken.
pub fn free_name(file_name: Str, keys: [OwnKey]) -> Text {
  claim not is_taken(result, keys)

  stem = unicode.trim(file_name.cut_last('.').0)
  wanted = if stem.is_empty() { "Survey" } else { stem }
  var name: Text = wanted, number = 1
  while is_taken(name, keys) {
    number += 1
    name = "{wanted} ({number})"
  }

  name
}

fn is_taken(name: Str, keys: [OwnKey]) -> Bool {
  keys.any(key => key.name == name) or Site.all.any(site => site.title == name)
}
