import ../rules/earthworks { units_per_cubic_meter }

// Rounds to a whole cubic meter, but never passes a little earth off as none.
pub fn cubic_meters(volume: Int) -> Text {
  if 0 < volume < units_per_cubic_meter { return "< 1 m³" }
  "{((volume + units_per_cubic_meter / 2) / units_per_cubic_meter).with_commas()} m³"
}

expect [0, 99, 149, 1234_50].map(cubic_meters) == ["0 m³", "< 1 m³", "1 m³", "1,235 m³"]
