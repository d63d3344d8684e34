// A slider under its label, with `reading` to say where it is. A slider that also moves by itself
// is `is_quiet`, so that a screen reader doesn't announce each step.
pub view Slider(label: Str, reading: Str, is_quiet: Bool = false, ...input) {
  announcing: Literal? = if is_quiet { "off" } else { none }

  <label>
    <span>{label} <output aria-live={announcing}>{reading}</output></span>
    <input type="range" aria-label={label} .../>
  </label>
}
