// The seven colors of a flash, and how their brightness is counted.

pub table Color | label: Str | paint: Literal {
  red           | "Red"      | "#ff3b47"
  orange        | "Orange"   | "#ff8f26"
  yellow        | "Yellow"   | "#ffe438"
  green         | "Green"    | "#35e66e"
  blue          | "Blue"     | "#25bcff"
  indigo        | "Indigo"   | "#5f6dff"
  violet        | "Violet"   | "#c457ff"
}

// Each color starts with this much light. It's counted in whole units, so that rounding can
// neither make any nor lose any.
pub const full_brightness = 1_000_000

pub type Brightness = Int where 0 <= it <= full_brightness
