// The colors and lettering that the pictures share with the legend and the logbook.
import ../rules/chart { Height }

pub const ink = "#2b2a33"
pub const paper = "#f6eedb"

pub const night = "#131c33"
pub const gold = "#ffd24d"

pub const serif =
  `"Iowan Old Style", "Palatino Linotype", Palatino, Georgia, "Liberation Serif", serif`

pub table tint(height: Height) -> Literal {
  0 => "#a5cddb"
  1 => "#74a97c"
  2 => "#9fc284"
  3 => "#cbd996"
  4 => "#f3e9ad"
  5 => "#efc985"
  6 => "#de9f66"
  7 => "#bf7657"
  8 => "#87586a"
  9 => "#fdfbf7"
}

// A color that can be read on a height's tint.
pub fn ink_on(height: Height) -> Literal {
  if height == 8 { "#ffffff" } else { "#2b2a33" }
}
