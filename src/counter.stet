// Reads what a solver prints for a pass's number, on a `name=value` line or in a row.
import ./pass { PassNumber }

// As in 12, 0012 or 1,200.
pub fn number(text: Str) -> PassNumber? {
  if text.has(',') { grouped_number(text) } else { PassNumber.of(try text.to_int()) }
}

// Returns none unless the number has its commas in just the usual places, and no padding.
pub fn grouped_number(text: Str) -> PassNumber? {
  whole = try text.replace(",", "").to_int()
  if whole.with_commas() == text { PassNumber.of(whole) } else { none }
}

// Fortran prints stars for a number that doesn't fit.
pub fn is_stars(text: Str) -> Bool { not text.is_empty() and text.trim_chars("*").is_empty() }
