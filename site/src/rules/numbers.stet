// Reads the numbers that the host types, in any of the page's fields.

// Reads 1000 or 1,000. A comma anywhere else may be a decimal mark, so it isn't just dropped.
pub fn whole_number(typed: Str) -> Int? {
  text = typed.trim()
  number = try text.replace(",", "").to_int()
  if text.has(',') and text != number.with_commas() { none } else { number }
}
