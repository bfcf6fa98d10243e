// What the sheets, hut.json and the command line share: how a mistake is told, and how a price has
// to be written.

// A mistake in an input file, in words for the person who can mend it.
pub data Invalid { message: Text }

// A decimal's reader lets extra zeros through, so it would take 14.000 or 14,000 for 14 euros.
pub fn has_third_place(written: Str) -> Bool {
  (_, some(places)) = written.replace(",", ".").cut('.') else return false
  places.size >= 3 and places.bytes.all(byte => byte.is_digit())
}

pub fn check_price(name: Str, written: Str) {
  if has_third_place(written) {
    fail Invalid { message: "{name}: {written} has over 2 decimal places, or a mark for thousands" }
  }
}
