// The start of a line that a cut interrupted, perhaps partway through a character.

import ./allowances { Allowances, arabic_symbols }
import ./symbols { Symbol, partial_size, text_of }

pub type Fragment {
  // What its whole characters count as.
  start: List<Symbol>,
  // How many of those would count if the line ended, or none if it can't end after just those.
  size_if_ended: Size?,
  // The bytes after those.
  partial: List<u8>,
  // What those bytes could come to count as, other than themselves.
  readings: List<Symbol>,
}

pub fn Fragment.new(text: [u8], allowances: Allowances) -> Fragment {
  end = text.size - partial_size(text)
  partial = text[end..]
  endings = arabic_symbols.filter(symbol => text_of([symbol]).starts_with(partial))
  start = allowances.normalize_start(text[..end])
  Fragment {
    size_if_ended: if partial.is_empty() { allowances.trimmed_size(start) } else { none },
    start,
    partial,
    readings: endings.filter_map(symbol => allowances.read(symbol, none)),
  }
}

// Returns whether more bytes could have made it a line with this key.
pub fn Fragment.could_become(self, key: [Symbol]) -> Bool {
  if @size_if_ended == key.size and @start.starts_with(key) { return true }
  if not key.starts_with(@start) { return false }

  next = key[@start.size..].first_items(@partial.size)
  text_of(next).starts_with(@partial) or (next.first() is some(symbol) and @readings.has(symbol))
}
