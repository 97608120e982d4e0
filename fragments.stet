// The start of a line that a cut interrupted, perhaps partway through a character.

import ./allowances { Allowances, arabic_symbols, size_of_normal_form }
import ./symbols {
  Symbol, bytes_for, partial_size, partial_size_of, text_of, written, written_joins,
}

pub type Fragment {
  // What its whole characters count as, and how many of those would count if the line ended.
  start: List<Symbol>,
  size_if_ended: Size,
  // The bytes after those characters.
  partial: List<u8>,
  // What an allowance could make of a character that begins with those bytes. None means that it
  // would be ignored.
  readings: List<Symbol?>,
}
  claim @size_if_ended <= @start.size

pub fn Fragment.new(text: [u8], allowances: Allowances) -> Fragment {
  // Only ignored characters can make it more than twice the size of a line that it could become.
  claim every key: [Symbol] {
    if result.could_become(key) and not allowances.ignore_characters() {
      text.size <= 2 * written(key).size
    }
  } by {
    size_of_normal_form(text[..text.size - partial_size_of(text)], allowances)
    prove every reading in result.readings {
      reading is some(symbol) and result.partial.size <= 2 * bytes_for(symbol).size
    }

    rest = key[result.start.size..]
    next = rest.first_items(result.partial.size)
    prove key == result.start + rest and rest == next + rest[next.size..]
    written_joins(result.start, rest)
    written_joins(next, rest[next.size..])
    if next.size > 0 { written_joins([next[0]], next[1..]) }
  }

  // Unless it could become an empty line, it has a character that counts.
  claim result.could_become([]) or allowances.normal_form(text).size > 0

  end = text.size - partial_size(text)
  start = allowances.normalize_start(text[..end])
  partial = text[end..]
  endings = arabic_symbols.filter(symbol => text_of([symbol]).starts_with(partial))
  Fragment {
    size_if_ended: allowances.trimmed_size(start),
    start,
    partial,
    readings: endings.map(symbol => allowances.read(symbol, none)),
  }
}

// Returns whether more bytes could have made it a line with this key.
pub fn Fragment.could_become(self, key: [Symbol]) -> Bool {
  if @partial.is_empty() or @readings.has(none) {
    return key.starts_with(@start) or key == @start[..@size_if_ended]
  }

  if not key.starts_with(@start) { return false }
  next = key[@start.size..].first_items(@partial.size)
  text_of(next).starts_with(@partial) or (next.size > 0 and @readings.has(next[0]))
}
