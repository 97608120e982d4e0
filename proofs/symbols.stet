// Lemmas that relate a text's bytes to its characters.

part of symbols

// The last four bytes are enough to tell how a text ends.
pub proof fn last_bytes_decide(text: [u8], last_bytes: [u8]) {
  require are_last_bytes(last_bytes, text)

  spec size = last_symbol_size(text)

  claim partial_size_of(last_bytes) == partial_size_of(text)
  claim if text.size > 0 {
    last_symbol_size(last_bytes) == size and last_bytes[4 - size..] == text[text.size - size..]
  }
}

// A byte that ends a character, or goes on with one, follows that character's other bytes.
pub proof fn partial_after_byte(text: [u8], byte: u8) {
  spec longer = text + [byte]

  claim if last_symbol_size(longer) > 1 {
    byte < 0xC0 and partial_size_of(text) == last_symbol_size(longer) - 1
  }

  claim if byte >= 0xC0 {
    partial_size_of(longer) == 1
  } else {
    partial_size_of(longer) == 0
      or (partial_size_of(text) > 0 and partial_size_of(longer) == partial_size_of(text) + 1)
  }
}

// Later bytes don't change the whole characters before them.
pub proof fn whole_symbols_stay(text: [u8], longer: [u8]) {
  require text[..text.size - partial_size_of(text)].is_prefix_of(longer)
  require longer.is_prefix_of(text) or text.is_prefix_of(longer)
  decreases longer.size
  claim whole_symbols_of(text).is_prefix_of(symbols_of(longer))

  end = text.size - partial_size_of(text)
  if longer.size > end {
    start = longer.size - last_symbol_size(longer)
    whole_symbols_stay(text, longer[..start])
  }
}

// Reading bytes as characters loses nothing.
pub proof fn symbols_are_written_back(text: [u8]) {
  decreases text.size
  claim written(symbols_of(text)) == text

  if text.size > 0 {
    last_symbol_is_written_back(text)
    symbols_are_written_back(text[..text.size - last_symbol_size(text)])
  }
}

pub proof fn last_symbol_is_written_back(text: [u8]) {
  require text.size > 0

  spec last = text[text.size - last_symbol_size(text)..]

  claim bytes_for(symbol_for(last)) == last
}

pub proof fn written_joins(first: [Symbol], second: [Symbol]) {
  claim written(first + second) == written(first) + written(second)
}
