// Reads bytes as characters. A student's program can print any bytes at all.

part proofs/symbols

// A character's code point, or a number beyond those for a byte that's part of no character.
pub type Symbol = u32 where it < first_stray + 256

const first_stray = 0x11_0000

// A text's characters and stray bytes.
pub spec fn symbols_of(text: [u8]) -> [Symbol] {
  decreases text.size

  if text.size == 0 { return [] }
  start = text.size - last_symbol_size(text)
  symbols_of(text[..start]) + [symbol_for(text[start..])]
}

pub spec fn last_symbol_size(text: [u8]) -> Int {
  if ends_in_character(text, 2) { return 2 }
  if ends_in_character(text, 3) { return 3 }
  if ends_in_character(text, 4) { 4 } else { 1 }
}

spec fn ends_in_character(text: [u8], size: Int) -> Bool {
  start = text.size - size
  0 <= start < text.size and utf8_width(text[start]) == size and utf8_whole(text, start)
}

// The symbol for one byte, or for all the bytes of one character.
pub spec fn symbol_for(bytes: [u8]) -> Symbol {
  match bytes {
    [a] => if a < 0x80 { a } else { u32(first_stray + a) }
    [a, b] => u32(a % 32 * 64 + b % 64)
    [a, b, c] => u32(a % 16 * 4096 + b % 64 * 64 + c % 64)
    [a, b, c, d] => u32((a % 8 * 262_144 + b % 64 * 4096 + c % 64 * 64 + d % 64) % first_stray)
    else => 0
  }
}

// The bytes that these symbols are written with.
pub spec fn written(all: [Symbol]) -> [u8] {
  last = all.last() else return []
  written(all[..all.size - 1]) + bytes_for(last)
}

pub spec fn bytes_for(symbol: Symbol) -> [u8] {
  claim 1 <= result.size <= 4

  if symbol < 0xD800 or 0xDFFF < symbol < first_stray {
    utf8_of(symbol)
  } else {
    [u8(symbol % 256)]
  }
}

// How many bytes at the end of the text begin a character that hasn't ended.
pub spec fn partial_size_of(text: [u8]) -> Int {
  claim 0 <= result <= min(3, text.size)

  end = text.size
  if end >= 1 and text[end - 1] >= 0xC0 { return 1 }
  if not is_continuation_byte(text, end - 1) { return 0 }
  if end >= 2 and text[end - 2] >= 0xE0 { return 2 }
  if end >= 3 and text[end - 3] >= 0xF0 and is_continuation_byte(text, end - 2) { 3 } else { 0 }
}

// The symbols before those bytes.
pub spec fn whole_symbols_of(text: [u8]) -> [Symbol] {
  symbols_of(text[..text.size - partial_size_of(text)])
}

// Whether these are the text's last four bytes, with zeros before them if it has fewer.
pub spec fn are_last_bytes(last_bytes: [u8], text: [u8]) -> Bool {
  last_bytes.size == 4 and every at in 0..4 {
    last_bytes[at] == if text.size - 4 + at >= 0 { text[text.size - 4 + at] } else { 0 }
  }
}

// Returns the symbol that the text ends with, and its size in bytes.
pub inline fn last_symbol(text: [u8]) -> (Symbol, Size) {
  proved require text.size > 0

  claim result.1 == last_symbol_size(text) and result.0 == symbol_for(text[text.size - result.1..])

  last = text[text.size - 1]
  if last < 0x80 { return (last, 1) }

  for size in 2..=4 {
    if text.decode_char(text.size - size) is some((character, width)) and width == size {
      return (u32(Int(character)), size)
    }
  }

  (first_stray + u32(last), 1)
}

pub fn symbols(text: [u8]) -> List<Symbol> {
  claim result == symbols_of(text)

  // Most lines are ASCII, and this is several times as fast.
  if text.is_ascii() { return text.map(byte => u32(byte)) }

  var found = List<Symbol>(), end = text.size
  found.reserve(text.size)
  while end > 0 {
    invariant 0 <= end <= text.size - found.size
    invariant symbols_of(text[..end]) + found.reversed() == symbols_of(text)

    (symbol, size) = last_symbol(text[..end])
    found.push(symbol)
    end -= size
  }

  found.reverse()
  found
}

pub fn partial_size(text: [u8]) -> Size {
  claim result == partial_size_of(text)

  for size in 1..=min(3, text.size) {
    lead = text[text.size - size]
    if 0x80 <= lead < 0xC0 { continue }

    width = if lead < 0xC0 { 1 } else if lead < 0xE0 { 2 } else if lead < 0xF0 { 3 } else { 4 }
    return if size < width { size } else { 0 }
  }

  0
}

pub fn text_of(all: [Symbol]) -> List<u8> {
  claim result == written(all)

  var text = List<u8>()
  for symbol in all {
    if symbol >= 0x80 and Char.of(symbol) is some(character) {
      text.extend("{character}")
    } else {
      text.push(stray_byte(symbol))
    }
  }

  text
}

pub fn stray_byte(symbol: Symbol) -> u8 { u8(symbol % 256) }
