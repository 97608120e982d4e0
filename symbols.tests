// Reads from the start, as std does.
fn plain_symbols(text: [u8]) -> List<Symbol> {
  var found = List<Symbol>(), at = 0
  while at < text.size {
    if text.decode_char(at) is some((character, size)) {
      found.push(u32(Int(character)))
      at += size
    } else {
      found.push(0x11_0000 + u32(text[at]))
      at += 1
    }
  }

  found
}

test "characters of every size are read, and each invalid byte stands alone" {
  expect symbols("aع€😀") == [0x61, 0x639, 0x20AC, 0x1F600]
  expect symbols([0xE2, 0x80, 0xD9, 0xA1, 0xA1]) == [0x11_00E2, 0x11_0080, 0x661, 0x11_00A1]
}

// These bytes are at the edges of what UTF-8 allows.
const edges: List<u8> = [
  0x7F, 0x80, 0x8F, 0x90, 0xA0, 0xBF, 0xC1, 0xC2, 0xE0, 0xED, 0xF0, 0xF4, 0xF5,
]

type Edge = Int where 0 <= it <= 12

test "any bytes are read as std reads them, and can be written back" (positions: List<Edge>) {
  text = positions.map(at => edges[at])
  expect symbols(text) == plain_symbols(text)
  expect text_of(symbols(text)) == text
}

test "a character is partial until its last byte" {
  text = "a{each("b", "ع", "€", "😀")}".bytes
  for end in 1..text.size { expect partial_size(text[..end]) == end - 1 }
  expect partial_size(text) == 0 and partial_size(text + [0x80]) == 0
}
