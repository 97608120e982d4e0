// The differences that a teacher may allow, and what it means for output to be correct.

part proofs/allowances

import ./lines {
  all_lines, ends_midline, finished_lines, lacks_newline, last_normal_line, normal_forms,
  normal_lines, unfinished_ends_text, unfinished_line, plain_lines_rejoin, same_lines_are_short,
}
import ./symbols {
  Symbol, last_symbol, last_symbol_is_written_back, last_symbol_size, symbol_for, symbols,
  symbols_are_written_back, symbols_of, written, written_joins,
}

// Each of these applies to both texts.
pub data Allowances {
  // Whether the digits ٠ to ٩ (U+0660 to U+0669) equal 0 to 9.
  arabic_indic_digits: Bool = false,
  // Whether spaces, tabs and CRs at the end of a line are ignored, and the last newline is
  // optional.
  line_ends: Bool = false,
  // Whether any run of spaces and tabs counts as one space.
  spacing: Bool = false,
  // Whether A to Z equal a to z.
  letter_case: Bool = false,
  // Whether أ, إ and آ equal ا, the Arabic comma, semicolon, question mark and decimal mark equal
  // the Western ones, and U+064B to U+0655, U+0640, U+200E, U+200F and U+FEFF are ignored.
  arabic_writing: Bool = false,
  // Whether a line is ignored if it has no character that counts under the other allowances. A
  // hint's line numbers still include such lines.
  empty_lines: Bool = false,
}

// Whether more than digits may differ within a line.
pub fn Allowances.go_beyond_digits(self) -> Bool {
  @line_ends or @spacing or @letter_case or @arabic_writing
}

pub spec fn Allowances.ignore_characters(self) -> Bool {
  @line_ends or @spacing or @arabic_writing or @empty_lines
}

// Whether a line with this normal form counts.
pub spec fn Allowances.count_line(self, line: [Symbol]) -> Bool {
  not @empty_lines or line.size > 0
}

pub spec fn Allowances.counted_lines(self, lines: [[Symbol]]) -> [[Symbol]] {
  claim result.size <= lines.size and if not @empty_lines { result == lines }

  lines.filter(line => @count_line(line))
}

// How many of the first few lines count.
pub spec fn Allowances.counted_before(self, lines: [[Symbol]], end: Int) -> Int {
  @counted_lines(lines[..end.clamp(0, lines.size)]).size
}

// Whether the output differs from the expected text only in ways that are allowed.
pub spec fn Allowances.is_correct(self, output: [u8], expected: [u8]) -> Bool {
  normal_lines(output, self) == normal_lines(expected, self) and @end_alike(output, expected)
}

// Whether both texts have a last newline, or neither has, or it doesn't matter.
pub spec fn Allowances.end_alike(self, output: [u8], expected: [u8]) -> Bool {
  @line_ends or lacks_newline(output, self) == lacks_newline(expected, self)
}

// A line's characters, with the allowed differences taken out.
pub spec fn Allowances.normal_form(self, line: [u8]) -> [Symbol] {
  @trimmed(@counted(symbols_of(line)))
}

pub spec fn Allowances.trimmed(self, line: [Symbol]) -> [Symbol] {
  if @line_ends and line.last() is some(' ' | '\t' | '\r') {
    @trimmed(line[..line.size - 1])
  } else {
    line
  }
}

// The characters that count unless they end the line, each in its plain form.
pub spec fn Allowances.counted(self, line: [Symbol]) -> [Symbol] {
  last = line.last() else return []
  before = @counted(line[..line.size - 1])
  if @ignores(last, before.last()) { before } else { before + [@plain(last)] }
}

// Whether a character doesn't count, given the last one that did.
pub spec fn Allowances.ignores(self, symbol: Symbol, previous: Symbol?) -> Bool {
  if symbol == ' ' or symbol == '\t' { return @spacing and previous == ' ' }
  @arabic_writing and (0x64B <= symbol <= 0x655 or symbol is 0x640 | 0x200E | 0x200F | 0xFEFF)
}

// The one that stands for all the characters that equal this one.
pub spec fn Allowances.plain(self, symbol: Symbol) -> Symbol {
  if @arabic_indic_digits and 0x660 <= symbol <= 0x669 { return u32(symbol - 0x660 + '0') }
  if @spacing and symbol == '\t' { return ' ' }
  if @letter_case and 'A' <= symbol <= 'Z' { return u32(symbol - 'A' + 'a') }
  if not @arabic_writing { return symbol }
  if symbol == 0x622 or symbol == 0x623 or symbol == 0x625 { return 0x627 }
  if symbol == 0x60C { return ',' }
  if symbol == 0x61B { return ';' }
  if symbol == 0x61F { return '?' }
  if symbol == 0x66B { '.' } else { symbol }
}

// Returns what a character counts as, given the last one that counted, or none if it's ignored.
pub inline fn Allowances.read(self, symbol: Symbol, previous: Symbol?) -> Symbol? {
  claim result == if @ignores(symbol, previous) { none } else { some(@plain(symbol)) }

  if symbol < 0x80 and not @spacing and not @letter_case { return symbol }

  match symbol {
    0x660..=0x669 if @arabic_indic_digits => '0' + symbol % 16
    ' ' | '\t' if @spacing => if previous == ' ' { none } else { ' ' }
    'A'..='Z' if @letter_case => symbol + 0x20
    _ if @arabic_writing => read_arabic(symbol)
    else => symbol
  }
}

table read_arabic(symbol: Symbol) -> Symbol? {
  0x622 or 0x623 or 0x625    => 0x627
  0x60C                      => ','
  0x61B                      => ';'
  0x61F                      => '?'
  0x66B                      => '.'
  0x64B..=0x655 or 0x640     => none
  0x200E or 0x200F or 0xFEFF => none
  else                       => symbol
}

// These include every character beyond ASCII that an allowance changes.
pub const arabic_symbols: List<Symbol> =
  List.filled_by(0x70, at => u32(0x600 + at)) + [0x200E, 0x200F, 0xFEFF]

pub fn Allowances.ignores_at_end(self, symbol: Symbol) -> Bool {
  @line_ends and symbol is ' ' | '\t' | '\r'
}

pub fn Allowances.normalize(self, line: [u8]) -> List<Symbol> {
  claim result == @normal_form(line)

  var normal = @normalize_start(line)
  normal.truncate(@trimmed_size(normal))
  normal
}

// Takes the allowed differences out of a line that may go on, so its last spaces may yet count.
pub fn Allowances.normalize_start(self, start: [u8]) -> List<Symbol> {
  claim result == @counted(symbols_of(start))

  var line = symbols(start), size = 0, previous: Symbol? = none
  spec all = symbols_of(start)
  for at in 0..line.size {
    invariant 0 <= size <= at and line.size == all.size and line[at..] == all[at..]
    invariant line[..size] == @counted(all[..at]) and previous == line[..size].last()

    plain = @read(line[at], previous) else continue
    line[size] = plain
    size += 1
    previous = plain
  }

  line.truncate(size)
  line
}

pub fn Allowances.trimmed_size(self, line: [Symbol]) -> Size {
  claim result <= line.size and line[..result] == @trimmed(line)

  var size = line.size
  while size > 0 and @ignores_at_end(line[size - 1]) { size -= 1 }

  size
}

// Returns the line less the spaces, tabs and CRs that are ignored at its end. Marks among them
// stay.
pub fn Allowances.trim(self, take line: List<u8>) -> List<u8> {
  if not @line_ends { return line }

  var end = line.size
  while end > 0 {
    (symbol, size) = last_symbol(line[..end])
    if @read(symbol, none) is some(plain) and not @ignores_at_end(plain) { break }
    end -= size
  }

  ending = line.split_off(end)
  line.extend(ending.filter(byte => not @ignores_at_end(byte)))
  line
}

// Allowing more never makes correct output wrong.
pub proof fn more_is_never_stricter(
  fewer: Allowances,
  more: Allowances,
  output: [u8],
  expected: [u8],
) {
  require more.include(fewer)
  claim if fewer.is_correct(output, expected) { more.is_correct(output, expected) }

  // What each text means under more allowances follows from what it means under fewer.
  texts_compose(fewer, more, output)
  texts_compose(fewer, more, expected)
}

pub spec fn Allowances.include(self, other: Allowances) -> Bool {
  (@arabic_indic_digits or not other.arabic_indic_digits)
    and (@line_ends or not other.line_ends)
    and (@spacing or not other.spacing)
    and (@letter_case or not other.letter_case)
    and (@arabic_writing or not other.arabic_writing)
    and (@empty_lines or not other.empty_lines)
}

// Whatever is allowed, a line that has a wrong, missing or extra digit is never right.
pub proof fn wrong_digits_are_never_forgiven(
  allowances: Allowances,
  printed: [u8],
  expected: [u8],
) {
  claim if allowances.normal_form(printed) == allowances.normal_form(expected) {
    digits_in(symbols_of(printed)) == digits_in(symbols_of(expected))
  }

  // Each line has the digits of its normal form.
  counting_keeps_digits(allowances, symbols_of(printed))
  counting_keeps_digits(allowances, symbols_of(expected))
}

// The values of a line's digits, of either kind.
pub spec fn digits_in(line: [Symbol]) -> [Int] {
  last = line.last() else return []
  before = digits_in(line[..line.size - 1])
  if last is '0'..='9' | 0x660..=0x669 { before + [Int(last) % 16] } else { before }
}

// Allowing digits doesn't let anything else through. Texts without them still have to be the same.
pub proof fn only_digits_are_forgiven(allowances: Allowances, output: [u8], expected: [u8]) {
  require not allowances.go_beyond_digits() and not allowances.empty_lines
  require not allowances.arabic_indic_digits
    or (has_no_arabic_digit(output) and has_no_arabic_digit(expected))
  claim allowances.is_correct(output, expected) == (output == expected)

  // Each text can be put together again from its lines.
  plain_lines_rejoin(output, allowances)
  plain_lines_rejoin(expected, allowances)
}

// Allowing empty lines doesn't let anything else through. The other lines have to be the same, byte
// for byte and in order, and the last of them has to have a newline in both texts or in neither.
pub proof fn only_empty_lines_are_forgiven(output: [u8], expected: [u8]) {
  spec allowances = Allowances { empty_lines: true }

  claim allowances.is_correct(output, expected)
    == (with_bytes(output.parts('\n')) == with_bytes(expected.parts('\n'))
      and ends_midline(output) == ends_midline(expected))

  // Each text's normal lines are those lines' characters, which give back their bytes.
  text_has_plain_lines(output, allowances)
  text_has_plain_lines(expected, allowances)
}

spec fn with_bytes(lines: [[u8]]) -> [[u8]] { lines.filter(line => line.size > 0) }

// Whatever else is allowed, it doesn't let a line with a character that counts be added or left
// out.
pub proof fn other_lines_are_never_forgiven(
  allowances: Allowances,
  output: [u8],
  expected: [u8],
  line: [Symbol],
) {
  claim if allowances.is_correct(output, expected) and line.size > 0 {
    all_lines(output, allowances).count_of(line) == all_lines(expected, allowances).count_of(line)
  }
}

pub spec fn has_no_arabic_digit(text: [u8]) -> Bool {
  every at in 1..text.size { not (text[at - 1] == 0xD9 and 0xA0 <= text[at] <= 0xA9) }
}

// Only ignored characters can make correct output more than twice as long as the expected text.
pub proof fn correct_output_is_short(allowances: Allowances, output: [u8], expected: [u8]) {
  claim if allowances.is_correct(output, expected) and not allowances.ignore_characters() {
    output.size <= 2 * expected.size
  }

  same_lines_are_short(allowances, output, expected)
}
