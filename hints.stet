// What the checker tells a student about one slip.

import unicode
import ./symbols { Symbol, stray_byte, symbols }

pub type Slip =
  // This many expected lines weren't printed. They belong just before `output_line`.
  | missing(Size)
  // This many lines shouldn't have been printed. They came just before `expected_line`.
  | extra(Size)
  // The line has changed places with the one that's this many lines further on in the output.
  | swapped(Size)
  // The line is in the right place, but is wrong from this column on. Columns count characters,
  // including ignored ones.
  | misspelled(Size)
  // The last line should end with a newline, and doesn't.
  | missing_newline
  // The last line shouldn't end with a newline, and does.
  | extra_newline
  // No line is wrong, but ignored characters took the output past its size limit in this one. They
  // include any empty lines that are allowed.
  | too_many_ignored
  // The same, if 100 or more empty lines that are allowed came just before the line that the cut
  // came in. This is the first of them.
  | too_many_empty_lines

pub spec fn Slip.is_about_size(self) -> Bool { self is :too_many_ignored | :too_many_empty_lines }

// Lines and columns count from 1. Empty lines that are allowed are included in line numbers and in
// a swap's distance, but not in a count of missing or extra lines. A hint about a newline or the
// size limit has neither line's bytes.
pub data Hint {
  slip: Slip,
  output_line: Size,
  expected_line: Size,
  // The bytes of the line at `output_line`, without its newline. It's empty for missing lines.
  printed: List<u8>,
  // The bytes of the line at `expected_line`, without its newline. It's empty for extra lines.
  expected: List<u8>,
  // For a misspelling, the column where the expected line differs. It's 0 for other slips.
  expected_column: Size = 0,
}

// Whether the aligner may give this hint. The lines that it blames exist, those that it calls
// swapped are each other's, and one that it calls misspelled isn't right.
pub spec fn is_fair(hint: Hint, printed: [[Symbol]], expected: [[Symbol]]) -> Bool {
  ours = hint.output_line - 1
  theirs = hint.expected_line - 1
  match hint.slip {
    :missing_newline | :extra_newline => true
    // The aligner sees no ignored character, so it can't blame them.
    :too_many_ignored | :too_many_empty_lines => false
    _ if not (0 <= ours <= printed.size and 0 <= theirs <= expected.size) => false
    :missing(count) => 1 <= count <= expected.size - theirs
    :extra(count) => 1 <= count <= printed.size - ours
    :swapped(distance) => distance < min(printed.size - ours, expected.size - theirs)
      and printed[ours] != expected[theirs]
      and printed[ours] == expected[theirs + distance]
      and printed[ours + distance] == expected[theirs]
    :misspelled(_) =>
      ours < printed.size and theirs < expected.size and printed[ours] != expected[theirs]
  }
}

// Whether the hint calls lines missing right up to the end of an expected text that has this many.
pub spec fn misses_the_rest(hint: Hint, expected_lines: Int) -> Bool {
  hint.slip is :missing(count) and hint.expected_line + count > expected_lines
}

// Whether the hint says that one line is missing, after this many lines of each text.
pub spec fn is_missing_line(hint: Hint, printed: Int, expected: Int) -> Bool {
  hint.slip is :missing(1)
    and hint.output_line == printed + 1
    and hint.expected_line == expected + 1
}

// Whether the hint says that `surplus` lines are extra, or if that's negative, that as many are
// missing, after this many lines of each text.
pub spec fn is_run(hint: Hint, surplus: Int, printed: Int, expected: Int) -> Bool {
  hint.output_line == printed + 1 and hint.expected_line == expected + 1 and match hint.slip {
    :extra(count) => surplus > 0 and count == surplus
    :missing(count) => surplus < 0 and count == -surplus
    else => false
  }
}

// Words the hint in English, as one line that's safe to send to a terminal.
export fn Hint.message(self) -> Text {
  column: Size? = if @slip is :misspelled(wrong) { wrong } else { none }

  // A caller that makes its own hint may give just the one column.
  expected_column = column.map(wrong => if @expected_column > 0 { @expected_column } else { wrong })
  printed = quote(@printed, column)
  expected = quote(@expected, expected_column)
  line = "Line {@output_line}"
  source = "line {@expected_line} of the expected text"

  match @slip {
    :missing(1) => "{line}: missing line {expected} ({source})"
    :missing(count) => "{line}: {count} missing lines, starting with {expected} ({source})"
    :extra(1) => "{line}: extra line {printed}"
    :extra(count) => "{line}: {count} extra lines, starting with {printed}"
    :swapped(distance) =>
      "{line}: swapped with line {@output_line + distance}, so {printed} comes before {expected}"
    :misspelled(wrong) => "{line}, column {wrong}: misspelled, {printed} should be {expected}"
    :missing_newline => "{line}: missing newline at the end"
    :extra_newline => "{line}: extra newline at the end"
    :too_many_ignored => "{line}: too many spaces or marks"
    :too_many_empty_lines => "{line}: too many empty lines"
  }
}

const excerpt_size = 60

// Quotes a line, or if it's long, its start or the part around the column where it's wrong.
fn quote(line: [u8], column: Size?) -> Text {
  all = symbols(line)
  (first, end) = if column is some(wrong) { look_alikes(all, wrong) } else { (0, 0) }
  start = if column is some(wrong) and end > excerpt_size {
    (wrong - 1 - excerpt_size / 2).clamp(0, all.size)
  } else {
    0
  }

  excerpt = all[start..].first_items(excerpt_size)
  var text = ""
  for at, symbol in excerpt {
    text.add(escape(symbol, is_look_alike: first <= start + at < end))
  }

  before = if start > 0 { "..." } else { "" }
  after = if start + excerpt.size < all.size { "..." } else { "" }
  "{before}\"{text}\"{after}"
}

// Returns the first position and the end of the symbols that could make a wrong line look right.
// Those are a mark or a presentation form at the column, and the marks straight after it.
fn look_alikes(line: [Symbol], column: Size) -> (Int, Int) {
  var end = column
  while end < line.size and is_mark(line[end]) { end += 1 }

  if line.get(column - 1) is some(wrong) and (is_mark(wrong) or is_presentation_form(wrong)) {
    (column - 1, end)
  } else {
    (column, end)
  }
}

fn is_mark(symbol: Symbol) -> Bool {
  Char.of(symbol) is some(character)
    and unicode.category(character) is :nonspacing_mark | :spacing_mark | :enclosing_mark
}

// These are Arabic's ligatures, and its letters in one fixed shape.
fn is_presentation_form(symbol: Symbol) -> Bool { symbol is 0xFB50..=0xFDFF | 0xFE70..=0xFEFC }

fn escape(symbol: Symbol, is_look_alike: Bool) -> Text {
  character = Char.of(symbol) else return "\\x{Int(stray_byte(symbol)).hex(2)}"
  match character {
    '\t' => `\t`
    '\r' => `\r`
    '\\' => `\\`
    _ if is_look_alike or is_hidden(character) => "\\u\{{Int(character).hex(4)}}"
    else => "{character}"
  }
}

// A student can't mend a difference that they can't see. Arabic keyboards type several of these.
fn is_hidden(character: Char) -> Bool {
  character.is_unsafe_to_print()
    or unicode.is_default_ignorable(character)
    or (character.is_space() and character != ' ')
}
