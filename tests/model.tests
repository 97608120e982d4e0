// Tries every mix of allowances against a slow model, which is written from the teacher's rules.

import /allowances { Allowances }
import /helpers { check, check_cut_off, messages_in, padding }
import /hints { Hint, Slip }

// A character or a stray byte, and its column as it was written.
type Written { bytes: List<u8>, column: Int }

const marks = "\u{64B}\u{64E}\u{655}\u{640}\u{200E}\u{200F}\u{FEFF}"

fn is_among(bytes: [u8], characters: Str) -> Bool {
  characters.char_list().any(character => "{character}".bytes == bytes)
}

fn translated(take bytes: List<u8>, from: Str, to: Str) -> List<u8> {
  for at, character in from.char_list() {
    if "{character}".bytes == bytes { return "{to.char_list()[at]}".into_bytes() }
  }

  bytes
}

// Returns the characters that count, after applying one allowance at a time.
fn counted(line: [u8], allowed: Allowances) -> List<Written> {
  var all = List<Written>(), at = 0
  while at < line.size {
    size = line.decode_char(at).map(decoded => decoded.1) else 1
    all.push(Written { bytes: line[at..at + size], column: all.size + 1 })
    at += size
  }

  if allowed.arabic_writing { all.retain(one => not is_among(one.bytes, marks)) }
  while allowed.line_ends and all.last() is some(last) and is_among(last.bytes, " \t\r") {
    _ = all.pop()
  }

  for edit one in all {
    if allowed.arabic_writing { one.bytes = translated(one.bytes, "آأإ،؛؟٫", "ااا,;?.") }
    if allowed.arabic_indic_digits {
      one.bytes = translated(one.bytes, "٠١٢٣٤٥٦٧٨٩", "0123456789")
    }

    if allowed.letter_case { one.bytes = one.bytes.upper_ascii() }
    if allowed.spacing { one.bytes = translated(one.bytes, "\t", " ") }
  }

  var kept = List<Written>()
  for one in all {
    if not (allowed.spacing and one.bytes == " " and kept.last()?.bytes == one.bytes) {
      kept.push(one)
    }
  }

  kept
}

fn lines_in(text: [u8]) -> List<[u8]> {
  var lines = text.split('\n').list()
  if lines[lines.size - 1].is_empty() { _ = lines.pop() }
  lines
}

fn meaning(text: [u8], allowed: Allowances) -> List<List<List<u8>>> {
  lines_in(text).map(line => counted(line, allowed).map(one => one.bytes))
}

// Drops each empty line along with its newline, if they're allowed.
fn without_empty_lines(text: [u8], allowed: Allowances) -> List<u8> {
  var kept = List<u8>()
  parts = text.split('\n').list()
  for at, line in parts {
    if allowed.empty_lines and counted(line, allowed).is_empty() { continue }
    kept.extend(line)
    if at < parts.size - 1 { kept.push('\n') }
  }

  kept
}

fn is_correct(expected: [u8], output: [u8], allowed: Allowances) -> Bool {
  ours = without_empty_lines(output, allowed)
  theirs = without_empty_lines(expected, allowed)
  meaning(ours, allowed) == meaning(theirs, allowed)
    and (allowed.line_ends or ours.ends_with("\n") == theirs.ends_with("\n"))
}

fn wrong_column(line: [u8], other: [u8], allowed: Allowances) -> Int {
  ours = counted(line, allowed)
  theirs = counted(other, allowed)
  for at, one in ours {
    if theirs.get(at)?.bytes != one.bytes { return one.column }
  }

  (ours.last()?.column else 0) + 1
}

// Some allowance makes the two pieces in most rows equal. Stray bytes make characters if they meet.
const spellings: List<(List<u8>, List<u8>)> = [
  ("\n".bytes, "\n".bytes),
  ("\n".bytes, " \r\n".bytes),
  ("".bytes, "\n".bytes),
  ("".bytes, " ".bytes),
  ("".bytes, "\r".bytes),
  (" ".bytes, "\t ".bytes),
  ("a".bytes, "A".bytes),
  ("a".bytes, "b".bytes),
  ("1".bytes, "١".bytes),
  ("ا".bytes, "أ".bytes),
  (",".bytes, "،".bytes),
  ("".bytes, "\u{64E}".bytes),
  ("".bytes, "\u{200F}".bytes),
  ([0xD9], [0xD9]),
  ([0xA1], [0x8E]),
  ([0xE2], [0xE2]),
  ([0x80], [0x80]),
]

type Row = Int where 0 <= it <= 16
type Piece { row: Row, is_expected_first: Bool, is_printed_first: Bool }

// Returns an expected text and an output.
fn spell(pieces: [Piece]) -> (List<u8>, List<u8>) {
  var expected = List<u8>(), output = List<u8>()
  for piece in pieces {
    (first, second) = spellings[piece.row]
    expected.extend(if piece.is_expected_first { first } else { second })
    output.extend(if piece.is_printed_first { first } else { second })
  }

  (expected, output)
}

// Each bit of the number turns one allowance on.
fn mix(bits: Int) -> Allowances {
  Allowances {
    arabic_indic_digits: bits & 1 != 0,
    line_ends: bits & 2 != 0,
    spacing: bits & 4 != 0,
    letter_case: bits & 8 != 0,
    arabic_writing: bits & 16 != 0,
    empty_lines: bits & 32 != 0,
  }
}

// Chunks of this size end both between characters and inside them.
const chunk_size = 3

test "output passes exactly when it's correct and within the limit, and allowing more never fails it" (
  pieces: List<Piece>,
  spare_bytes: u8,
) {
  (expected, output) = spell(pieces.first_items(12))
  fits = output.size <= 2 * expected.size + spare_bytes
  reports = List.filled_by(64, bits => check(expected, output, mix(bits), chunk_size, spare_bytes))
  for bits, report in reports {
    expect report.passed == (fits and is_correct(expected, output, mix(bits)))
    for more in 0..64 { expect reports[bits | more].passed or not report.passed }
  }
}

test "a misspelling's columns are the model's" (pieces: List<Piece>, allowed: Allowances) {
  (expected, output) = spell(pieces)
  for hint in check(expected, output, allowed, chunk_size).hints {
    :misspelled(column) = hint.slip else continue
    printed = lines_in(output)[hint.output_line - 1]
    wanted = lines_in(expected)[hint.expected_line - 1]
    expect column == wrong_column(printed, wanted, allowed)
    expect hint.expected_column == wrong_column(wanted, printed, allowed)
    expect column == wrong_column(hint.printed, hint.expected, allowed)
  }
}

fn without_column(hint: Hint) -> (Slip, Size, Size) {
  (
    if hint.slip is :misspelled(_) { :misspelled(0) } else { hint.slip },
    hint.output_line,
    hint.expected_line,
  )
}

// Writes each line with just the characters that count.
fn plainly(text: [u8], allowed: Allowances) -> List<u8> {
  meaning(text, allowed).flat_map(line => line.flat_map(bytes => bytes) + ['\n'])
}

test "the slips are those of the two texts with the allowed differences taken out" (
  first: List<Piece>,
  second: List<Piece>,
  third: List<Piece>,
  allowed: Allowances,
) {
  // Stray bytes could join up when they're written plainly, so they're made valid first.
  expected = "{spell(first + second).0.utf8_lossy()}\n"
  output = "{spell(third + second).1.utf8_lossy()}\n"
  if not allowed.go_beyond_digits() { return }

  only_empty_lines = Allowances { empty_lines: allowed.empty_lines }
  plain = check(plainly(expected, allowed), plainly(output, allowed), only_empty_lines, chunk_size)
  expect check(expected, output, allowed, chunk_size).hints.map(without_column)
    == plain.hints.map(without_column)
}

test "correct output isn't blamed for any line, at whichever byte it's cut off" (
  pieces: List<Piece>,
  allowed: Allowances,
) {
  (expected, output) = spell(pieces.first_items(12))
  if not is_correct(expected, output, allowed) { return }

  // Ignored spaces in a first line use up the room.
  roomy = Allowances { ..allowed, line_ends: true }
  text = concat(["\n", expected])
  for size in 0..=output.size {
    padded = concat([padding(text, " "), "\n", output[..size]])
    [hint] = check_cut_off(text, padded, roomy, chunk_size).hints else panic("not one hint")
    expect hint.slip == :too_many_ignored and hint.output_line == lines_in(padded).size
  }
}

test "endless ignored characters are called repeating exactly when the line is already wrong" (
  pieces: List<Piece>,
  allowed: Allowances,
) {
  (expected, output) = spell(pieces.first_items(6))
  roomy = Allowances { ..allowed, arabic_writing: true }
  start = concat([output, "\u{200F}".repeat(1500)])

  // If anything can finish the output, then some end of the expected text can.
  could_be_correct = any at in 0..=expected.size {
    is_correct(expected, concat([output, "\u{200F}", expected[at..]]), roomy)
  }

  expect check(expected, start, roomy, chunk_size).signal
    == if could_be_correct { :keep_going } else { :repeating }
}

test "no hint blames or counts an empty line that's allowed, wherever the output ends or is cut off" (
  first: List<Piece>,
  second: List<Piece>,
  others: Allowances,
  leading_lines: u8,
  spare_bytes: u8,
) {
  allowed = Allowances { ..others, empty_lines: true }
  expected = spell(first).0
  output = concat(["\n".repeat(leading_lines), spell(first + second).1])
  printed = meaning(output.first_items(2 * expected.size + spare_bytes + 1), allowed)
  wanted = meaning(expected, allowed)
  for hint in check(expected, output, allowed, chunk_size, spare_bytes).hints {
    ours = printed[hint.output_line - 1..]
    theirs = wanted[hint.expected_line - 1..]
    match hint.slip {
      :missing(count) => expect theirs[0].size > 0 and count <= theirs.count(line => line.size > 0)
      :extra(count) => expect ours[0].size > 0 and count <= ours.count(line => line.size > 0)
      :swapped(distance) =>
        expect ours[0].size > 0 and theirs[0].size > 0 and ours[distance] == theirs[0]
      :misspelled(_) | :missing_newline | :extra_newline =>
        expect ours[0].size > 0 and theirs[0].size > 0
      :too_many_ignored => expect ours.size == 1
      :too_many_empty_lines =>
        expect ours.size > 100 and ours[..ours.size - 1].all(line => line.is_empty())
    }
  }
}

type EmptyLines = Int where 97 <= it <= 102

test "the hint about the size limit blames empty lines exactly when 100 come just before the cut" (
  first: List<Piece>,
  count: EmptyLines,
  second: List<Piece>,
  others: Allowances,
) {
  allowed = Allowances { ..others, empty_lines: true }
  start = spell(first.first_items(4)).1 + ['\n']
  rest = spell(second.first_items(4)).1
  output = concat([start, "\n".repeat(count), rest])
  expected = concat([start, rest])
  for size in output.size - rest.size - 2..=output.size {
    lines = meaning(output[..size], allowed)
    empty = lines[..lines.size - 1].reversed().find_where(line => line.size > 0) else lines.size - 1
    wanted = if empty >= 100 {
      "Line {lines.size - empty}: too many empty lines"
    } else {
      "Line {lines.size}: too many spaces or marks"
    }

    report = check_cut_off(expected, output[..size], allowed, chunk_size, rest: output[size..])
    expect messages_in(report) == [wanted]
  }
}
