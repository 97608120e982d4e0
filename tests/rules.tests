// Tries the rules in NOTES.md on generated texts, through the calls that a runner makes.

import /allowances { Allowances }
import /checker { Checker, usual_spare_bytes }
import /helpers { any_digits, check, exact, rows, summary }
import /hints { Hint }

type ChunkSize = Int where 1 <= it <= 9

// Few pieces, so that texts often nearly match. The last two bytes make a digit if they meet.
const pieces: List<List<u8>> = ["\n".bytes, "1".bytes, "١".bytes, [0xD9], [0xA1]]

// Returns every text of up to this many pieces.
fn small_texts(most: Int) -> List<List<u8>> {
  var texts: List<List<u8>> = [[]]
  if most == 0 { return texts }
  for rest in small_texts(most - 1) { texts.append(pieces.map(piece => piece + rest)) }
  texts
}

test "every small output passes if it's correct, and otherwise gets a hint" {
  set_time_limit(120s)
  allowances = each(exact, any_digits)
  spare_bytes = each(u32(0), 100)
  texts = small_texts(3)
  for expected in texts {
    for output in texts {
      is_correct = if allowances.arabic_indic_digits {
        output.replace("١", "1") == expected.replace("١", "1")
      } else {
        output == expected
      }

      report = check(expected, output, allowances, 1, spare_bytes)
      expect report.passed == is_correct
      expect not report.hints.any(hint => hint.slip is :too_many_ignored | :too_many_empty_lines)
    }
  }
}

type Word = Int where 0 <= it <= 11
type Position = Int where 0 <= it <= 40

type Mistake =
  | drop(Position)
  | insert(Position, Word)
  | change(Position, Word)
  | swap(Position, Position)

const words: List<Text> = ["", "a", "b", "c", "d", "e", "f", "g", "row 1", "row 2", "42", "نعم"]

fn with_mistakes(take lines: List<Text>, mistakes: [Mistake]) -> List<Text> {
  for mistake in mistakes {
    size = lines.size
    match mistake {
      :insert(at, word) => lines.insert(at % (size + 1), words[word])
      :drop(at) => if size > 0 { lines.remove(at % size) }
      :change(at, word) => if size > 0 { lines[at % size] = words[word] }
      :swap(a, b) => if size > 0 { lines.swap(a % size, b % size) }
    }
  }

  lines
}

fn with_newlines(lines: [Text]) -> Text { lines.map(line => "{line}\n").join("") }

fn bytes_of(lines: [Text]) -> List<List<u8>> { lines.map(line => copy line.bytes) }

// Does what a student would, and follows each hint to the letter, from the last to the first.
fn corrected(take output: List<List<u8>>, expected: [List<u8>], hints: [Hint]) -> List<List<u8>> {
  for hint in reverse hints {
    at = hint.output_line - 1
    from = hint.expected_line - 1
    if hint.slip is not :missing(_) { expect hint.printed == output[at] }
    if hint.slip is not :extra(_) { expect hint.expected == expected[from] }
    expect hint.printed != hint.expected or hint.slip is :missing(_) | :extra(_)

    match hint.slip {
      :missing(count) => for line in reverse expected[from..from + count] {
        output.insert(at, line)
      }
      :extra(count) => output.remove_range(at, at + count)
      :swapped(distance) => output.swap(at, at + distance)
      :misspelled(_) => output[at] = expected[from]
      :missing_newline | :extra_newline => panic("every line here has its newline")
      :too_many_ignored | :too_many_empty_lines => panic("nothing here is ignored")
    }
  }

  output
}

test "following the hints gives the expected text, whatever the chunks" (
  text: [Word; 30],
  size: Position,
  mistakes: List<Mistake>,
  chunk_size: ChunkSize,
) {
  expected = text.first_items(size).map(word => words[word])
  output = with_mistakes(expected, mistakes)
  report = check(with_newlines(expected), with_newlines(output), exact, chunk_size)
  expect corrected(bytes_of(output), bytes_of(expected), report.hints) == bytes_of(expected)
  expect report.passed == (output == expected)
}

type Spacer = Int where 0 <= it <= 3

const spacers: List<Text> = ["", "\n", " \r\n\u{200F}\n", "\n\n\n\n\n"]

// Puts empty lines around these. Returns the text, the number of each line in it, and then the
// number after the last.
fn spaced_out(lines: [Text], gaps: [Spacer]) -> (Text, List<Size>) {
  var text = "", numbers = List<Size>()
  for at, line in lines {
    text.add("{spacers[gaps[at % gaps.size]]}{line}\n")
    numbers.push(text.count("\n"))
  }

  numbers.push(text.count("\n") + 1)
  (text + spacers[gaps[0]], numbers)
}

test "empty lines that are allowed change nothing in the hints but their line numbers" (
  text: [Word; 30],
  size: Position,
  mistakes: List<Mistake>,
  expected_gaps: [Spacer; 7],
  output_gaps: [Spacer; 7],
  chunk_size: ChunkSize,
) {
  lines = text.first_items(size).map(word => words[word])
  wanted = lines.filter(line => not line.is_empty())
  printed = with_mistakes(lines, mistakes).filter(line => not line.is_empty())
  (expected, theirs) = spaced_out(wanted, expected_gaps)
  (output, ours) = spaced_out(printed, output_gaps)

  others = Allowances { line_ends: true, arabic_writing: true }
  report = check(expected, output, Allowances { ..others, empty_lines: true }, chunk_size)

  // Empty lines take room, so they can get wrong output cut off that otherwise wouldn't be.
  if report.signal == :repeating {
    expect printed != wanted and output.size >= 2 * expected.size + 2048
    return
  }

  var plain = check(with_newlines(wanted), with_newlines(printed), others)
  for edit hint in plain.hints {
    at = hint.output_line - 1
    if hint.slip is :swapped(distance) { hint.slip = :swapped(ours[at + distance] - ours[at]) }
    hint.output_line = ours[at]
    hint.expected_line = theirs[hint.expected_line - 1]
  }

  expect report == plain
}

test "a hint among empty lines comes while the program is running, with its final number" {
  output = rows(1, 3, "\n\n") + rows(5, 20, "\n\n")
  var checker = Checker.new(rows(1, 40), Allowances { empty_lines: true }, usual_spare_bytes)
  _ = checker.push(output)
  expect summary(checker.hints()) == "missing(1) 7/4"
  expect summary(checker.finish().hints) == "missing(1) 7/4, missing(20) 38/21"
}

test "any bytes give the same report whatever the chunks" (
  expected: [u8],
  output: [u8],
  allowances: Allowances,
  chunk_size: ChunkSize,
  spare_bytes: u8,
) {
  expect check(expected, output, allowances, chunk_size, spare_bytes)
    == check(expected, output, allowances, 10_000, spare_bytes)
}

// Returns whether the hint calls this line of the output extra or misspelled.
fn blames(hint: Hint, line: Int) -> Bool {
  match hint.slip {
    :extra(count) => hint.output_line <= line < hint.output_line + count
    :misspelled(_) => hint.output_line == line
    else => false
  }
}

test "wherever output is cut off, its hints mend what was printed and ask for no more" (
  text: [Word; 30],
  size: Position,
  mistakes: List<Mistake>,
  padding: u8,
  lines_before_loop: Position,
  cycle: [Word; 2],
  spare_bytes: u8,
) {
  expected = text.first_items(size).map(word => words[word])
  whole = "x".repeat(padding)
    + "\n"
    + with_newlines(with_mistakes(expected, mistakes).first_items(lines_before_loop))
    + with_newlines(cycle.map(word => words[word])).repeat(400)
  report = check(with_newlines(expected), whole, exact, 7, spare_bytes)
  expect report.signal == :too_long and not report.hints.is_empty()

  output = whole.bytes[..2 * with_newlines(expected).size + spare_bytes + 1]
  var printed = output.split('\n').map(line => copy line)
  if output.ends_with("\n") { _ = printed.pop() }

  lines = bytes_of(expected)
  mended = corrected(printed, lines, report.hints).join("\n".bytes)
  expect with_newlines(expected).bytes.starts_with(mended)

  for hint in report.hints {
    // Lines are only missing if a later one is right.
    if hint.slip is :missing(_) {
      later = List.filled_by(printed.size + 1 - hint.output_line, at => hint.output_line + at)
      expect later.any(line => not report.hints.any(other => blames(other, line)))
    }

    if blames(hint, printed.size)
        and not output.ends_with("\n")
        and lines.get(hint.expected_line - 1) is some(next) {
      expect not next.starts_with(printed[printed.size - 1])
    }
  }
}

// Returns the hints for the first rows of the times table, when it's printed with these mistakes.
fn hints_for_table(size: Int, mistakes: [Mistake]) -> List<Hint> {
  expected = rows(1, size)
  printed = with_mistakes(expected.lines().map(line => copy line), mistakes)
  check(expected, with_newlines(printed), exact, 5).hints
}

test "one slip among distinct lines is one hint, of the right kind and in the right place" {
  size = each(1..=12)
  for at in 0..size {
    place = "{at + 1}/{at + 1}"
    expect summary(hints_for_table(size, [:drop(at)])) == "missing(1) {place}"
    expect summary(hints_for_table(size, [:insert(at, 1)])) == "extra(1) {place}"
    expect summary(hints_for_table(size, [:change(at, 1)])) == "misspelled(1) {place}"
    for other in at + 1..min(at + 5, size) {
      expect summary(hints_for_table(size, [:swap(at, other)])) == "swapped({other - at}) {place}"
    }
  }
}

test "two slips among distinct lines are no more than two hints" {
  first = each(0..12)
  for second in 0..12 {
    for a in [Mistake.drop(first), :insert(first, 1), :change(first, 1)] {
      for b in [Mistake.drop(second), :insert(second, 2), :change(second, 2)] {
        expect hints_for_table(14, [a, b]).size <= 2
      }
    }
  }
}

test "one missing line is one hint with blank lines, allowed digits or no last newline" {
  expected: List<Text> = ["1", "2", "", "3", "4", "5", "6", "7"]
  gone = each(0..8)
  ending = each("\n", "")
  output = with_mistakes(expected, [:drop(gone)]).join("\n").replace("4", "٤") + ending
  report = check(expected.join("\n") + ending, output, any_digits, 1)
  expect summary(report.hints) == "missing(1) {gone + 1}/{gone + 1}"
}
