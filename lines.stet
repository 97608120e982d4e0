// Lines of text, and how closely two of them resemble each other.

part proofs/lines

import ./allowances { Allowances, has_no_arabic_digit, plain_line_is_normal, size_of_normal_form }
import ./symbols { Symbol, symbols, symbols_are_written_back, text_of, written }

// Output is cut off long before it has so many lines that their numbers wouldn't fit in a Size.
pub const most_lines = Size.largest() - 1

// A line without its newline, or any spaces that are ignored at its end. Two lines match if they
// have the same key.
pub data Line { text: List<u8>, key: List<Symbol>, allowances: Allowances }

pub fn Line.new(take text: List<u8>, allowances: Allowances) -> Line {
  Line { key: allowances.normalize(text), text: allowances.trim(text), allowances }
}

pub fn Line.matches(self, other: Line) -> Bool { @key == other.key }

pub fn Line.counts(self) -> Bool { not @allowances.empty_lines or not @key.is_empty() }

// The lines of a text that have their newlines, though it isn't part of them.
pub spec fn finished_lines(text: [u8]) -> [[u8]] {
  parts = text.parts('\n')
  parts[..parts.size - 1]
}

// What comes after a text's last newline.
pub spec fn unfinished_line(text: [u8]) -> [u8] {
  parts = text.parts('\n')
  parts[parts.size - 1]
}

pub spec fn ends_midline(text: [u8]) -> Bool { text.size > 0 and text[text.size - 1] != '\n' }

// Whether the last line that counts has no newline.
pub spec fn lacks_newline(text: [u8], allowances: Allowances) -> Bool {
  ends_midline(text) and allowances.count_line(allowances.normal_form(unfinished_line(text)))
}

// Works out `lacks_newline`, which is only for claims.
pub fn lacks_last_newline(text: [u8], allowances: Allowances) -> Bool {
  claim result == lacks_newline(text, allowances)

  if text.is_empty() or text.ends_with("\n") { return false }
  if not allowances.empty_lines { return true }

  proof unfinished_ends_text(text)
  start = text.find_last('\n').map(newline => newline + 1) else 0
  not allowances.normalize(text[start..]).is_empty()
}

// The normal form of each line, even one that doesn't count. A last line needs no newline, and a
// newline at the end doesn't begin another.
pub spec fn all_lines(text: [u8], allowances: Allowances) -> [[Symbol]] {
  lines = if ends_midline(text) { text.parts('\n') } else { finished_lines(text) }
  normal_forms(lines, allowances)
}

// A text's lines, with the allowed differences taken out.
pub spec fn normal_lines(text: [u8], allowances: Allowances) -> [[Symbol]] {
  allowances.counted_lines(all_lines(text, allowances))
}

// Those of them that have their newlines.
pub spec fn finished_normal_lines(text: [u8], allowances: Allowances) -> [[Symbol]] {
  allowances.counted_lines(normal_forms(finished_lines(text), allowances))
}

pub spec fn normal_forms(lines: [[u8]], allowances: Allowances) -> [[Symbol]] {
  lines.map(line => allowances.normal_form(line))
}

// Whether the longer text is the shorter with a run of lines put in at `start`.
pub spec fn has_one_more_run(longer: [[Symbol]], shorter: [[Symbol]], start: Int) -> Bool {
  count = longer.size - shorter.size
  count >= 1
    and 0 <= start <= shorter.size
    and (every at in 0..start { longer[at] == shorter[at] })
    and every at in start..shorter.size { longer[at + count] == shorter[at] }
}

pub spec fn keys(lines: [Line]) -> [[Symbol]] { lines.map(line => line.key) }

pub fn split_lines(text: [u8], allowances: Allowances) -> List<Line> {
  claim keys(result) == all_lines(text, allowances)
  claim every line in result { line.allowances == allowances }

  var lines = List<Line>()
  spec parts = text.parts('\n')
  for line in text.split('\n') {
    invariant lines.size <= parts.size and _rest.remaining() == parts[lines.size..]
    invariant every at in 0..lines.size { lines[at].key == allowances.normal_form(parts[at]) }

    lines.push(Line(line, allowances))
  }

  if text.is_empty() or text.ends_with("\n") { _ = lines.pop() }
  lines
}

pub fn lines_that_count(text: [u8], allowances: Allowances) -> List<Line> {
  claim keys(result) == normal_lines(text, allowances)

  var lines = split_lines(text, allowances)

  // Unless empty lines are allowed, every line counts, and a pass over them would only take time.
  if allowances.empty_lines { lines.retain(line => line.counts()) }
  lines
}

// Returns the column of this line's first character that counts and is wrong, or else the column
// after the last that counts. Columns count from 1, and include ignored characters.
pub fn Line.first_difference(self, other: Line) -> Size {
  right = @key.common_prefix(other.key).size
  var counted = 0, column = 0, previous: Symbol? = none
  for at, symbol in symbols(@text) {
    if counted == @key.size { break }
    previous = @allowances.read(symbol, previous) else continue
    if counted == right { return at + 1 }
    counted += 1
    column = at + 1
  }

  column + 1
}

// Returns whether one line could well be an attempt at the other.
pub fn Line.resembles(self, other: Line) -> Bool {
  @likeness(other) >= 60 or differ_only_in_numbers(@sample(), other.sample())
}

// Returns the percentage of the two lines' characters that they share, in order.
pub fn Line.likeness(self, other: Line) -> Int {
  ours = @sample()
  theirs = other.sample()
  if ours == theirs { return 100 }
  200 * longest_common_subsequence(ours, theirs) / (ours.size + theirs.size)
}

// Resemblance takes quadratic time, so it's judged by the start of a line.
const sample_size = 160

// A line in the wrong case or the wrong digits still resembles the right one, even if it fails.
fn Line.sample(self) -> List<Symbol> {
  lenient = Allowances { arabic_indic_digits: true, letter_case: true }

  // With digits alone, the bytes are counted as written, so that an old exercise keeps its hints.
  if not @allowances.go_beyond_digits() { return lenient.normalize(@text.first_items(sample_size)) }
  lenient.normalize(text_of(@key.first_items(sample_size)).first_items(sample_size))
}

fn differ_only_in_numbers(ours: [Symbol], theirs: [Symbol]) -> Bool {
  ours.any(is_digit)
    and theirs.any(is_digit)
    and ours.filter(symbol => not is_digit(symbol)) == theirs.filter(symbol => not is_digit(symbol))
}

fn is_digit(symbol: Symbol) -> Bool { symbol is '0'..='9' }

fn longest_common_subsequence(ours: [Symbol], theirs: [Symbol]) -> Int {
  claim 0 <= result <= ours.size

  // The answer for the part of ours that's done, and each prefix of theirs.
  var longest = List.filled(theirs.size + 1, 0)
  for done, our in ours {
    invariant longest.size == theirs.size + 1 and every size in longest { 0 <= size <= done }

    var diagonal = 0
    for at, their in theirs {
      invariant longest.size == theirs.size + 1 and 0 <= diagonal <= done
      invariant every end, size in longest {
        0 <= size <= if end <= at { done + 1 } else { done }
      }

      best = if our == their { diagonal + 1 } else { max(longest[at], longest[at + 1]) }
      diagonal = replace(edit longest[at + 1], best)
    }
  }

  longest[theirs.size]
}
