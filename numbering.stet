// The aligner never sees an empty line that's allowed, so its hints count only the other lines.
// This gives them the numbers that a student sees, which include empty lines.

part proofs/numbering

import ./allowances { Allowances }
import ./hints { Hint, Slip, is_fair, misses_the_rest }
import ./lines {
  all_lines, finished_lines, most_lines, normal_forms, unfinished_ends_text, unfinished_line,
}
import ./symbols { Symbol }

pub type Numbering {
  // Unless empty lines are allowed, the aligner's own numbers are right. The lists then stay empty,
  // so that no line or hint is stored twice.
  pub readonly is_needed: Bool,
  // The number of each line that counts, in each text.
  pub readonly expected: List<Size> = [],
  pub readonly printed: List<Size> = [],
  pub readonly hints: List<Hint> = [],
}
  claim are_in_order(@expected, most_lines) and are_in_order(@printed, most_lines)

pub spec fn are_in_order(numbers: [Int], last: Int) -> Bool {
  (every number in numbers { 1 <= number <= last }) and every a in 0..numbers.size {
    every b in a..numbers.size { numbers[a] <= numbers[b] }
  }
}

// The numbers of the lines that count.
pub spec fn line_numbers(lines: [[Symbol]], allowances: Allowances) -> [Int] {
  claim result.size == allowances.counted_lines(lines).size and are_in_order(result, lines.size)
  claim if not allowances.empty_lines {
    every at, number in result { number == at + 1 }
  }

  last = lines.last() else return []
  before = line_numbers(lines[..lines.size - 1], allowances)
  if allowances.count_line(last) { before + [lines.size] } else { before }
}

// How many lines were written before the one that counts at this position, or if it's past the
// last of those, up to that last one.
pub spec fn lines_before(at: Int, numbers: [Int]) -> Int {
  if 0 <= at < numbers.size { numbers[at] - 1 } else { numbers.last() else 0 }
}

// Whether the hint is the plain one, which counts only the lines that have these numbers.
pub spec fn is_renumbered(hint: Hint, plain: Hint, printed: [Int], expected: [Int]) -> Bool {
  hint.output_line == lines_before(plain.output_line - 1, printed) + 1
    and hint.expected_line == lines_before(plain.expected_line - 1, expected) + 1
    and if plain.slip is :swapped(apart) {
      hint.slip is :swapped(distance)
        and hint.output_line + distance == lines_before(plain.output_line - 1 + apart, printed) + 1
    } else {
      hint.slip == plain.slip
    }
}

// Whether it has the numbers of these lines, if any are needed.
pub spec fn Numbering.has_numbered(
  self,
  printed: [[Symbol]],
  expected: [[Symbol]],
  allowances: Allowances,
) -> Bool {
  @is_needed == allowances.empty_lines
    and if @is_needed {
      @printed == line_numbers(printed, allowances)
        and @expected == line_numbers(expected, allowances)
    }
}

// Whether its hints are the first of these, renumbered.
pub spec fn Numbering.follows(self, plain: [Hint]) -> Bool {
  @hints.size <= plain.size
    and every at, hint in @hints { is_renumbered(hint, plain[at], @printed, @expected) }
}

// Whether it has renumbered all of these, if that's needed.
pub spec fn Numbering.has_caught_up(self, plain: [Hint]) -> Bool {
  @follows(plain) and @hints.size == if @is_needed { plain.size } else { 0 }
}

// Whether both lines of any swap are among this many.
pub spec fn swaps_within(hint: Hint, lines: Int) -> Bool {
  if hint.slip is :swapped(distance) { 1 <= hint.output_line <= lines - distance }
}

// Says what `is_fair` does, of all the lines that were written. A line that doesn't count is never
// blamed, or counted among those that are. It also says which hint about the size limit is fair.
pub spec fn is_fair_as_written(
  hint: Hint,
  printed: [[Symbol]],
  expected: [[Symbol]],
  allowances: Allowances,
) -> Bool {
  ours = hint.output_line - 1
  theirs = hint.expected_line - 1
  is_printed = 0 <= ours < printed.size and allowances.count_line(printed[ours])
  is_expected = 0 <= theirs < expected.size and allowances.count_line(expected[theirs])
  match hint.slip {
    :missing_newline | :extra_newline => true
    _ if not (0 <= ours <= printed.size and 0 <= theirs <= expected.size) => false
    :missing(count) => is_expected and 1 <= count <= counted_from(theirs, expected, allowances)
    :extra(count) => is_printed and 1 <= count <= counted_from(ours, printed, allowances)
    :swapped(distance) => {
      apart = allowances.counted_before(printed, ours + distance)
        - allowances.counted_before(printed, ours)
      other =
        allowances.counted_lines(expected).get(allowances.counted_before(expected, theirs) + apart)
      is_printed
        and is_expected
        and ours + distance < printed.size
        and printed[ours] != expected[theirs]
        and (other is some(line) and printed[ours] == line)
        and printed[ours + distance] == expected[theirs]
    }
    :misspelled(_) => is_printed and is_expected and printed[ours] != expected[theirs]
    :too_many_ignored =>
      ours == printed.size - 1 and not are_empty(printed, ours - 100, ours, allowances)
    :too_many_empty_lines => ours + 100 < printed.size
      and are_empty(printed, ours, printed.size - 1, allowances)
      and not are_empty(printed, ours - 1, ours, allowances)
  }
}

// Whether there's a line at each of these positions, and it's an empty one that's allowed.
pub spec fn are_empty(lines: [[Symbol]], start: Int, end: Int, allowances: Allowances) -> Bool {
  0 <= start
    and end <= lines.size
    and every at in start..end { not allowances.count_line(lines[at]) }
}

// Whether the hint calls lines missing right up to the last one that counts.
pub spec fn misses_the_rest_as_written(
  hint: Hint,
  expected: [[Symbol]],
  allowances: Allowances,
) -> Bool {
  hint.slip is :missing(count)
    and count >= counted_from(hint.expected_line - 1, expected, allowances)
}

spec fn counted_from(start: Int, lines: [[Symbol]], allowances: Allowances) -> Int {
  allowances.counted_lines(lines).size - allowances.counted_before(lines, start)
}

pub fn Numbering.new(expected: [u8], allowances: Allowances) -> Numbering {
  claim result.has_numbered([], all_lines(expected, allowances), allowances)
  claim result.hints.is_empty()

  if not allowances.empty_lines { return Numbering { is_needed: false } }

  var numbers = List<Size>(), number = 0
  spec parts = expected.parts('\n')
  spec lines = normal_forms(parts, allowances)
  for line in expected.split('\n') {
    invariant 0 <= number <= parts.size and _rest.remaining() == parts[number..]
    invariant numbers == line_numbers(lines[..number], allowances)

    number += 1
    if not allowances.normalize(line).is_empty() { numbers.push(number) }
  }

  proof unfinished_ends_text(expected)
  prove lines[..lines.size - 1] == normal_forms(finished_lines(expected), allowances)
  Numbering { is_needed: true, expected: numbers }
}

// Notes the number of a printed line that counts.
pub fn Numbering.add_line(edit self, number: Size) {
  proved require 1 <= number <= most_lines and if @is_needed { are_in_order(@printed, number) }

  claim if @is_needed { @printed == old @printed + [number] }
  claim @is_needed == old @is_needed and @expected == old @expected and @hints == old @hints

  // It changes no number in a hint about the earlier lines.
  claim every plain: [Hint] {
    if (old self).follows(plain) and every hint in plain {
      1 <= hint.output_line <= old @printed.size and swaps_within(hint, old @printed.size)
    } {
      @follows(plain)
    }
  }

  if @is_needed { @printed.push(number) }
}

// Takes all the aligner's hints, and renumbers those that are new.
pub inline fn Numbering.catch_up(edit self, plain: [Hint]) {
  proved require @can_renumber(plain)

  claim if @is_needed { @has_caught_up(plain) } else { @hints == old @hints }
  claim (old @hints).is_prefix_of(@hints)
  claim @is_needed == old @is_needed and @printed == old @printed and @expected == old @expected

  if not @is_needed { return }
  for hint in plain[@hints.size..] { @hints.push(@renumber(hint)) }
}

// Returns the hints that it has caught up with, as a student should see them.
pub fn Numbering.as_written(self, plain: [Hint]) -> [Hint] {
  if @is_needed { @hints } else { plain }
}

// Takes the aligner's last list of hints, and returns it as a student should see it.
pub fn Numbering.finish(take self, take plain: List<Hint>) -> List<Hint> {
  proved require @can_renumber(plain)

  spec before = old self

  claim result.size == (old plain).size
  claim if before.is_needed {
    before.hints.is_prefix_of(result) and every at, hint in result {
      is_renumbered(hint, (old plain)[at], before.printed, before.expected)
    }
  } else {
    result == old plain
  }

  @catch_up(plain)
  if @is_needed { @hints } else { plain }
}

spec fn Numbering.can_renumber(self, plain: [Hint]) -> Bool {
  if @is_needed {
    @follows(plain) and every hint in plain { swaps_within(hint, @printed.size) }
  }
}

fn Numbering.renumber(self, hint: Hint) -> Hint {
  proved require swaps_within(hint, @printed.size)

  claim is_renumbered(result, hint, @printed, @expected)

  output_line = number_of(hint.output_line, @printed)
  slip: Slip = if hint.slip is :swapped(distance) {
    :swapped(number_of(hint.output_line + distance, @printed) - output_line)
  } else {
    hint.slip
  }

  Hint { ..hint, slip, output_line, expected_line: number_of(hint.expected_line, @expected) }
}

// Returns the number of the expected line that was due at the output's last line, if none is wrong.
pub fn Numbering.line_due_at(self, last_line: Size) -> Size {
  claim if @is_needed { 1 <= result <= (@expected.last() else 0) + 1 } else { result == last_line }

  if not @is_needed { return last_line }
  number_of(@printed.size + if @printed.last() == last_line { 0 } else { 1 }, @expected)
}

// Returns the number of the first of the empty lines just before the output's last line, or its own
// if there are none.
pub fn Numbering.first_empty_line_before(self, last_line: Size) -> Size {
  if not @is_needed { return last_line }
  counted = @printed.size - if @printed.last() == last_line { 1 } else { 0 }
  (@printed.get(counted - 1) else 0) + 1
}

// Returns the number of the nth line that counts. If there are fewer, it's the one after the last.
fn number_of(nth: Int, numbers: [Size]) -> Size {
  proved require nth >= 0 and are_in_order(numbers, most_lines)

  claim result == lines_before(nth - 1, numbers) + 1

  numbers.get(nth - 1) else (numbers.last() else 0) + 1
}
