// Lemmas that relate the lines that count to the lines as they were written.

part of numbering

// Each number is that of the line that counts, and has the right ones before and after it.
proof fn numbers_find_lines(lines: [[Symbol]], allowances: Allowances, at: Int) {
  spec counted = allowances.counted_lines(lines)
  spec start = lines_before(at, line_numbers(lines, allowances))

  require 0 <= at <= counted.size
  decreases lines.size

  claim 0 <= start <= lines.size
  claim allowances.counted_before(lines, start) == at
  claim if at < counted.size {
    start < lines.size and lines[start] == counted[at] and allowances.count_line(lines[start])
  }

  if lines.last() is some(last) {
    shorter = lines[..lines.size - 1]
    if at <= allowances.counted_lines(shorter).size { numbers_find_lines(shorter, allowances, at) }
  }
}

// The empty lines that end a text begin just after the last line that counts.
pub proof fn empty_lines_follow_last_number(lines: [[Symbol]], allowances: Allowances) {
  spec start = line_numbers(lines, allowances).last() else 0

  decreases lines.size

  claim are_empty(lines, start, lines.size, allowances)
  claim start == 0 or allowances.count_line(lines[start - 1])

  if lines.size > 0 {
    empty_lines_follow_last_number(lines[..lines.size - 1], allowances)
  }
}

pub proof fn one_more_line(lines: [[Symbol]], line: [Symbol], allowances: Allowances) {
  spec numbers = line_numbers(lines, allowances)
  spec counted = allowances.counted_lines(lines)

  claim if allowances.count_line(line) {
    line_numbers(lines + [line], allowances) == numbers + [lines.size + 1]
      and allowances.counted_lines(lines + [line]) == counted + [line]
  } else {
    line_numbers(lines + [line], allowances) == numbers
      and allowances.counted_lines(lines + [line]) == counted
  }
}

// Hints that are fair to the lines that count are fair to those that were written, once they're
// renumbered.
pub proof fn renumbering_is_fair(
  hints: [Hint],
  plain: [Hint],
  printed: [[Symbol]],
  expected: [[Symbol]],
  allowances: Allowances,
) {
  spec ours = line_numbers(printed, allowances)
  spec theirs = line_numbers(expected, allowances)

  require every hint in plain {
    is_fair(hint, allowances.counted_lines(printed), allowances.counted_lines(expected))
  }

  require hints.size == plain.size
  require if allowances.empty_lines {
    every at, hint in hints { is_renumbered(hint, plain[at], ours, theirs) }
  } else {
    hints == plain
  }

  claim every at, hint in hints {
    is_fair_as_written(hint, printed, expected, allowances)
      and misses_the_rest_as_written(hint, expected, allowances)
        == misses_the_rest(plain[at], theirs.size)
      and if plain[at].slip is :missing(_) | :extra(_) {
        is_renumbered(hint, plain[at], ours, theirs)
      }
  } by {
    renumbered_hint_is_fair(hint, plain[at], printed, expected, allowances)
  }
}

proof fn renumbered_hint_is_fair(
  hint: Hint,
  plain: Hint,
  printed: [[Symbol]],
  expected: [[Symbol]],
  allowances: Allowances,
) {
  spec ours = line_numbers(printed, allowances)
  spec theirs = line_numbers(expected, allowances)

  require is_fair(plain, allowances.counted_lines(printed), allowances.counted_lines(expected))
  require if allowances.empty_lines {
    is_renumbered(hint, plain, ours, theirs)
  } else {
    hint == plain
  }

  claim is_fair_as_written(hint, printed, expected, allowances)
  claim misses_the_rest_as_written(hint, expected, allowances)
    == misses_the_rest(plain, theirs.size)
  claim if plain.slip is :missing(_) | :extra(_) { is_renumbered(hint, plain, ours, theirs) }

  if plain.slip is not :missing_newline | :extra_newline {
    numbers_find_lines(printed, allowances, plain.output_line - 1)
    numbers_find_lines(expected, allowances, plain.expected_line - 1)
    if plain.slip is :swapped(distance) {
      numbers_find_lines(printed, allowances, plain.output_line - 1 + distance)
    }
  }
}
