// What it means for output to be right but for one run of lines. These terms are only for claims,
// and use none of the code's limits or helpers.

import ./allowances { Allowances }
import ./lines { all_lines, has_one_more_run, normal_lines }
import ./numbering { line_numbers, lines_before }
import ./symbols { Symbol }

// The lines of the two texts, with the allowed differences taken out, and the number that each had
// as it was written.
pub spec data Texts {
  printed: List<List<Symbol>>,
  expected: List<List<Symbol>>,
  end_alike: Bool,
  printed_numbers: List<Int>,
  expected_numbers: List<Int>,
}

pub spec fn texts_of(output: [u8], expected: [u8], allowances: Allowances) -> Texts {
  Texts {
    printed: normal_lines(output, allowances),
    expected: normal_lines(expected, allowances),
    end_alike: allowances.end_alike(output, expected),
    printed_numbers: line_numbers(all_lines(output, allowances), allowances),
    expected_numbers: line_numbers(all_lines(expected, allowances), allowances),
  }
}

// How many lines of each text were written before this position, including empty ones.
pub spec fn Texts.printed_before(self, at: Int) -> Int { lines_before(at, @printed_numbers) }

pub spec fn Texts.expected_before(self, at: Int) -> Int { lines_before(at, @expected_numbers) }

// How many lines too many were printed. It's negative if there were too few.
pub spec fn Texts.surplus(self) -> Int { @printed.size - @expected.size }

// Whether the only slip is a run of 1 to 12 added or missing lines at `start`. If the run ends the
// text, the last newline is part of it.
pub spec fn Texts.differ_by_run(self, start: Int) -> Bool {
  -12 <= @surplus() <= 12
    and (has_one_more_run(@printed, @expected, start)
      or has_one_more_run(@expected, @printed, start))
    and (@end_alike or start == min(@printed.size, @expected.size))
}

// Whether the texts agree on this many lines, and no more.
pub spec fn Texts.first_differ_at(self, first: Int) -> Bool {
  shorter = min(@expected.size, @printed.size)
  0 <= first <= shorter
    and (every at in 0..first { @expected[at] == @printed[at] })
    and (first == shorter or @expected[first] != @printed[first])
}

// Whether the expected lines are distinct, and the only slip is that the one at `gone` is missing.
pub spec fn Texts.lack_one_distinct_line(self, gone: Int) -> Bool {
  @surplus() == -1 and @differ_by_run(gone) and every a, line in @expected {
    every b, other in @expected { a == b or line != other }
  }
}

// Shows that real texts meet these conditions, so the claims that suppose them aren't empty.
pub proof fn conditions_can_be_met() {
  spec any_digits = Allowances { arabic_indic_digits: true }
  spec doubled = texts_of("a\na\nb\n", "a\nb\n", any_digits)

  spec spaced = texts_of("\na\n\n\nc\n", "a\n\nb\nc\n", Allowances { empty_lines: true })

  claim spaced.lack_one_distinct_line(1)
    and spaced.printed_before(1) == 4
    and spaced.expected_before(1) == 2
  claim texts_of("١\nc", "1\nb\nc", any_digits).lack_one_distinct_line(1)
  claim doubled.differ_by_run(0) and doubled.first_differ_at(1)
}
