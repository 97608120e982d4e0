// Tries the rule that right lines aren't blamed, through the calls that a runner makes.

import /checker { Checker }
import /helpers { exact, summary }

type RunSize = Int where 1 <= it <= 30
type RightLines = Int where 2 <= it <= 20
type Distance = Int where 1 <= it <= 4
type Mistake = leave_out(RunSize) | add(RunSize) | misspell(RunSize) | swap(Distance)

// An exercise with distinct lines, an attempt at it, and the hints that the attempt should get.
type Attempt { expected: List<Text> = [], output: List<Text> = [], hints: List<Text> = [] }

fn Attempt.expect_row(edit self) -> Text {
  row = "row {@expected.size}\n"
  @expected.push(row)
  row
}

fn Attempt.print_right(edit self, count: Int) {
  for _ in 0..count {
    row = @expect_row()
    @output.push(row)
  }
}

fn Attempt.expect_hint(edit self, slip: Str) {
  @hints.push("{slip} {@output.size + 1}/{@expected.size + 1}")
}

fn Attempt.make(edit self, mistake: Mistake) {
  match mistake {
    :leave_out(count) => {
      @expect_hint("missing({count})")
      for _ in 0..count { _ = @expect_row() }
    }
    :add(count) => {
      @expect_hint("extra({count})")

      // These look like the expected rows, so they could be taken for misspellings.
      for _ in 0..count { @output.push("row -{@output.size}\n") }
    }
    :misspell(count) => for _ in 0..count {
      @expect_hint("misspelled(2)")
      row = @expect_row()
      @output.push(row.replace("o", "a"))
    }
    :swap(distance) => {
      @expect_hint("swapped({distance})")
      first = @output.size
      @print_right(distance + 1)
      @output.swap(first, first + distance)
    }
  }
}

fn Attempt.check(self) {
  var checker = Checker.new(@expected.join(""), exact, spare_bytes: u32.max_value())
  expect checker.push(@output.join("")) == :keep_going
  expect summary(checker.finish().hints) == @hints.join(", ")
}

test "among distinct lines, slips with two or more right lines between them get their own hints" (
  first: Mistake,
  later: List<(RightLines, Mistake)>,
  ending: RunSize?,
) {
  var attempt = Attempt {}
  attempt.make(first)
  for (right_lines, mistake) in later {
    attempt.print_right(right_lines)
    attempt.make(mistake)
  }

  attempt.print_right(ending else 0)
  attempt.check()
}

type FewLines = Int where 1 <= it <= 3

test "if lines are only left out, or only added, even one right line between them isn't blamed" (
  are_added: Bool,
  runs: List<(RunSize, FewLines)>,
  last: RunSize,
) {
  var attempt = Attempt {}
  for (count, right_lines) in runs {
    attempt.make(if are_added { :add(count) } else { :leave_out(count) })
    attempt.print_right(right_lines)
  }

  attempt.make(if are_added { :add(last) } else { :leave_out(last) })
  attempt.check()
}

type Ending = midline(RunSize) | endless_loop

// Ends the output with a cut, and leaves some rows that the program never gets to.
fn Attempt.check_cut_off(edit self, ending: Ending, unreached: Int) {
  var last = ""
  match ending {
    :midline(bytes) => {
      row = @expect_row()
      last = row.first_bytes(bytes)
    }
    :endless_loop => {
      @expect_hint("extra(300)")
      last = "here\n".repeat(300)
    }
  }

  for _ in 0..unreached { _ = @expect_row() }

  // The first line is made long enough for the cut to come at the last byte.
  expected = @expected.join("")
  output = "x".repeat(2 * expected.size) + @output.join("") + last
  var checker = Checker.new(expected, exact, u32(output.size - 2 * expected.size - 1))
  expect checker.push(output) != :keep_going
  expect summary(checker.finish().hints) == @hints.join(", ")
}

test "among distinct lines, a cut adds no hint and changes none" (
  slips: List<(RightLines, Mistake)>,
  last_right_lines: RightLines,
  ending: Ending,
  unreached: RunSize,
) {
  var attempt = Attempt {}
  attempt.make(:add(1))
  for (right_lines, mistake) in slips {
    attempt.print_right(right_lines)
    attempt.make(mistake)
  }

  attempt.print_right(last_right_lines)
  attempt.check_cut_off(ending, unreached)
}
