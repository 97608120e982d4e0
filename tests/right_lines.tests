// Tries the rules that right lines aren't blamed, and that a wrong one is paired with the likest,
// through the calls that a runner makes.

import /helpers { check, check_cut_off, exact, padding, size_until_cut, summary }
import /hints { Hint }
import /lines { Line }

type RunSize = Int where 1 <= it <= 30
type RightLines = Int where 2 <= it <= 20
type Distance = Int where 1 <= it <= 4
type Stem = Int where 0 <= it <= 7
type Candidates = Int where 2 <= it <= 13

// One line on one side and several on the other, of which none is right.
type StandIn { is_lone_line_printed: Bool, lone: Stem, others: [Stem; 13], count: Candidates }

type Mistake =
  | leave_out(RunSize)
  | add(RunSize)
  | misspell(RunSize)
  | swap(Distance)
  | stand_in(StandIn)

// Some of these resemble each other by their letters, and some only by all but their numbers.
const stems: List<Text> = [
  "row ", "raw ", "rows ", "row 9999999999", "n", "n8888888", "n=", "Total: ",
]

// An exercise with distinct lines, an attempt at it, and the hints that the attempt should get.
type Attempt { expected: List<Text> = [], output: List<Text> = [], hints: List<Text> = [] }

fn Attempt.expect_row(edit self) -> Text {
  row = "row {@expected.size}\n"
  @expected.push(row)
  row
}

fn Attempt.print_right(edit self, count: Int) {
  for _ in 0..count {
    row = @expect_row()
    @output.push(row)
  }
}

fn Attempt.expect_hint(edit self, slip: Str) {
  @hints.push("{slip} {@output.size + 1}/{@expected.size + 1}")
}

fn Attempt.make(edit self, mistake: Mistake) {
  match mistake {
    :leave_out(count) => {
      @expect_hint("missing({count})")
      for _ in 0..count { _ = @expect_row() }
    }
    :add(count) => {
      @expect_hint("extra({count})")

      // These look like the expected rows, so they could be taken for misspellings.
      for _ in 0..count { @output.push("row -{@output.size}\n") }
    }
    :misspell(count) => for _ in 0..count {
      @expect_hint("misspelled(2)")
      row = @expect_row()
      @output.push(row.replace("o", "a"))
    }
    :swap(distance) => {
      @expect_hint("swapped({distance})")
      first = @output.size
      @print_right(distance + 1)
      @output.swap(first, first + distance)
    }
    :stand_in(stretch) => @stand_in(stretch)
  }
}

// Returns the position of the likest line that resembles the lone one. A tie goes to the earliest.
fn partner_of(lone: Line, others: [Line]) -> Int? {
  for likeness in reverse 0..=100 {
    for at, other in others {
      if lone.resembles(other) and lone.likeness(other) == likeness { return at }
    }
  }

  none
}

// Adds lines to one text, with a hint that they're extra or missing.
fn Attempt.add_unpaired(edit self, lines: [Line], are_printed: Bool) {
  if lines.is_empty() { return }
  @expect_hint("{if are_printed { "extra" } else { "missing" }}({lines.size})")
  for line in lines { @add_line(line, are_printed) }
}

fn Attempt.add_line(edit self, line: Line, is_printed: Bool) {
  edit text = if is_printed { @output } else { @expected }
  text.push("{line.text.utf8_lossy()}\n")
}

fn Attempt.stand_in(edit self, stretch: StandIn) {
  // No other line has these numbers.
  first = 20 * (@output.size + @expected.size)
  lone = Line("{stems[stretch.lone]}0{first}".bytes, exact)
  others = List.filled_by(
    stretch.count,
    at => Line("{stems[stretch.others[at]]}0{first + 1 + at}".bytes, exact),
  )

  are_others_printed = not stretch.is_lone_line_printed
  at = partner_of(lone, others) else {
    @add_unpaired(if are_others_printed { others } else { [lone] }, are_printed: true)
    @add_unpaired(if are_others_printed { [lone] } else { others }, are_printed: false)
    return
  }

  @add_unpaired(others[..at], are_others_printed)
  @expect_hint("misspelled({lone.first_difference(others[at])})")
  @add_line(lone, stretch.is_lone_line_printed)
  @add_line(others[at], are_others_printed)
  @add_unpaired(others[at + 1..], are_others_printed)
}

// These texts are long and have many hints, which `check` compares after every chunk.
const chunk_size = 100

fn Attempt.hints_given(self) -> List<Hint> {
  report = check(@expected.join(""), @output.join(""), exact, chunk_size, u32.max_value())
  expect report.signal == :keep_going
  report.hints
}

fn Attempt.check(self) { expect summary(@hints_given()) == @hints.join(", ") }

test "among distinct lines, slips with two or more right lines between them get their own hints" (
  first: Mistake,
  later: List<(RightLines, Mistake)>,
  ending: RunSize?,
) {
  var attempt = Attempt {}
  attempt.make(first)
  for (right_lines, mistake) in later {
    attempt.print_right(right_lines)
    attempt.make(mistake)
  }

  attempt.print_right(ending else 0)
  attempt.check()
}

type FewRightLines = Int where 2 <= it <= 4

test "among distinct lines, a wrong line is one misspelling whichever expected line it equals" (
  before: (Mistake, FewRightLines)?,
  after: (FewRightLines, Mistake)?,
  ending: FewRightLines?,
) {
  var attempt = Attempt {}
  if before is some((mistake, right_lines)) {
    attempt.make(mistake)
    attempt.print_right(right_lines)
  }

  (ours, theirs, hint) = (attempt.output.size, attempt.expected.size, attempt.hints.size)
  attempt.make(:misspell(1))
  if after is some((right_lines, mistake)) {
    attempt.print_right(right_lines)
    attempt.make(mistake)
  }

  attempt.print_right(ending else 0)
  due = attempt.expected[theirs]
  for other in attempt.expected.filter(line => line != due) {
    column = other.bytes.common_prefix(due.bytes).size + 1
    attempt.output[ours] = other
    attempt.hints[hint] = "misspelled({column}) {ours + 1}/{theirs + 1}"
    attempt.check()
  }
}

type Shift = Int where -8 <= it <= 8

// Two such lines can make a swap, which is one hint fewer.
test "several wrong lines that equal expected ones need no more hints than any others" (
  slips: List<(Shift, FewRightLines, (Mistake, FewRightLines)?)>,
) {
  var attempt = Attempt {}, copies = List<(Size, Int)>()
  for (shift, right_lines, other) in slips {
    copies.push((attempt.output.size, attempt.expected.size + shift))
    attempt.make(:misspell(1))
    attempt.print_right(right_lines)
    if other is some((mistake, more_right_lines)) {
      attempt.make(mistake)
      attempt.print_right(more_right_lines)
    }
  }

  for (ours, theirs) in copies {
    attempt.output[ours] = attempt.expected[theirs.floor_mod(attempt.expected.size)]
  }

  expect attempt.hints_given().size <= attempt.hints.size
}

test "right lines that follow a slip and are printed twice are extra the second time" (
  start: RunSize?,
  mistake: Mistake,
  block: RightLines,
  ending: RunSize?,
) {
  // Added lines and the first copy would be one run, which is one hint.
  if mistake is :add(_) { return }

  var attempt = Attempt {}
  attempt.print_right(start else 0)
  attempt.make(mistake)
  attempt.print_right(block)
  attempt.expect_hint("extra({block})")
  attempt.output.append(copy attempt.output.last_items(block))
  attempt.print_right(ending else 0)
  attempt.check()
}

type FewLines = Int where 1 <= it <= 3

test "if lines are only left out, or only added, even one right line between them isn't blamed" (
  are_added: Bool,
  runs: List<(RunSize, FewLines)>,
  last: RunSize,
) {
  var attempt = Attempt {}
  for (count, right_lines) in runs {
    attempt.make(if are_added { :add(count) } else { :leave_out(count) })
    attempt.print_right(right_lines)
  }

  attempt.make(if are_added { :add(last) } else { :leave_out(last) })
  attempt.check()
}

type Ending = midline(RunSize) | endless_loop

// Ends the output with a cut, and leaves some rows that the program never gets to.
fn Attempt.check_cut_off(edit self, ending: Ending, unreached: Int) {
  var last = ""
  match ending {
    :midline(bytes) => {
      row = @expect_row()
      last = row.first_bytes(bytes)
    }
    :endless_loop => {
      @expect_hint("extra(300)")
      last = "here\n".repeat(300)
    }
  }

  for _ in 0..unreached { _ = @expect_row() }

  // The first line is made long enough for the cut to come at the last byte.
  expected = @expected.join("")
  output = padding(expected) + @output.join("") + last
  expect summary(check_cut_off(expected, output, exact, chunk_size).hints) == @hints.join(", ")
}

test "among distinct lines, a cut adds no hint and changes none" (
  slips: List<(RightLines, Mistake)>,
  last_right_lines: RightLines,
  ending: Ending,
  unreached: RunSize,
) {
  var attempt = Attempt {}
  attempt.make(:add(1))
  for (right_lines, mistake) in slips {
    attempt.print_right(right_lines)
    attempt.make(mistake)
  }

  attempt.print_right(last_right_lines)
  attempt.check_cut_off(ending, unreached)
}

type Passes = Int where 2 <= it <= 6

test "a program that leaves out runs and then starts again gets just one more hint" (
  start: RunSize?,
  runs: [(RunSize, RightLines); 3],
  count: FewLines,
  passes: Passes,
  few_spare_bytes: u8,
) {
  var attempt = Attempt {}
  attempt.print_right(start else 0)
  for (size, right_lines) in runs.first_items(count) {
    attempt.make(:leave_out(size))
    attempt.print_right(right_lines)
  }

  once = attempt.output.join("")
  endless = once.repeat(10_000 / once.size)
  (output, spare_bytes) = each(
    (once.repeat(passes), u32.max_value()),
    (endless, u32.max_value()),
    (endless, u32(few_spare_bytes)),
  )

  expected = attempt.expected.join("")
  lines = output[..size_until_cut(expected, output, exact, spare_bytes) - 1].count("\n") + 1
  attempt.expect_hint("extra({lines - attempt.output.size})")
  expect summary(check(expected, output, exact, chunk_size, spare_bytes).hints)
    == attempt.hints.join(", ")
}
