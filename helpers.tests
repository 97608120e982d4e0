import ./allowances { Allowances }
import ./checker { Checker, Report, usual_spare_bytes }
import ./hints { Hint }
import ./lines { Line }
import ./runaway { Signal }

pub const exact = Allowances {}
pub const any_digits = Allowances { arabic_indic_digits: true }

// Pushes the output through a checker, and returns its report. It also checks the rules that hold
// for any output, so that every test tries them.
pub fn check(
  expected: [u8],
  output: [u8],
  allowances: Allowances = exact,
  chunk_size: Size = 1,
  spare_bytes: u32 = usual_spare_bytes,
) -> Report {
  var checker = Checker.new(expected, allowances, spare_bytes), all_at_once = checker
  var signal = Signal.keep_going, given = List<Hint>()
  for chunk in output.chunks(chunk_size) {
    // A cut or a hint is never changed or withdrawn once it has been given.
    earlier = replace(edit signal, checker.push(chunk))
    expect earlier == :keep_going or earlier == signal
    expect checker.hints().starts_with(given)
    given.extend(checker.hints()[given.size..])
  }

  report = checker.finish()
  expect report.hints.starts_with(given) and report.signal == signal
  expect report.passed == report.hints.is_empty()
  expect signal == :keep_going or not report.passed

  // The chunks make no difference.
  expect all_at_once.push(output) == signal and all_at_once.finish() == report
  report
}

// Checks output whose size limit is set so that the cut comes at its last byte, and then pushes the
// rest too. The output has to be over twice the expected text's size, which `padding` can see to.
pub fn check_cut_off(
  expected: [u8],
  output: [u8],
  allowances: Allowances = exact,
  chunk_size: Size = 1,
  rest: [u8] = [],
) -> Report {
  spare_bytes = u32(output.size - 2 * expected.size - 1)
  report = check(expected, concat([output, rest]), allowances, chunk_size, spare_bytes)
  expect report.signal != :keep_going
  report
}

// Repeats one byte until it has used up all the room that output has before its spare bytes.
pub fn padding(expected: [u8], filler: Str = "x") -> Text { filler.repeat(2 * expected.size) }

// Returns how many bytes of the output can be pushed before a cut, including the one that it comes
// at.
pub fn size_until_cut(
  expected: [u8],
  output: [u8],
  allowances: Allowances,
  spare_bytes: u32 = usual_spare_bytes,
) -> Size {
  var checker = Checker.new(expected, allowances, spare_bytes)
  for at, byte in output {
    if checker.push([byte]) != :keep_going { return at + 1 }
  }

  output.size
}

pub fn slips(expected: [u8], output: [u8], allowances: Allowances = exact) -> Text {
  summary(check(expected, output, allowances).hints)
}

pub fn messages(expected: [u8], output: [u8], allowances: Allowances = exact) -> List<Text> {
  messages_in(check(expected, output, allowances))
}

pub fn messages_in(report: Report) -> List<Text> { report.hints.map(hint => hint.message()) }

// Returns these rows of the seven times table, each followed by the ending.
pub fn rows(first: Int, last: Int, ending: Str = "\n") -> Text {
  var text = ""
  for number in first..=last { text.add("7 x {number} = {7 * number}{ending}") }
  text
}

// Makes a line of each word.
pub fn lines_of(words: Str) -> List<Line> { words.words().map(word => Line(word.bytes, exact)) }

// Writes each hint as its slip, its output line and its expected line.
pub fn summary(hints: [Hint]) -> Text {
  hints.map(hint => "{hint.slip} {hint.output_line}/{hint.expected_line}").join(", ")
}
