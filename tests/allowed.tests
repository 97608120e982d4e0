// Tries each allowance beyond digits on examples, through the calls that a runner makes.

import /allowances { Allowances }
import /checker { Checker, Report, usual_spare_bytes }

const any_case = Allowances { letter_case: true }

// Also checks that one byte at a time gives the same report.
fn check(expected: [u8], output: [u8], allowances: Allowances) -> Report {
  var whole = Checker.new(expected, allowances, usual_spare_bytes), piecemeal = whole
  _ = whole.push(output)
  for byte in output { _ = piecemeal.push([byte]) }

  report = whole.finish()
  expect piecemeal.finish() == report and report.passed == report.hints.is_empty()
  report
}

fn messages(expected: [u8], output: [u8], allowances: Allowances) -> List<Text> {
  check(expected, output, allowances).hints.map(hint => hint.message())
}

test "case lets A to Z equal a to z, and no other letters" {
  expect check("Hello, World!\n", "hello, WORLD!\n", any_case).passed
  expect not check("Hello, World!\n", "hello, WORLD!\n", Allowances {}).passed
  expect not check("É\n", "é\n", any_case).passed
  expect messages("Hello, World!\n", "hello, word!\n", any_case)
    == [`Line 1, column 11: misspelled, "hello, word!" should be "Hello, World!"`]
}
