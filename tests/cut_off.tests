// Tries on examples when output is cut off, and which hints it then gets.

import /allowances { Allowances }
import /checker { Checker, usual_spare_bytes }
import /helpers {
  any_digits, check, check_cut_off, exact, messages, messages_in, padding, rows, size_until_cut,
  slips, summary,
}
import /runaway { Signal }

test "an exercise may ask for repetition, even in digits that double its size" {
  expect check("7".repeat(5000), "٧".repeat(5000), any_digits, spare_bytes: 0).passed
}

test "a cut is final, and the output fails" {
  var checker = Checker.new("go\n", exact, usual_spare_bytes)
  expect checker.push("go\n") == :keep_going
  expect checker.push("go\n".repeat(1000)) == :repeating
  expect checker.push("something else\n") == :repeating

  report = checker.finish()
  expect not report.passed and report.signal == :repeating
}

test "a block that repeats and ends on the first byte past the limit is called repeating" {
  (spare_bytes, signal, cut) = each((u32(2046), Signal.too_long, 2053), (2047, :repeating, 2054))
  output = "again\n".repeat(1000)
  expect size_until_cut("Hi\n", output, exact, spare_bytes) == cut

  report = check("Hi\n", output, spare_bytes: spare_bytes)
  expect report.signal == signal
  expect messages_in(report) == [`Line 1: 343 extra lines, starting with "again"`]
}

test "a loop that never ends is one run of extra lines" {
  report = check("Number?\nBye\n", "Number?\n".repeat(1000))
  expect summary(report.hints) == "extra(258) 2/2"  // 2,072 bytes in all
}

test "lines that a program never got to print aren't missing" {
  expected = "Sum: 5\nMean: 2\nDone\n"
  report = check(expected, "here\n".repeat(500) + expected)
  expect report.signal == :repeating and not report.passed
  expect messages_in(report) == [`Line 1: 418 extra lines, starting with "here"`]
}

test "a line that was skipped before the cut is still missing" {
  expect messages(rows(1, 10), rows(1, 1) + rows(3, 6) + "here\n".repeat(900)) == [
    `Line 2: missing line "7 x 2 = 14" (line 2 of the expected text)`,
    `Line 6: 443 extra lines, starting with "here"`,
  ]
}

test "a loop that prints the last expected line hasn't skipped the rest" {
  expect slips(rows(1, 10) + "Done\n", rows(1, 2) + each("Done\n", "Dune\n").repeat(900))
    == "extra(452) 3/3"
}

// Puts a long extra line first, so that the cut comes at the output's last byte.
fn slips_before_cut(expected: Str, output: [u8], allowances: Allowances = exact) -> Text {
  report = check_cut_off(expected, concat([padding(expected), "\n", output]), allowances)
  expect report.signal == :too_long
  summary(report.hints)
}

test "one right line before a cut shows that those before it were skipped" {
  expect slips_before_cut(rows(1, 10), rows(1, 4) + each(rows(9, 9), "7 x 9 = 63"))
    == "extra(1) 1/1, missing(4) 6/5"
  expect slips(rows(1, 10), rows(1, 1) + rows(6, 6) + "here\n".repeat(900))
    == "missing(4) 2/2, extra(450) 3/7"
}

test "a right line that the cut interrupts isn't blamed" {
  expected = rows(1, 10)
  output = "x".repeat(each(172, 175)) + "\n" + expected
  report = check(expected, output, spare_bytes: 0)
  expect report.signal == :too_long and summary(report.hints) == "extra(1) 1/1"
}

test "an interrupted line is spared at any byte, even inside a letter or an allowed digit" {
  line = "المجموع ٤٢".bytes
  start = line[..each(1..=line.size)]
  expected = each("المجموع 42", "المجموع ٤٢\n", "المجموع 42\nBye\n")
  expect slips_before_cut(expected, start, any_digits) == "extra(1) 1/1"
}

test "an interrupted line is spared just after another slip" {
  start = rows(1, 4)
  expect slips_before_cut(rows(1, 10), start + "7 x 5 = 36\n7 x 6")
    == "extra(1) 1/1, misspelled(10) 6/5"
  expect slips_before_cut(rows(1, 10), start + "oops\n7 x 5") == "extra(1) 1/1, extra(1) 6/5"
  expect slips_before_cut(rows(1, 10), start + "oops\n7 x 6") == "extra(1) 1/1, misspelled(1) 6/5"
  expect slips_before_cut(rows(1, 10), "7 x 0 = 0\n7 x 1 =") == "extra(2) 1/1"
  expect slips_before_cut("a\nb\n10\nc\n1\n", "a\nb\n1") == "extra(1) 1/1"
}

test "an interrupted line is blamed if it couldn't have become the next one" {
  expect slips_before_cut(rows(1, 10), rows(1, 4) + "7 x 5 = 4")
    == "extra(1) 1/1, misspelled(9) 6/5"
  expect slips_before_cut(rows(1, 10), rows(1, 4) + "7 x 9") == "extra(1) 1/1, extra(1) 6/5"
  expect slips_before_cut(rows(1, 4), rows(1, 4) + "7") == "extra(1) 1/1, extra(1) 6/5"
  expect slips_before_cut("a\n4\n", ['a', '\n', 0xD9]) == "extra(1) 1/1, misspelled(1) 3/2"
  expect slips_before_cut("a\nb\n", ['a', '\n', 0xD9], any_digits)
    == "extra(1) 1/1, misspelled(1) 3/2"
}

test "a line that was cut off isn't blamed for its newline" {
  expect slips("ha\n", "ha".repeat(5000)) == "misspelled(3) 1/1"

  report = check("ha\n", "hahahaha", spare_bytes: 0)
  expect report.signal == :too_long and summary(report.hints) == "misspelled(3) 1/1"
}

test "after a cut, a last newline is only extra if the last line was reached" {
  expect slips_before_cut("a\nb\nc", "a\nb\n") == "extra(1) 1/1"
  expect slips_before_cut("a\nb\nc", "a\nb\nc\n") == "extra(1) 1/1, extra_newline 4/3"
}
