import ./helpers {
  any_digits, check, check_cut_off, exact, messages, messages_in, padding, rows, size_until_cut,
  slips, summary,
}

test "correct output passes, in chunks of any size" {
  text = each("", "\n", "one\ntwo\n", "no newline", "المجموع: ٤٢\n")
  expect check(text, text, each(exact, any_digits), each(1..5)).passed
}

test "small differences fail" {
  output = each("", "Sum: 42", "Sum: 42\n\n", "Sum: 42\r\n", "Sum: 42 \n", "sum: 42\n", "Sum: 4")
  expect not check("Sum: 42\n", output, each(exact, any_digits)).passed
}

test "Arabic-Indic digits pass only if they're allowed, and have the right value" {
  chunk_size = each(1..4)
  expect check("42\n", "٤٢\n", any_digits, chunk_size).passed
  expect check("٤2\n", "4٢\n", any_digits, chunk_size).passed
  expect not check("42\n", "٤٢\n", exact, chunk_size).passed
  expect not check("42\n", "٤٣\n", any_digits, chunk_size).passed
  expect not check("42\n", "۴۲\n", any_digits, chunk_size).passed
}

test "half a digit at the end is a difference" {
  expect not check("4", ['4', 0xD9], any_digits).passed
  expect check(['4', 0xD9], ['4', 0xD9], any_digits).passed
}

test "an exercise may ask for repetition, even in digits that double its size" {
  expect check("7".repeat(5000), "٧".repeat(5000), any_digits, spare_bytes: 0).passed
}

test "a cut is final, and the output fails" {
  var checker = Checker.new("go\n", exact, usual_spare_bytes)
  expect checker.push("go\n") == :keep_going
  expect checker.push("go\n".repeat(1000)) == :repeating
  expect checker.push("something else\n") == :repeating

  report = checker.finish()
  expect not report.passed and report.signal == :repeating
}

test slips {
  "a\nb\n", "a\nb"    => "missing_newline 2/2"
  "a\nb", "a\nb\n"    => "extra_newline 2/2"
  "a\nb\n", "b"       => "missing(1) 1/1, missing_newline 1/2"
  "a\nb\n", "a\nx\nb" => "extra(1) 2/2, missing_newline 3/2"
  "a\nbee\n", "a\nbe" => "misspelled(3) 2/2, missing_newline 2/2"
  "a\nb", "a\n"       => "missing(1) 2/2"
  "a\nb\n", "a\nb\nc" => "extra(1) 3/3"
  "a\n", "a\n\n"      => "extra(1) 2/2"
  "a\n", "a\r\n"      => "misspelled(2) 1/1"
  "a", ""             => "missing(1) 1/1"
  "", "a"             => "extra(1) 1/1"
  "", ""              => ""
}

test "one run is one hint, at the first line where the texts differ" {
  expect slips("a\nb\nc\n", "a\nc\n") == "missing(1) 2/2"
  expect slips("a\nb\nc\n", "a\nb\na\nb\nc\n") == "extra(2) 3/3"
  expect slips("a\nb\na\nb\nc\n", "a\nb\nc\n") == "missing(2) 3/3"
}

test "a run at the end is one hint, whichever text lacks its last newline" {
  expect slips("a\nb\na\nb", each("a\nb", "a\nb\n")) == "missing(2) 3/3"
  expect slips(each("a\nb", "a\nb\n"), "a\nb\na\nb") == "extra(2) 3/3"
}

test "allowed digits aren't slips, and a hint shows them as they were printed" {
  report = check("1\n2\n3 cats\n", "١\n٣ bats\n", any_digits, each(1, 100))
  expect summary(report.hints) == "missing(1) 2/2, misspelled(3) 2/3"
  expect report.hints[1].printed == "٣ bats".bytes
}

test "a loop that never ends is one run of extra lines" {
  report = check("Number?\nBye\n", "Number?\n".repeat(1000))
  expect summary(report.hints) == "extra(258) 2/2"  // 2,072 bytes in all
}

test "a line that was cut off isn't blamed for its newline" {
  expect slips("ha\n", "ha".repeat(5000)) == "misspelled(3) 1/1"

  report = check("ha\n", "hahahaha", spare_bytes: 0)
  expect report.signal == :too_long and summary(report.hints) == "misspelled(3) 1/1"
}

// Makes a line of each word, but four of MENU.
fn session(words: Str) -> Text {
  "{words.words().list().join("\n")}\n".replace("MENU", "1. Add\n2. List\n3. Quit\nChoice:")
}

const short_session = "MENU Added MENU Sara MENU Bye"

// Also checks that the output fails, and that chunks of every size give the same report.
fn session_messages(output: Str, expected: Str = short_session) -> List<Text> {
  report = check(session(expected), session(output))
  expect not report.passed
  for chunk_size in 2..session(output).size {
    expect check(session(expected), session(output), exact, chunk_size) == report
  }

  messages_in(report)
}

test "a menu that's printed twice is one run of extra lines" {
  expect session_messages("MENU MENU Added MENU Sara MENU Bye")
    == [`Line 5: 4 extra lines, starting with "1. Add"`]
}

test "a line that's printed twice is extra the second time" {
  report = check(session(short_session), "1. Add\n" + session(short_session), exact, each(1..150))
  expect not report.passed
  expect messages_in(report) == [`Line 2: extra line "1. Add"`]
}

test "an extra answer and its menu are one run" {
  expect session_messages("MENU Added MENU Invalid MENU Sara MENU Bye")
    == [`Line 10: 5 extra lines, starting with "Invalid"`]
}

test "two menus that are each printed twice are two runs" {
  expect session_messages("MENU Added MENU MENU Sara MENU MENU Bye") == [
    `Line 10: 4 extra lines, starting with "1. Add"`,
    `Line 19: 4 extra lines, starting with "1. Add"`,
  ]
}

test "a missing answer between two menus is one missing line" {
  expect session_messages("MENU MENU Sara MENU Bye")
    == [`Line 5: missing line "Added" (line 5 of the expected text)`]
}

test "two missing answers and the menu between them are one run" {
  expected = "MENU Added MENU Sara MENU Removed MENU Empty MENU Bye"
  expect session_messages("MENU MENU Removed MENU Empty MENU Bye", expected)
    == [`Line 5: 6 missing lines, starting with "Added" (line 5 of the expected text)`]
}

test "one wrong answer among menus is one hint, even if it's the next answer" {
  menu = "1. Add\n2. List\n3. Quit\n"
  rest = "{menu}Empty\n{menu}Added\n{menu}Bye\n"
  expect slips("{menu}Added\n{rest}", "{menu}Empty\n{rest}") == "misspelled(1) 4/4"
}

test "lines that a program never got to print aren't missing" {
  expected = "Sum: 5\nMean: 2\nDone\n"
  report = check(expected, "here\n".repeat(500) + expected)
  expect report.signal == :repeating and not report.passed
  expect messages_in(report) == [`Line 1: 418 extra lines, starting with "here"`]
}

test "a block that repeats and ends on the first byte past the limit is called repeating" {
  (spare_bytes, signal, cut) = each((u32(2046), Signal.too_long, 2053), (2047, :repeating, 2054))
  output = "again\n".repeat(1000)
  expect size_until_cut("Hi\n", output, exact, spare_bytes) == cut

  report = check("Hi\n", output, spare_bytes: spare_bytes)
  expect report.signal == signal
  expect messages_in(report) == [`Line 1: 343 extra lines, starting with "again"`]
}

test "a line that was skipped before the cut is still missing" {
  expect messages(rows(1, 10), rows(1, 1) + rows(3, 6) + "here\n".repeat(900)) == [
    `Line 2: missing line "7 x 2 = 14" (line 2 of the expected text)`,
    `Line 6: 443 extra lines, starting with "here"`,
  ]
}

test "a right line that the cut interrupts isn't blamed" {
  expected = rows(1, 10)
  output = "x".repeat(each(172, 175)) + "\n" + expected
  report = check(expected, output, spare_bytes: 0)
  expect report.signal == :too_long and summary(report.hints) == "extra(1) 1/1"
}

// Puts a long extra line first, so that the cut comes at the output's last byte.
fn slips_before_cut(expected: Str, output: [u8], allowances: Allowances = exact) -> Text {
  report = check_cut_off(expected, concat([padding(expected), "\n", output]), allowances)
  expect report.signal == :too_long
  summary(report.hints)
}

test "an interrupted line is spared at any byte, even inside a letter or an allowed digit" {
  line = "المجموع ٤٢".bytes
  start = line[..each(1..=line.size)]
  expected = each("المجموع 42", "المجموع ٤٢\n", "المجموع 42\nBye\n")
  expect slips_before_cut(expected, start, any_digits) == "extra(1) 1/1"
}

test "an interrupted line is blamed if it couldn't have become the next one" {
  expect slips_before_cut(rows(1, 10), rows(1, 4) + "7 x 5 = 4")
    == "extra(1) 1/1, misspelled(9) 6/5"
  expect slips_before_cut(rows(1, 10), rows(1, 4) + "7 x 9") == "extra(1) 1/1, extra(1) 6/5"
  expect slips_before_cut(rows(1, 4), rows(1, 4) + "7") == "extra(1) 1/1, extra(1) 6/5"
  expect slips_before_cut("a\n4\n", ['a', '\n', 0xD9]) == "extra(1) 1/1, misspelled(1) 3/2"
  expect slips_before_cut("a\nb\n", ['a', '\n', 0xD9], any_digits)
    == "extra(1) 1/1, misspelled(1) 3/2"
}

test "an interrupted line is spared just after another slip" {
  start = rows(1, 4)
  expect slips_before_cut(rows(1, 10), start + "7 x 5 = 36\n7 x 6")
    == "extra(1) 1/1, misspelled(10) 6/5"
  expect slips_before_cut(rows(1, 10), start + "oops\n7 x 5") == "extra(1) 1/1, extra(1) 6/5"
  expect slips_before_cut(rows(1, 10), start + "oops\n7 x 6") == "extra(1) 1/1, misspelled(1) 6/5"
  expect slips_before_cut(rows(1, 10), "7 x 0 = 0\n7 x 1 =") == "extra(2) 1/1"
  expect slips_before_cut("a\nb\n10\nc\n1\n", "a\nb\n1") == "extra(1) 1/1"
}

test "one right line before a cut shows that those before it were skipped" {
  expect slips_before_cut(rows(1, 10), rows(1, 4) + each(rows(9, 9), "7 x 9 = 63"))
    == "extra(1) 1/1, missing(4) 6/5"
  expect slips(rows(1, 10), rows(1, 1) + rows(6, 6) + "here\n".repeat(900))
    == "missing(4) 2/2, extra(450) 3/7"
}

test "a loop that prints the last expected line hasn't skipped the rest" {
  expect slips(rows(1, 10) + "Done\n", rows(1, 2) + each("Done\n", "Dune\n").repeat(900))
    == "extra(452) 3/3"
}

test "after a cut, a last newline is only extra if the last line was reached" {
  expect slips_before_cut("a\nb\nc", "a\nb\n") == "extra(1) 1/1"
  expect slips_before_cut("a\nb\nc", "a\nb\nc\n") == "extra(1) 1/1, extra_newline 4/3"
}

test "a program that skips rows and starts again is told of the gap and the extra lines" {
  (row, missing, printed) = each((8, 5, 5), (9, 6, 4))
  once = rows(1, 2) + rows(row, 10)
  gap =
    "Line 3: {missing} missing lines, starting with \"7 x 3 = 21\" (line 3 of the expected text)"
  expect messages(rows(1, 10), once + once)
    == [gap, "Line {printed + 1}: {printed} extra lines, starting with \"7 x 1 = 7\""]

  endless = check(rows(1, 10), once.repeat(1000))
  expect endless.signal == :repeating and endless.hints.size == 2
  expect endless.hints[0].message() == gap
  expect endless.hints[1].slip is :extra(_) and endless.hints[1].output_line == printed + 1
}

test "a wrong line is paired with the likest of the missing lines beside it" {
  expect messages(rows(1, 10), "7 x 3 = 22\n" + rows(4, 10)) == [
    `Line 1: 2 missing lines, starting with "7 x 1 = 7" (line 1 of the expected text)`,
    `Line 1, column 10: misspelled, "7 x 3 = 22" should be "7 x 3 = 21"`,
  ]
}

test "an expected line is paired with the likest of the lines printed in its place" {
  expect messages(rows(4, 10), rows(1, 3) + "7 x 4 = 27\n" + rows(5, 10)) == [
    `Line 1: 3 extra lines, starting with "7 x 1 = 7"`,
    `Line 4, column 10: misspelled, "7 x 4 = 27" should be "7 x 4 = 28"`,
  ]
}

test "of lines that are equally like a wrong one, the earliest is its partner" {
  expect messages("Item A\nItem B\nItem C\n", "Item X\n") == [
    `Line 1, column 6: misspelled, "Item X" should be "Item A"`,
    `Line 2: 2 missing lines, starting with "Item B" (line 2 of the expected text)`,
  ]
}

test "a wrong line that equals another expected one is misspelled, even with a second slip" {
  week = session("Sunday Monday Tuesday Wednesday Thursday Friday Saturday")
  (day, column) = each(("Thursday", 2), ("Wednesday", 1))
  expect messages(week, session("Sunday Monday {day} Wednesday Thursday Saturday")) == [
    "Line 3, column {column}: misspelled, \"{day}\" should be \"Tuesday\"",
    `Line 6: missing line "Friday" (line 6 of the expected text)`,
  ]
}

test "a wrong line is misspelled even if the right lines after it are printed twice" {
  output = rows(1, 1) + rows(1, 1) + rows(3, 4) + rows(3, 10)
  expect messages(rows(1, 10), output) == [
    `Line 2, column 5: misspelled, "7 x 1 = 7" should be "7 x 2 = 14"`,
    `Line 5: 2 extra lines, starting with "7 x 3 = 21"`,
  ]
}

// Also checks that the line fails.
fn message_for(expected: Str, printed: Str) -> Text {
  report = check("{expected}\n", "{printed}\n")
  expect not report.passed
  messages_in(report).join("\n")
}

test "lines that look the same fail, and the message shows how they differ" {
  expect message_for("\u{623}هلا", "\u{627}\u{654}هلا")
    == `Line 1, column 1: misspelled, "ا\u{0654}هلا" should be "أهلا"`
  expect message_for("مر\u{651}\u{64E}ة", "مر\u{64E}\u{651}ة")
    == `Line 1, column 3: misspelled, "مر\u{064e}\u{0651}ة" should be "مر\u{0651}\u{064e}ة"`
  expect message_for("سلام", "س\u{FEFB}م")
    == `Line 1, column 2: misspelled, "س\u{fefb}م" should be "سلام"`
}
