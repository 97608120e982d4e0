// Tries each allowance beyond digits on examples, through the calls that a runner makes.

import /allowances { Allowances }
import /helpers {
  any_digits, check, check_cut_off, exact, messages, messages_in, rows, size_until_cut, slips,
  summary,
}
import /runaway { Signal }

const any_ends = Allowances { line_ends: true }
const any_spacing = Allowances { spacing: true }
const any_case = Allowances { letter_case: true }
const any_arabic = Allowances { arabic_writing: true }

test "case lets A to Z equal a to z, and no other letters" {
  expect check("Hello, World!\n", "hello, WORLD!\n", any_case).passed
  expect not check("Hello, World!\n", "hello, WORLD!\n", exact).passed
  expect not check("É\n", "é\n", any_case).passed
  expect messages("Hello, World!\n", "hello, word!\n", any_case)
    == [`Line 1, column 11: misspelled, "hello, word!" should be "Hello, World!"`]
}

// Returns the columns of the only hint, in the printed line and the expected one.
fn columns(expected: Str, printed: Str, allowances: Allowances) -> (Size, Size) {
  [hint] = check("{expected}\n", "{printed}\n", allowances).hints else panic("not one hint")
  :misspelled(column) = hint.slip else panic("not a misspelling")
  (column, hint.expected_column)
}

test "spacing makes any run of spaces and tabs one space, and never drops it" {
  expect check("Sara 12\n", "Sara\t  12\n", any_spacing).passed
  expect check("\tSara   12  \n", "  Sara\t12 \n", any_spacing).passed
  expect columns("Sara 12", "Sara12", any_spacing) == (5, 5)
  expect columns("Sara 12", "Sara 12 ", any_spacing) == (8, 8)
  expect columns("Sara 12", " Sara 12", any_spacing) == (1, 1)
  expect columns("Sara 12", "Sara \r 12", any_spacing) == (6, 6)
}

test "each line's column includes its own ignored spaces" {
  expect columns("Sara 12", "Sara    13", any_spacing) == (10, 7)
  expect columns("Sara    12", "Sara 13", any_spacing) == (7, 10)
  expect columns("Sara   12", "Sara    ", any_spacing) == (6, 8)
}

test "each line is quoted around its own column" {
  wide = "Total{" ".repeat(100)}"
  excerpt = "...\"{" ".repeat(29)}"
  expect messages("Total 15\n", "{wide}16\n", any_spacing)
    == ["Line 1, column 107: misspelled, {excerpt}16\" should be \"Total 15\""]
  expect messages("{wide}15\n", "Total 16\n", any_spacing)
    == ["Line 1, column 8: misspelled, \"Total 16\" should be {excerpt}15\""]
}

test "ignored spaces don't make a line less like its partner" {
  expect slips("Name\nTotal is ten\n", "Total{" ".repeat(200)}is tin\n", any_spacing)
    == "missing(1) 1/1, misspelled(210) 1/2"
}

// Prints the start and then the cycle for ever. Returns the signal, the byte that it came at and
// the messages.
fn endless(expected: Str, start: Str, cycle: Str, allowances: Allowances) -> (Signal, Int, Text) {
  output = start + cycle.repeat(80_000 / cycle.size)
  report = check(expected, output, allowances)
  expect not report.passed
  (report.signal, size_until_cut(expected, output, allowances), messages_in(report).join("\n"))
}

test "endless spaces that could still be right are only cut off at the size limit" {
  expect endless("a\nb c\n", "a\nb", each(" ", " \t"), any_spacing)
    == (:too_long, 65_549, "Line 2: too many spaces or marks")
}

test "endless spaces are cut off as repeating once the output has gone wrong" {
  expect endless("a\nb c\n", "x\nb", " ", any_spacing)
    == (:repeating, 2060, `Line 1, column 1: misspelled, "x" should be "a"`)

  (signal, size, message) = endless("a\nb c\n", "a", " ", any_spacing)
  expect signal == :repeating and size == 2060 and message.starts_with("Line 1, column 2: miss")
}

test "right lines may repeat past twice the expected size, until there's one too many" {
  row = "a{" ".repeat(29)}b\n"
  expected = "a b\n".repeat(1000)
  expect check(expected, row.repeat(1000), any_spacing).passed
  expect endless(expected, "", row, any_spacing)
    == (:repeating, 8000 + 12 * 2048, "Line 1001: 18 extra lines, starting with \"{row.trim()}\"")
}

test "correct output passes at the size limit, and fails one byte past it" {
  expect check("a b\n", "a{" ".repeat(65_541)}b\n", any_spacing).passed
  expect messages("a b\n", "a{" ".repeat(each(65_542..65_545))}b\n", any_spacing)
    == ["Line 1: too many spaces or marks"]
}

test "line ends may have spaces, tabs and CRs, and the last newline is optional" {
  output = rows(1, 10, " \n").trim_suffix("\n")
  expect check(rows(1, 10, "\r\n"), output, any_ends).passed
  expect check(output, rows(1, 10, "\t\r \n"), any_ends).passed
  others = Allowances { ..any_arabic, arabic_indic_digits: true, spacing: true, letter_case: true }
  expect not check(rows(1, 10, "\r\n"), output, others).passed
  expect columns("a b", "a  b", any_ends) == (3, 3) and columns("a", " a", any_ends) == (1, 1)
}

test "a line that's empty or has only spaces is still a line" {
  expect messages(rows(1, 10, "\r\n"), rows(1, 10) + each("\n", " \r\n", " "), any_ends)
    == [`Line 11: extra line ""`]
  expect check("a\n\n", "a\n ", any_ends).passed
  expect not check("", each("\n", " "), any_ends).passed
}

test "a hint leaves out the spaces that are ignored at a line's end" {
  expect messages(rows(1, 10, "\r\n"), rows(1, 10).replace("21", "2   "), any_ends)
    == [`Line 3, column 10: misspelled, "7 x 3 = 2" should be "7 x 3 = 21"`]
}

test "lines that differ only in allowed ways are the same line for hints" {
  output = rows(1, 10, "  \n").replace("7 x 4 = 28  \n", "").replace("x", "X")
  expect messages(rows(1, 10), output, Allowances { line_ends: true, letter_case: true })
    == [`Line 4: missing line "7 x 4 = 28" (line 4 of the expected text)`]
}

test "spaces at a line's end count toward the size limit" {
  expected = "Hi\nBye\n"
  expect check(expected, "Hi{" ".repeat(65_543)}\nBye\n", any_ends).passed
  expect endless(expected, "Hi{" ".repeat(65_544)}\nBye", "\n", any_ends)
    == (:too_long, 65_551, "Line 2: too many spaces or marks")
  expect endless(expected, "Hi", " ", any_ends)
    == (:too_long, 65_551, "Line 1: too many spaces or marks")
  expect endless("Hi", "Hi{" ".repeat(65_538)}", "\n", any_ends)
    == (:too_long, 65_541, "Line 1: too many spaces or marks")
}

test "with line ends allowed, wrong output that repeats is cut off as soon as without" {
  expect endless(rows(1, 10), rows(1, 10), "here\n", each(any_ends, exact))
    == (:repeating, 2268, `Line 11: 432 extra lines, starting with "here"`)
  expect endless("Hi there\n", "Hi", " ", any_ends)
    == (:repeating, 2066, `Line 1, column 3: misspelled, "Hi" should be "Hi there"`)
  expect endless("Hi\n", "Hi\n", " ", any_ends) == (:repeating, 2054, `Line 2: extra line ""`)
}

test "Arabic writing combines with digits" {
  expected = "\u{FEFF}أهلاً، المعدل 3.5\n"
  output = "اهلا, المعدل ٣٫٥\n"
  expect check(expected, output, Allowances { ..any_arabic, arabic_indic_digits: true }).passed
  expect not check(expected, output, any_arabic).passed
  expect not check(expected, output, any_digits).passed
}

test "other Arabic letters still differ, and a column includes ignored marks" {
  expect columns("مدرسة", "\u{645}\u{64E}\u{62F}\u{631}\u{633}\u{647}", any_arabic) == (6, 5)
  expect columns("على", "علي", any_arabic) == (3, 3)
  expect columns("\u{FEFF}ab", "a\u{640}\u{640}", any_arabic) == (2, 3)
}

test "a Persian kaf fails whatever is allowed, and is quoted as it is" {
  all = Allowances {
    arabic_indic_digits: true,
    line_ends: true,
    spacing: true,
    letter_case: true,
    arabic_writing: true,
    empty_lines: true,
  }

  expect messages("\u{643}تاب\n", "\u{6A9}تاب\n", all)
    == ["Line 1, column 1: misspelled, \"\u{6A9}تاب\" should be \"\u{643}تاب\""]
}

test "each quote spells out the marks at its own column" {
  expect messages("با\u{64E}\n", "ب\u{64E}\u{640}ت\u{650}\n", any_arabic)
    == ["Line 1, column 4: misspelled, \"ب\u{64E}\u{640}ت\\u\{0650}\" should be \"با\\u\{064e}\""]
}

test "marks are taken out before spaces are judged" {
  expect check("a b\n", "a \u{200F} b\n", Allowances { ..any_arabic, spacing: true }).passed
  both = Allowances { ..any_arabic, line_ends: true }
  expect check("a\n", "a \u{200F}\r\n", both).passed
  expect messages("", "ا\u{64B} \u{200F}\t\n", both)
    == ["Line 1: extra line \"ا\u{64B}\\u\{200f}\""]
}

test "a line that has only marks is still a line" {
  expect check("a\n\n", "a\n\u{200F}\n", any_arabic).passed
  expect messages("a\n", "a\n\u{200F}", any_arabic) == [`Line 2: extra line "\u{200f}"`]
}

test "the two halves of a letter with a mark between them aren't that letter" {
  expect not check("م\n", concat([[0xD9], "\u{640}", [0x85], "\n"]), any_arabic).passed
  expect check([0xD9, '!', 0x85], concat([[0xD9], "\u{640}!\u{640}", [0x85]]), any_arabic).passed
}

test "endless marks get as far as the size limit, wherever that falls in their bytes" {
  start = "Hi"[..each(0..=2)]
  expect endless("Hi\n", start, each("\u{64E}", "\u{200F}", "\u{FEFF}"), any_arabic)
    == (:too_long, 65_543, "Line 1: too many spaces or marks")
  both = Allowances { ..any_arabic, line_ends: true }
  expect endless("Hi\n", "Hi" + " ".repeat(start.size), " \u{200F}", both)
    == (:too_long, 65_543, "Line 1: too many spaces or marks")
}

const any_empty = Allowances { empty_lines: true }
const empty_and_ends = Allowances { empty_lines: true, line_ends: true }
const empty_and_arabic = Allowances { empty_lines: true, arabic_writing: true }

test "a double-spaced table passes if empty lines are allowed, and with no other allowance" {
  expect check(rows(1, 10), rows(1, 10, "\n\n"), any_empty).passed

  others = Allowances {
    arabic_indic_digits: true,
    line_ends: true,
    spacing: true,
    letter_case: true,
    arabic_writing: true,
  }

  expect messages(rows(1, 10), rows(1, 10, "\n\n"), others)
    == List.filled_by(10, at => "Line {2 * at + 2}: extra line \"\"")
}

test "empty lines are ignored wherever they are, in both texts" {
  expect check(
    "\nMenu\n\n1. Add\n\n",
    each("Menu\n1. Add\n", "Menu\n\n\n\n1. Add\n"),
    any_empty,
  ).passed
  expect check("", "\n\n\n", any_empty).passed and check("\n\n\n", "", any_empty).passed
  expect messages("", "x\n\n\n", any_empty) == [`Line 1: extra line "x"`]
}

test "a line of spaces or a lone CR is only empty if line ends are allowed" {
  expect messages("Hi\nBye\n", "Hi\n  \nBye\n", Allowances {
    ..any_empty,
    spacing: each(false, true),
  }) == [`Line 2: extra line "  "`]

  expect check("Hi\nBye\n", "Hi\n  \nBye\n", empty_and_ends).passed
  expect check("Hi\r\n\r\nBye\r\n", "Hi\nBye\n", empty_and_ends).passed
  expect not check("Hi\r\n\r\nBye\r\n", each("Hi\nBye\n", "Hi\r\nBye\r\n"), any_empty).passed
}

test "a line of marks is only empty if Arabic writing is allowed" {
  expect not check("Hi\nBye\n", "Hi\n\u{200F}\nBye\n", any_empty).passed
  expect check("Hi\nBye\n", "Hi\n\u{200F}\nBye\n", empty_and_arabic).passed
  expect not check("Hi\n", concat(["Hi\n", [0xE2, 0x80], each("", "\n")]), empty_and_arabic).passed
}

test "the newline that matters is that of the last line that isn't empty" {
  expect messages("Hi\nBye\n\n", "Hi\nBye", any_empty) == ["Line 2: missing newline at the end"]
  expect messages("Hi", "Hi\n\n", any_empty) == ["Line 1: extra newline at the end"]
  expect check("Hi\nBye\n\n", "Hi\nBye", empty_and_ends).passed
  expect check("Hi", "Hi\n\n", empty_and_ends).passed

  // An empty line that's last needs no newline, and doesn't excuse the one before it.
  expect check("Hi\n", "Hi\n\u{200F}", empty_and_arabic).passed
  expect check("Hi\n\u{200F}", "Hi\n", empty_and_arabic).passed
  expect messages("Hi", "Hi\n\u{200F}", empty_and_arabic) == ["Line 1: extra newline at the end"]
  expect messages("Hi\n\u{200F}", "Hi", empty_and_arabic) == ["Line 1: missing newline at the end"]
}

test "allowing empty lines forgives no wrong line, and joins none" {
  expect messages("Sum: 5\nDone\n", "Sum: 6\n\nDone\n", any_empty)
    == [`Line 1, column 6: misspelled, "Sum: 6" should be "Sum: 5"`]
  expect not check("Sum: 5\nDone\n", "Sum:\n\n 5\nDone\n", any_empty).passed
  expect not check("Sum:\n\n 5\nDone\n", "Sum: 5\nDone\n", any_empty).passed
}

test "a hint's line numbers include empty lines, in each text" {
  expected = "\n" + rows(1, 10)
  output = rows(1, 10, "\n\n")
  expect messages(expected, output.replace("7 x 4 = 28\n\n", ""), any_empty)
    == [`Line 7: missing line "7 x 4 = 28" (line 5 of the expected text)`]
  expect slips(expected, output.replace("28", "29"), any_empty) == "misspelled(10) 7/5"
  expect slips(expected, output.replace("28\n", "28\n\n?\n"), any_empty) == "extra(1) 9/6"
  expect slips(expected, output.trim(), any_empty) == "missing_newline 19/11"
}

test "a run of missing or extra lines doesn't count the empty ones in it, and isn't split by them" {
  expect messages("a\n\nb\n\n\nc\n\nd\n", "a\nd\n", any_empty)
    == [`Line 2: 2 missing lines, starting with "b" (line 3 of the expected text)`]
  expect messages("a\nd\n", "a\n\nb\n\n\nc\n\nd\n", any_empty)
    == [`Line 3: 2 extra lines, starting with "b"`]
}

test "lines that are missing at the end belong just after the last that isn't empty" {
  expect slips("a\n\nb\n", "\na\n\n\n", any_empty) == "missing(1) 3/3"
  expect slips("\na\n", "\n\n\n", any_empty) == "missing(1) 1/2"
}

test "a swap names both printed lines, however many empty ones are between them" {
  expect messages("a\n\nb\nc\nd\ne\n", "\ne\n\n\n\n\nb\n\nc\n\nd\n\na\n", any_empty)
    == [`Line 2: swapped with line 13, so "e" comes before "a"`]
}

const empty_and_case = Allowances { empty_lines: true, letter_case: true }

test "a program that starts again gets its two hints, whatever its case and its empty lines" {
  once = (rows(1, 2, "\n\n") + rows(8, 10, "\n\n")).replace("x", "X")
  expect messages(rows(1, 10), once + once, empty_and_case) == [
    `Line 5: 5 missing lines, starting with "7 x 3 = 21" (line 3 of the expected text)`,
    `Line 11: 5 extra lines, starting with "7 X 1 = 7"`,
  ]
}

test "a wrong line that's allowed to equal another expected one is misspelled" {
  week = "\nSunday\nMonday\nTuesday\nWednesday\nThursday\nFriday\nSaturday\n"
  output = "Sunday\n\nMonday\n\nTHURSDAY\n\nWednesday\n\nThursday\n\nSaturday\n\n"
  expect messages(week, output, empty_and_case) == [
    `Line 5, column 2: misspelled, "THURSDAY" should be "Tuesday"`,
    `Line 11: missing line "Friday" (line 7 of the expected text)`,
  ]
}

test "empty lines count toward the size limit" {
  expect check("Hi\nBye\n", "Hi{"\n".repeat(65_544)}Bye\n", any_empty).passed
  expect messages("Hi\nBye\n", "Hi{"\n".repeat(65_545)}Bye\n", any_empty)
    == ["Line 2: too many empty lines"]
}

test "endless empty lines that could still be right are only cut off at the size limit" {
  start = each("", "Hi\n", "Hi\nBye\n")
  line = start.count("\n") + 1
  expect endless("Hi\nBye\n", start, "\n", any_empty)
    == (:too_long, 65_551, "Line {line}: too many empty lines")
  expect endless("", "", "\n", any_empty) == (:too_long, 65_537, "Line 1: too many empty lines")
}

test "endless empty lines are called that, at the line where they began" {
  table_text = rows(1, 10)
  start = rows(1, 3)
  expect endless(table_text, start, "\n", any_empty)
    == (:too_long, 65_757, "Line 4: too many empty lines")
  expect endless(table_text, table_text, "\n", any_empty)
    == (:too_long, 65_757, "Line 11: too many empty lines")
  expect endless(table_text, start, " \n", empty_and_ends)
    == (:too_long, 65_757, "Line 4: too many empty lines")
  expect endless(table_text, start + "\n".repeat(99), " ", empty_and_ends)
    == (:too_long, 65_757, "Line 103: too many spaces or marks")
  expect endless(table_text, start + "\n".repeat(100), " ", empty_and_ends)
    == (:too_long, 65_757, "Line 4: too many empty lines")
}

test "an endless line that could still be empty isn't blamed, wherever the cut falls in its bytes" {
  start = each("\n\n\n", "Hi\n\n\n", "Hi\nBye\n\n") + "\u{640}".repeat(each(0..3))
  allowed = Allowances { ..empty_and_arabic, line_ends: true }
  expect endless("Hi\nBye\n", start, each(" ", "\u{200F}"), allowed)
    == (:too_long, 65_551, "Line 4: too many spaces or marks")
}

test "endless empty lines are cut off as repeating once the output has gone wrong" {
  expect endless("Hi\nBye\n", "\nHi!", "\n", any_empty)
    == (:repeating, 2062, `Line 2, column 3: misspelled, "Hi!" should be "Hi"`)
  expect endless("Hi", "\nHi\n", each("\n", "\u{200F}"), empty_and_arabic)
    == (:repeating, 2052, "Line 2: extra newline at the end")
  expect endless("Hi\n", "Hi\n", "\nho\n", any_empty)
    == (:repeating, 2054, `Line 3: 513 extra lines, starting with "ho"`)
}

test "the hint about the size limit gives the expected line that was due" {
  (ending, hint) = each(
    ("", "too_many_ignored 100/2"),
    ("a", "too_many_empty_lines 1/2"),
    ("a\n", "too_many_empty_lines 1/2"),
    ("a\n\n", "too_many_ignored 102/4"),
    ("a\nb\n\n", "too_many_ignored 103/5"),
    ("a\n" + "\n".repeat(101), "too_many_empty_lines 102/4"),
  )

  report = check_cut_off("\na\n\nb\n\n", "\n".repeat(100) + ending, any_empty)
  expect report.signal == :too_long and summary(report.hints) == hint
}
