// Tries verdicts and plain hints on examples. Those for cuts, menus and pairing are in tests/.

import ./helpers { any_digits, check, exact, messages_in, slips, summary }

test "correct output passes, in chunks of any size" {
  text = each("", "\n", "one\ntwo\n", "no newline", "المجموع: ٤٢\n")
  expect check(text, text, each(exact, any_digits), each(1..5)).passed
}

test "small differences fail" {
  output = each("", "Sum: 42", "Sum: 42\n\n", "Sum: 42\r\n", "Sum: 42 \n", "sum: 42\n", "Sum: 4")
  expect not check("Sum: 42\n", output, each(exact, any_digits)).passed
}

test "Arabic-Indic digits pass only if they're allowed, and have the right value" {
  chunk_size = each(1..4)
  expect check("42\n", "٤٢\n", any_digits, chunk_size).passed
  expect check("٤2\n", "4٢\n", any_digits, chunk_size).passed
  expect not check("42\n", "٤٢\n", exact, chunk_size).passed
  expect not check("42\n", "٤٣\n", any_digits, chunk_size).passed
  expect not check("42\n", "۴۲\n", any_digits, chunk_size).passed
}

test "half a digit at the end is a difference" {
  expect not check("4", ['4', 0xD9], any_digits).passed
  expect check(['4', 0xD9], ['4', 0xD9], any_digits).passed
}

test slips {
  "a\nb\n", "a\nb"    => "missing_newline 2/2"
  "a\nb", "a\nb\n"    => "extra_newline 2/2"
  "a\nb\n", "b"       => "missing(1) 1/1, missing_newline 1/2"
  "a\nb\n", "a\nx\nb" => "extra(1) 2/2, missing_newline 3/2"
  "a\nbee\n", "a\nbe" => "misspelled(3) 2/2, missing_newline 2/2"
  "a\nb", "a\n"       => "missing(1) 2/2"
  "a\nb\n", "a\nb\nc" => "extra(1) 3/3"
  "a\n", "a\n\n"      => "extra(1) 2/2"
  "a\n", "a\r\n"      => "misspelled(2) 1/1"
  "a", ""             => "missing(1) 1/1"
  "", "a"             => "extra(1) 1/1"
  "", ""              => ""
}

test "one run is one hint, at the first line where the texts differ" {
  expect slips("a\nb\nc\n", "a\nc\n") == "missing(1) 2/2"
  expect slips("a\nb\nc\n", "a\nb\na\nb\nc\n") == "extra(2) 3/3"
  expect slips("a\nb\na\nb\nc\n", "a\nb\nc\n") == "missing(2) 3/3"
}

test "a run at the end is one hint, whichever text lacks its last newline" {
  expect slips("a\nb\na\nb", each("a\nb", "a\nb\n")) == "missing(2) 3/3"
  expect slips(each("a\nb", "a\nb\n"), "a\nb\na\nb") == "extra(2) 3/3"
}

test "allowed digits aren't slips, and a hint shows them as they were printed" {
  report = check("1\n2\n3 cats\n", "١\n٣ bats\n", any_digits, each(1, 100))
  expect summary(report.hints) == "missing(1) 2/2, misspelled(3) 2/3"
  expect report.hints[1].printed == "٣ bats".bytes
}

// Also checks that the line fails.
fn message_for(expected: Str, printed: Str) -> Text {
  report = check("{expected}\n", "{printed}\n")
  expect not report.passed
  messages_in(report).join("\n")
}

test "lines that look the same fail, and the message shows how they differ" {
  expect message_for("\u{623}هلا", "\u{627}\u{654}هلا")
    == `Line 1, column 1: misspelled, "ا\u{0654}هلا" should be "أهلا"`
  expect message_for("مر\u{651}\u{64E}ة", "مر\u{64E}\u{651}ة")
    == `Line 1, column 3: misspelled, "مر\u{064e}\u{0651}ة" should be "مر\u{0651}\u{064e}ة"`
  expect message_for("سلام", "س\u{FEFB}م")
    == `Line 1, column 2: misspelled, "س\u{fefb}م" should be "سلام"`
}
