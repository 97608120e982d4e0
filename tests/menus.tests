// Tries slips in a program that shows the same menu between its answers.

import /helpers { check, exact, messages_in, slips }

// Makes a line of each word, but four of MENU.
fn session(words: Str) -> Text {
  "{words.words().list().join("\n")}\n".replace("MENU", "1. Add\n2. List\n3. Quit\nChoice:")
}

const short_session = "MENU Added MENU Sara MENU Bye"

// Also checks that the output fails, and that chunks of every size give the same report.
fn session_messages(output: Str, expected: Str = short_session) -> List<Text> {
  report = check(session(expected), session(output))
  expect not report.passed
  for chunk_size in 2..session(output).size {
    expect check(session(expected), session(output), exact, chunk_size) == report
  }

  messages_in(report)
}

test "a menu that's printed twice is one run of extra lines" {
  expect session_messages("MENU MENU Added MENU Sara MENU Bye")
    == [`Line 5: 4 extra lines, starting with "1. Add"`]
}

test "a line that's printed twice is extra the second time" {
  report = check(session(short_session), "1. Add\n" + session(short_session), exact, each(1..150))
  expect not report.passed
  expect messages_in(report) == [`Line 2: extra line "1. Add"`]
}

test "an extra answer and its menu are one run" {
  expect session_messages("MENU Added MENU Invalid MENU Sara MENU Bye")
    == [`Line 10: 5 extra lines, starting with "Invalid"`]
}

test "two menus that are each printed twice are two runs" {
  expect session_messages("MENU Added MENU MENU Sara MENU MENU Bye") == [
    `Line 10: 4 extra lines, starting with "1. Add"`,
    `Line 19: 4 extra lines, starting with "1. Add"`,
  ]
}

test "a missing answer between two menus is one missing line" {
  expect session_messages("MENU MENU Sara MENU Bye")
    == [`Line 5: missing line "Added" (line 5 of the expected text)`]
}

test "two missing answers and the menu between them are one run" {
  expected = "MENU Added MENU Sara MENU Removed MENU Empty MENU Bye"
  expect session_messages("MENU MENU Removed MENU Empty MENU Bye", expected)
    == [`Line 5: 6 missing lines, starting with "Added" (line 5 of the expected text)`]
}

test "one wrong answer among menus is one hint, even if it's the next answer" {
  menu = "1. Add\n2. List\n3. Quit\n"
  rest = "{menu}Empty\n{menu}Added\n{menu}Bye\n"
  expect slips("{menu}Added\n{rest}", "{menu}Empty\n{rest}") == "misspelled(1) 4/4"
}
