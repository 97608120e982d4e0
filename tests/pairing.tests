// Tries on examples which expected line a printed one is taken for, when it could be several.

import /helpers { check, messages, rows }

test "a wrong line is paired with the likest of the missing lines beside it" {
  expect messages(rows(1, 10), "7 x 3 = 22\n" + rows(4, 10)) == [
    `Line 1: 2 missing lines, starting with "7 x 1 = 7" (line 1 of the expected text)`,
    `Line 1, column 10: misspelled, "7 x 3 = 22" should be "7 x 3 = 21"`,
  ]
}

test "an expected line is paired with the likest of the lines printed in its place" {
  expect messages(rows(4, 10), rows(1, 3) + "7 x 4 = 27\n" + rows(5, 10)) == [
    `Line 1: 3 extra lines, starting with "7 x 1 = 7"`,
    `Line 4, column 10: misspelled, "7 x 4 = 27" should be "7 x 4 = 28"`,
  ]
}

test "of lines that are equally like a wrong one, the earliest is its partner" {
  expect messages("Item A\nItem B\nItem C\n", "Item X\n") == [
    `Line 1, column 6: misspelled, "Item X" should be "Item A"`,
    `Line 2: 2 missing lines, starting with "Item B" (line 2 of the expected text)`,
  ]
}

test "a wrong line that equals another expected one is misspelled, even with a second slip" {
  week = "Sunday\nMonday\nTuesday\nWednesday\nThursday\nFriday\nSaturday\n"
  (day, column) = each(("Thursday", 2), ("Wednesday", 1))
  expect messages(week, "Sunday\nMonday\n{day}\nWednesday\nThursday\nSaturday\n") == [
    "Line 3, column {column}: misspelled, \"{day}\" should be \"Tuesday\"",
    `Line 6: missing line "Friday" (line 6 of the expected text)`,
  ]
}

test "a wrong line is misspelled even if the right lines after it are printed twice" {
  output = rows(1, 1) + rows(1, 1) + rows(3, 4) + rows(3, 10)
  expect messages(rows(1, 10), output) == [
    `Line 2, column 5: misspelled, "7 x 1 = 7" should be "7 x 2 = 14"`,
    `Line 5: 2 extra lines, starting with "7 x 3 = 21"`,
  ]
}

test "a program that skips rows and starts again is told of the gap and the extra lines" {
  (row, missing, printed) = each((8, 5, 5), (9, 6, 4))
  once = rows(1, 2) + rows(row, 10)
  gap =
    "Line 3: {missing} missing lines, starting with \"7 x 3 = 21\" (line 3 of the expected text)"
  expect messages(rows(1, 10), once + once)
    == [gap, "Line {printed + 1}: {printed} extra lines, starting with \"7 x 1 = 7\""]

  endless = check(rows(1, 10), once.repeat(1000))
  expect endless.signal == :repeating and endless.hints.size == 2
  expect endless.hints[0].message() == gap
  expect endless.hints[1].slip is :extra(_) and endless.hints[1].output_line == printed + 1
}
