import ./helpers { lines_of, summary }

fn slips_in_gap(expected: Str, printed: Str) -> Text {
  gap = Gap { printed: lines_of(printed), expected: lines_of(expected), start: diagonal(0) }
  summary(hints_in(gap))
}

test "a run of missing or extra lines is one hint" {
  expect slips_in_gap("a b c", "a b c") == ""
  expect slips_in_gap("a b c", "a c") == "missing(1) 2/2"
  expect slips_in_gap("a b c", "") == "missing(3) 1/1"
  expect slips_in_gap("a b c", "a x y b c") == "extra(2) 2/2"
  expect slips_in_gap("a b c", "a b b c") == "extra(1) 2/2"
  expect slips_in_gap("", "x") == "extra(1) 1/1"
}

test "a line that stands in for another is misspelled, however different it is" {
  expect slips_in_gap("one two three", "one twoo three") == "misspelled(4) 2/2"
  expect slips_in_gap("a b c d", "a x y d") == "misspelled(1) 2/2, misspelled(1) 3/3"
}

test "unrelated lines that aren't one for one are extra and missing" {
  expect slips_in_gap("a b c", "a x y z c") == "extra(3) 2/2, missing(1) 5/2"
}

test "a misspelling is told apart from the slip beside it" {
  expect slips_in_gap("apple banana", "debug aple banana") == "extra(1) 1/1, misspelled(3) 2/1"
  expect slips_in_gap("apple banana", "aple debug banana") == "misspelled(3) 1/1, extra(1) 2/2"
  expect slips_in_gap("line3 line4", "line4!") == "missing(1) 1/1, misspelled(6) 1/2"
  expect slips_in_gap("line4", "line3 line4!") == "extra(1) 1/1, misspelled(6) 2/1"
}

test "of two lines that are equally good partners, the first is the misspelled one" {
  expect slips_in_gap("line1", "line2 line3") == "misspelled(5) 1/1, extra(1) 2/2"
  expect slips_in_gap("line2 line3", "line1") == "misspelled(5) 1/1, missing(1) 2/2"
}

test "a lone line is only paired with one that it resembles, even if another is liker" {
  expect slips_in_gap("n=xy1234 n=99999999", "n=1") == "missing(1) 1/1, misspelled(3) 1/2"
}

test "a lone line is weighed against 13 others, and beyond that it's a guess" {
  others = "line1 line2 line3 line4 line5 line6 line7 line8 line9 lineA lineB lineC"
  expect slips_in_gap("{others} lineZ", "lineZ!") == "missing(12) 1/1, misspelled(6) 1/13"
  expect slips_in_gap("lineZ", "{others} lineZ!") == "extra(12) 1/1, misspelled(6) 13/1"
  expect slips_in_gap("{others} lineD lineZ", "lineZ!") == "misspelled(5) 1/1, missing(13) 2/2"
}

test "a swapped line isn't taken for a wrong one that stands in for others" {
  expect slips_in_gap("x line1 b c line2", "line2 b c line1") == "missing(1) 1/1, swapped(3) 1/2"
}

test "two lines that change places within the lookahead are one hint" {
  expect slips_in_gap("a b c d", "a c b d") == "swapped(1) 2/2"
  expect slips_in_gap("a b c", "c b a") == "swapped(2) 1/1"
  expect slips_in_gap("a b c d e", "e b c d a") == "swapped(4) 1/1"
  expect slips_in_gap("a b c d", "b a d c") == "swapped(1) 1/1, swapped(1) 3/3"
  expect slips_in_gap("a b c", "x b a c") == "extra(1) 1/1, swapped(1) 2/1"
  expect slips_in_gap("line1 line2", "line2 line1") == "swapped(1) 1/1"
}

test "a swap doesn't hide a slip between its lines" {
  expect slips_in_gap("a b c", "c x a") == "missing(2) 1/1, extra(2) 2/4"
}

test "lines that change places from further away are each wrong" {
  expect slips_in_gap("a b c d e f", "f b c d e a") == "misspelled(1) 1/1, misspelled(1) 6/6"
}

test "slips may come close together" {
  expect slips_in_gap("a b c d e f", "b x c e y")
    == "missing(1) 1/1, extra(1) 2/3, missing(1) 4/4, misspelled(1) 5/6"
  expect slips_in_gap("1 2 3 4", "0 1 2 3") == "extra(1) 1/1, missing(1) 5/4"
}

test "a line that matches by chance doesn't pull the rest out of step" {
  expect slips_in_gap("a b c d e", "e v w x y").count("misspelled") == 5
}

test "a swap after a long run is still a swap" {
  expect slips_in_gap("r1 r2 r3 r4 r5 r6 r7 r8 r9 r10 r11", "r8 r7 r9 r10")
    == "missing(6) 1/1, swapped(1) 1/7, missing(1) 5/11"
}

test "repeating lines between right ones don't draw the search away from them" {
  expect slips_in_gap("a - b - c - d - e - f - g -", "- d - e - f")
    == "missing(5) 1/1, missing(3) 7/12"
  expect slips_in_gap("- a - b - c - d - e - f -", "- d - e") == "missing(6) 2/2, missing(3) 5/11"
}

test "two lines from much further on don't outweigh more that are in order" {
  expect slips_in_gap("a b c d e f g h i j k l", "k l a b - d e - g h - -")
    == "extra(2) 1/1, misspelled(1) 5/3, misspelled(1) 8/6, extra(2) 11/9, missing(4) 13/9"
}

test "one line that would put the rest far out of step is taken to match by chance" {
  expect slips_in_gap("a b c", "c x y") == "missing(2) 1/1, extra(2) 2/4"
  expect slips_in_gap("a b c d", "d x y z").count("misspelled") == 4
  expect slips_in_gap("a b c d e", "d e x y z") == "missing(3) 1/1, extra(3) 3/6"
}

test "a hint holds the lines that it's about" {
  gap = Gap {
    printed: lines_of("x y"),
    expected: lines_of("cat p q r"),
    start: Offset { printed: 10, expected: 20 },
  }

  expect hints_in(gap) == [
    Hint { slip: :extra(2), output_line: 11, expected_line: 21, printed: "x".bytes, expected: [] },
    Hint {
      slip: :missing(4),
      output_line: 13,
      expected_line: 21,
      printed: [],
      expected: "cat".bytes,
    },
  ]
}
