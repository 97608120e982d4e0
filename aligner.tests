import ./helpers { lines_of, summary }

fn fed(expected: Str, printed: Str) -> Aligner {
  var aligner = Aligner.new(lines_of(expected))
  for line in lines_of(printed) { aligner.push(line) }
  aligner
}

fn slips(expected: Str, printed: Str) -> Text { summary(fed(expected, printed).finish()) }

fn rows(first: Int, last: Int) -> Text {
  var text = ""
  for number in first..=last { text.add("row{number} ") }
  text
}

test "a hint is given as soon as four lines are right again" {
  expect summary(fed("a b c d e f g", "a c d e").hints) == ""
  expect summary(fed("a b c d e f g", "a c d e f").hints) == "missing(1) 2/2"
  expect summary(fed("a b c d e f g", "b a c d e f").hints) == "swapped(1) 1/1"
}

test "later slips are located in both texts" {
  printed = rows(2, 10) + "x y " + rows(11, 19) + "row21 row20 " + rows(22, 29) + "raw30"
  expect slips(rows(1, 30), printed)
    == "missing(1) 1/1, extra(2) 10/11, swapped(1) 21/20, misspelled(2) 31/30"
}

test "the place is regained after far more lines than the lookahead" {
  count = each(5, 6, 70, 300)
  tail = rows(1001, 1400)
  missing = fed(rows(1, count) + tail, tail)
  expect summary(missing.hints) == "missing({count}) 1/1" and missing.held.is_empty()

  extra = fed(tail, rows(1, count) + tail)
  expect summary(extra.hints) == "extra({count}) 1/1" and extra.held.is_empty()
}

test "a long run is found even if too little follows it to regain the place" {
  expect slips(rows(1, 30), rows(26, 29) + "raw30") == "missing(25) 1/1, misspelled(2) 5/30"
  expect slips(rows(26, 28), rows(1, 27) + "raw28") == "extra(25) 1/1, misspelled(2) 28/3"
}

test "a few lines from much further on don't cause a jump" {
  expect slips(rows(1, 50), rows(41, 45) + rows(1, 50)) == "extra(5) 1/1"
}

test "a menu that's printed three times doesn't confuse it" {
  menu = "Menu Add Remove List Quit "
  expected = menu + "one " + menu + "two " + menu
  expect slips(expected, "Manu Add Remove List Quit one " + menu + menu)
    == "misspelled(2) 1/1, missing(1) 12/12"
  expect slips(expected, "p q r s t " + expected) == "extra(5) 1/1"
}

test "one slip among identical lines is still one hint" {
  yes = "yes ".repeat(8)
  expect slips(yes + "yes " + yes, yes + "no " + yes) == "misspelled(1) 9/9"
  expect slips(yes + yes, yes + "no " + yes) == "extra(1) 9/9"
  expect slips("a b ".repeat(8), "b " + "a b ".repeat(7)) == "missing(1) 1/1"
}

test "the missing-line proof's conditions can be met" {
  expect summary(one_missing_line_is_one_hint(lines_of("a b c"), lines_of("a c"), 1))
    == "missing(1) 2/2"
}

test "the one-run proof's conditions can be met" {
  shorter = lines_of("a b c")
  longer = lines_of("a b a b c")
  expect summary(one_run_is_one_hint(shorter, longer, 0, 2)) == "extra(2) 3/3"
  expect summary(one_run_is_one_hint(longer, shorter, 0, 2)) == "missing(2) 3/3"
}
