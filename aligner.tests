import ./helpers { lines_of, summary }

fn fed(expected: Str, printed: Str) -> Aligner {
  var aligner = Aligner.new(Frozen.of(lines_of(expected)))
  for line in lines_of(printed) { aligner.push(line) }
  aligner
}

fn slips_of_words(expected: Str, printed: Str) -> Text { summary(fed(expected, printed).finish()) }

// Returns distinct words, such as "row1 row2 ".
fn numbered(first: Int, last: Int) -> Text {
  var text = ""
  for number in first..=last { text.add("row{number} ") }
  text
}

test "a hint is given as soon as the lines can't be a run of extra ones" {
  expect summary(fed(numbered(1, 30), numbered(1, 1) + numbered(3, 14)).hints) == ""
  expect summary(fed(numbered(1, 30), numbered(1, 1) + numbered(3, 15)).hints) == "missing(1) 2/2"
  expect summary(fed(numbered(1, 30), "row2 row1 " + numbered(3, 13)).hints) == "swapped(1) 1/1"
}

test "among distinct lines, a slip's hint has come once 16 right lines have followed it" {
  expected = numbered(1, each(26, 60))
  at = each(1..=6)
  before = numbered(1, at - 1)
  place = "{at}/{at}"
  after = numbered(at + 1, at + 16)

  expect summary(fed(expected, before + after).hints) == "missing(1) {place}"
  expect summary(fed(expected, before + "x " + after).hints) == "misspelled(1) {place}"
  expect summary(fed(expected, before + "x " + numbered(at, at + 15)).hints) == "extra(1) {place}"
  for other in at + 1..=at + 4 {
    swapped = numbered(other, other) + numbered(at + 1, other - 1) + numbered(at, at)
    expect summary(fed(expected, before + swapped + numbered(other + 1, other + 16)).hints)
      == "swapped({other - at}) {place}"
  }
}

test "a slip among the lines that were held back is found too" {
  printed = numbered(7, 18) + "u v w x y z " + numbered(19, 34)
  expect summary(fed(numbered(1, 60), printed).hints) == "missing(6) 1/1, extra(6) 13/19"
}

test "a hint among menus needn't wait for the end" {
  menu = "Add List Quit Choice "
  expected = menu + "one " + menu + "two " + menu + "three " + menu + "four "
  expect summary(fed(expected + menu, menu + expected).hints) == "extra(4) 5/5"
}

test "a block that has moved isn't taken for a repeat" {
  expect slips_of_words(numbered(1, 30), numbered(7, 12) + numbered(1, 6) + numbered(13, 30))
    == "missing(6) 1/1, extra(6) 7/13"
}

test "later slips are located in both texts" {
  printed =
    numbered(2, 10) + "x y " + numbered(11, 19) + "row21 row20 " + numbered(22, 29) + "raw30"
  expect slips_of_words(numbered(1, 30), printed)
    == "missing(1) 1/1, extra(2) 10/11, swapped(1) 21/20, misspelled(2) 31/30"
}

test "the place is regained after far more lines than the lookahead" {
  count = each(5, 6, 70, 300)
  tail = numbered(1001, 1400)
  missing = fed(numbered(1, count) + tail, tail)
  expect summary(missing.hints) == "missing({count}) 1/1" and missing.held.is_empty()

  extra = fed(tail, numbered(1, count) + tail)
  expect summary(extra.hints) == "extra({count}) 1/1" and extra.held.is_empty()
}

test "the place is regained after thousands of extra lines, so right lines aren't blamed" {
  aligner = fed(numbered(1, 500), "debug ".repeat(4100) + numbered(1, 300) + numbered(321, 500))
  expect aligner.finish().size == 2
  expect summary(aligner.hints) == "extra(4100) 1/1, missing(20) 4401/301"
}

test "searches for the place never stop, and take linear time in all" {
  var last = 0, work = 0
  for held in 1..=200_000 {
    if is_time_to_search(held) { (last, work) = (held, work + held) }
    expect held - last <= max(64, held / 16) and work <= 100 * held
  }
}

test "a long run is found even if too little follows it to regain the place" {
  expect slips_of_words(numbered(1, 30), numbered(26, 29) + "raw30")
    == "missing(25) 1/1, misspelled(2) 5/30"
  expect slips_of_words(numbered(26, 28), numbered(1, 27) + "raw28")
    == "extra(25) 1/1, misspelled(2) 28/3"
}

test "right lines between a long run and another slip aren't blamed" {
  expect slips_of_words(numbered(1, 40), numbered(17, 30)) == "missing(16) 1/1, missing(10) 15/31"
  expect slips_of_words(numbered(1, 5), "w x y z " + numbered(1, 2))
    == "extra(4) 1/1, missing(3) 7/3"
  expect slips_of_words(numbered(1, 90), numbered(17, 24) + "x " + numbered(25, 90))
    == "missing(16) 1/1, extra(1) 9/25"
}

fn place(held: Str, expected: Str) -> Size? { find_place(lines_of(held), lines_of(expected)) }

test "the place is where four lines, of which three differ, fit just once nearby" {
  expect place("a b c a", "x a b c a") == 5
  expect place("a b c", "x a b c") is none
  expect place("a b b a", "x a b b a") is none
  expect place("a b c a", "x a b c a b c a") is none
  expect place("a b c d", "w x y z a b c d") == 8
  expect place("a b c d", "v w x y z a b c d") is none
}

test "a few lines from much further on don't cause a jump" {
  expect slips_of_words(numbered(1, 50), numbered(41, 45) + numbered(1, 50)) == "extra(5) 1/1"
}

test "a menu that's printed three times doesn't confuse it" {
  menu = "Menu Add Remove List Quit "
  expected = menu + "one " + menu + "two " + menu
  expect slips_of_words(expected, "Manu Add Remove List Quit one " + menu + menu)
    == "misspelled(2) 1/1, missing(1) 12/12"
  expect slips_of_words(expected, "p q r s t " + expected) == "extra(5) 1/1"
}

test "one slip among identical lines is still one hint" {
  yes = "yes ".repeat(8)
  expect slips_of_words(yes + "yes " + yes, yes + "no " + yes) == "misspelled(1) 9/9"
  expect slips_of_words(yes + yes, yes + "no " + yes) == "extra(1) 9/9"
  expect slips_of_words("a b ".repeat(8), "b " + "a b ".repeat(7)) == "missing(1) 1/1"
}
