// Tries the rules that one run of up to 12 added or missing lines is one hint, and so is one wrong
// line or one swap, on texts whose lines repeat, through the calls that a runner makes.

import /helpers { any_digits, check_cut_off, padding, slips, summary }

// Each character is a line, and a space is a blank one. The output has its 1s in Arabic-Indic.
fn slips_of_characters(expected: Str, output: Str) -> Text {
  slips(one_per_line(expected), one_per_line(output).replace("1", "١"), any_digits)
}

fn one_per_line(lines: Str) -> Text {
  lines.char_list().map(line => "{line}\n").join("").replace(" ", "")
}

// The longer text is the shorter with one run put in. Either of them may be the expected one.
fn expect_one_hint(shorter: Str, longer: Str) {
  count = longer.size - shorter.size
  line = shorter.bytes.common_prefix(longer.bytes).size + 1
  expect slips_of_characters(shorter, longer) == "extra({count}) {line}/{line}"
  expect slips_of_characters(longer, shorter) == "missing({count}) {line}/{line}"
}

test "any run that's left out of a repeating text, or printed twice, is one hint" {
  set_time_limit(120s)
  text = each(
    "1234a1234b1234c1234d1234e1234f",
    "123 a123 a123 b123 a123 a123 .",
    "12345678a12345678b12345678c",
    "123".repeat(9) + "a",
    "123456789abc".repeat(3),
    "1".repeat(14) + "234" + "1".repeat(14),
  )

  for start in 0..text.size {
    for end in start + 1..=min(start + 12, text.size) {
      expect_one_hint(text[..start] + text[end..], text)
      expect_one_hint(text, text[..end] + text[start..])
    }
  }
}

type Piece = Int where 0 <= it <= 7
type RunSize = Int where 1 <= it <= 12

const pieces: List<Text> = ["1234", "1234a", "1234b", "123", "1", "a", "c", " "]

fn joined(parts: [Piece]) -> Text { parts.map(part => pieces[part]).join("") }

test "any run between any menus and answers is one hint" (
  before: List<Piece>,
  run: [Piece; 12],
  size: RunSize,
  after: List<Piece>,
) {
  expect_one_hint(
    joined(before) + joined(after),
    joined(before) + joined(run)[..size] + joined(after),
  )
}

// Shorter menus leave too few lines to regain the place between slips, so they get a best guess.
test "each menu of three or more lines that's printed twice is a hint of its own" {
  menu = "123456789ABC"[..each(3..=12)]
  doubled = each(0..32)
  var expected = "", output = "", hints = List<Text>()
  for at, answer in ["a", "b", "c", "d", "e"] {
    expected.add(menu)
    output.add(menu)
    if (doubled >> at) % 2 == 1 {
      hints.push("extra({menu.size}) {output.size + 1}/{expected.size + 1}")
      output.add(menu)
    }

    expected.add(answer)
    output.add(answer)
  }

  expect slips_of_characters(expected, output) == hints.join(", ")
}

// Tries each other line of the text in this line's place, and each swap with a line near enough.
fn expect_one_hint_in_place(text: Str, at: Size) {
  place = "{at + 1}/{at + 1}"
  for other in Set.of(text.char_list()) {
    output = "{text[..at]}{other}{text[at + 1..]}"
    if output != text {
      expect slips_of_characters(text, output) == "misspelled(1) {place}"
    }
  }

  for distance in 1..min(5, text.size - at) {
    var lines = text.char_list()
    lines.swap(at, at + distance)
    output = lines.map(line => "{line}").join("")
    if output != text {
      expect slips_of_characters(text, output) == "swapped({distance}) {place}"
    }
  }
}

test "one wrong line or one swap among any menus and answers is one hint" (
  parts: [Piece; 10],
  start: u8,
) {
  text = joined(parts)
  expect_one_hint_in_place(text, start % text.size)
}

test "one wrong line or one swap is one hint, whatever the menu's size and the answers" {
  menu = "12345"[..each(1..=5)]
  text = each("abab", "aabc", "abbb", "abacab").char_list().map(answer => "{menu}{answer}").join("")
  for at in 0..text.size { expect_one_hint_in_place(text, at) }
}

test "a long extra line is one hint wherever the cut falls in the repeating lines after it" (
  before: List<Piece>,
  after: [Piece; 4],
) {
  start = one_per_line(joined(before))
  rest = one_per_line(joined(after))
  expected = start + rest
  line = joined(before).size + 1
  for size in 0..=rest.size {
    output = "{start}{padding(expected)}\n{rest[..size]}"
    expect summary(check_cut_off(expected, output, any_digits, rest: rest[size..]).hints)
      == "extra(1) {line}/{line}"
  }
}
