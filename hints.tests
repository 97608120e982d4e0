import unicode
import ./helpers { exact }
import ./lines { Line }

fn message(slip: Slip, printed: [u8] = "cut", expected: [u8] = "cat") -> Text {
  Hint { slip, output_line: 3, expected_line: 5, printed, expected }.message()
}

test "each slip is named and located" {
  expect message(:missing(1)) == `Line 3: missing line "cat" (line 5 of the expected text)`
  expect message(:missing(2))
    == `Line 3: 2 missing lines, starting with "cat" (line 5 of the expected text)`
  expect message(:extra(1)) == `Line 3: extra line "cut"`
  expect message(:extra(2)) == `Line 3: 2 extra lines, starting with "cut"`
  expect message(:swapped(2)) == `Line 3: swapped with line 5, so "cut" comes before "cat"`
  expect message(:misspelled(2)) == `Line 3, column 2: misspelled, "cut" should be "cat"`
  expect message(:missing_newline) == "Line 3: missing newline at the end"
  expect message(:extra_newline) == "Line 3: extra newline at the end"
  expect message(:too_many_ignored) == "Line 3: too many spaces or marks"
  expect message(:too_many_empty_lines) == "Line 3: too many empty lines"
}

test "Arabic is shown as it is, and what can't be seen is spelled out" {
  expect quote("المجموع ٤٢", 1) == `"المجموع ٤٢"`
  expect quote("a\t\r\\\u{1B}\u{200F}\u{FEFF}", 1) == `"a\t\r\\\u{001b}\u{200f}\u{feff}"`
  expect quote("\u{A0}\u{200B}\u{61C}\u{202E}", 1) == `"\u{00a0}\u{200b}\u{061c}\u{202e}"`
  expect quote([0xD9, 'a', 0], 1) == `"\xd9a\u{0000}"`
}

test "a difference that can't be seen is spelled out, but Arabic's signs and vowels aren't" {
  expect message(:misspelled(4), "Hel\u{AD}lo", "Hello")
    == `Line 3, column 4: misspelled, "Hel\u{00ad}lo" should be "Hello"`
  expect quote("\u{2060}\u{34F}\u{FE0F}\u{E0041}", 1) == `"\u{2060}\u{034f}\u{fe0f}\u{e0041}"`
  expect quote("5\u{202F}kg\u{2009}\u{3000} ", 1) == `"5\u{202f}kg\u{2009}\u{3000} "`
  expect quote("\u{6DD}مَرْحَبًا", 1) == "\"\u{6DD}مَرْحَبًا\""
}

test "marks are spelled out at the column and straight after it, and nowhere else" {
  line = "a\u{301}b\u{903}\u{20DD}c\u{301}"
  expect quote(line, 1) == "\"a\\u\{0301}b\u{903}\u{20DD}c\u{301}\""
  expect quote(line, 2) == quote(line, 1)
  expect quote(line, 3) == "\"a\u{301}b\\u\{0903}\\u\{20dd}c\u{301}\""
  expect quote(line, 4) == quote(line, 3)
  expect quote(line, 5) == "\"a\u{301}b\u{903}\\u\{20dd}c\u{301}\""
  expect quote(line, 8) == "\"{line}\""
}

test "a presentation form is spelled out only at the column" {
  form = each('\u{FB50}', '\u{FDFF}', '\u{FE70}', '\u{FEFC}')
  expect quote("{form}{form}{form}", 2) == "\"{form}\\u\{{Int(form).hex(4)}}{form}\""
  expect quote("\u{FB4F}", 1) == "\"\u{FB4F}\"" and quote("\u{FE6B}", 1) == "\"\u{FE6B}\""
}

test "only a misspelling has its marks and presentation forms spelled out" {
  line = "\u{FEFB}\u{64E}"
  expect not message(each(Slip.missing(1), :extra(2), :swapped(1)), line, line).contains(`\u`)
}

test "a quote of a long line includes the marks after the column" {
  expect quote("x".repeat(59) + "\u{301}y", 59) == "\"{"x".repeat(59)}\\u\{0301}\"..."
  expect quote("x".repeat(60) + "\u{301}y", 60) == "...\"{"x".repeat(31)}\\u\{0301}y\""
}

test "a long line is cut down to the part that's wrong" {
  expect quote("x".repeat(60), 60) == "\"{"x".repeat(60)}\""
  expect quote("x".repeat(61), 1) == "\"{"x".repeat(60)}\"..."
  expect quote("x".repeat(100) + "!" + "y".repeat(100), 101)
    == "...\"{"x".repeat(30)}!{"y".repeat(29)}\"..."
}

test "a message shows the first wrong character of each line, however far along it is" {
  before = "x".repeat(each(0..130))
  text = message(:misspelled(before.size + 1), before + "!" + before, before + "?" + before)
  expect text.contains("!") and text.contains("?")
}

test "no message can control a terminal" (hint: Hint) {
  for character in hint.message().chars { expect not character.is_unsafe_to_print() }
}

// Each row has two ways to type the same thing.
const spellings: List<(Text, Text)> = [
  ("\u{623}", "\u{627}\u{654}"),
  ("\u{622}", "\u{627}\u{653}"),
  ("ر\u{651}\u{64E}", "ر\u{64E}\u{651}"),
  ("\u{625}\u{650}", "\u{627}\u{650}\u{655}"),
  ("لا", "\u{FEFB}"),
  ("الله", "\u{FDF2}"),
  ("ب", "\u{FE91}"),
  ("\u{E9}", "e\u{301}"),
  ("\u{9CB}", "\u{9C7}\u{9BE}"),
]

type Spelling = Int where 0 <= it <= 8

test "however a line is typed, and however long it is, its two quotes don't look the same" (
  pieces: List<(Spelling, Bool, Bool)>,
) {
  var printed = "", expected = ""
  for (row, is_printed_first, is_expected_first) in pieces {
    (first, second) = spellings[row]
    printed.add(if is_printed_first { first } else { second })
    expected.add(if is_expected_first { first } else { second })
  }

  if printed == expected { return }
  difference = Line(printed.bytes, exact).first_difference(Line(expected.bytes, exact))
  for indent in [0, 57, 58, 59, 60, 100] {
    before = "x".repeat(indent)
    text = message(:misspelled(indent + difference), before + printed, before + expected)

    // The student sees the characters that differ, and not just the start of one.
    expect text.contains(`\u{`)
    [_, ours, _, theirs, _] = text.split('"').list() else panic("a message has two quotes")
    expect unicode.nfkc(ours) != unicode.nfkc(theirs)
  }
}

test "a hint with no column for the expected line uses the printed line's" {
  expect message(:misspelled(2), "ab", "a\u{301}").ends_with(`should be "a\u{0301}"`)
}
