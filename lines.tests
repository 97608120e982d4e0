import ./helpers { any_digits, exact }

fn line(text: [u8]) -> Line { Line(text, exact) }

fn split(text: Str) -> Text {
  split_lines(text, exact).map(each_line => "[{each_line.text.utf8_lossy()}]").join("")
}

test split {
  ""         => ""
  "\n"       => "[]"
  "a"        => "[a]"
  "a\n"      => "[a]"
  "a\n\n"    => "[a][]"
  "a\r\n\nb" => "[a\r][][b]"
}

test "a column counts characters, and passes over allowed differences" {
  expect line("cat").first_difference(line("cut")) == 2
  expect line("cat").first_difference(line("cat ")) == 4
  expect line("مرحبا").first_difference(line("مرهبا")) == 3
  expect line([0xFF, 0xA0, 'a']).first_difference(line([0xFF, 0xA0, 'b'])) == 3
  expect line("٤٢ cats").first_difference(line("42 bats")) == 1
  expect Line("٤٢ cats".bytes, any_digits).first_difference(Line("42 bats".bytes, any_digits)) == 4
}

fn resemble(a: Str, b: Str) -> Bool { line(a).resembles(line(b)) }

test resemble {
  "Hello, World!", "helo wrld"      => true
  "YES", "yes"                      => true
  "n = 5", "n = 1234567"            => true
  "42", "٤٢"                        => true
  "8", "125"                        => true
  "أهلا وسهلا", "اهلا و سهلا"       => true
  "Enter a number:", "The sum is 5" => false
  "أدخل رقما", "المجموع"            => false
  "5", ""                           => false
  "", "5"                           => false
}

test "lines resemble each other if they share 60% of their characters" {
  expect resemble("a".repeat(100), "a".repeat(60) + "b".repeat(40))
  expect not resemble("a".repeat(100), "a".repeat(59) + "b".repeat(41))
}

test "only the first 160 bytes count toward likeness" {
  expect line("a".repeat(160) + "b").likeness(line("a".repeat(161))) == 100
  expect line("a".repeat(159) + "b").likeness(line("a".repeat(160))) == 99
}

test "likeness is a percentage, whichever line comes first" (a: [u8], b: [u8]) {
  expect 0 <= line(a).likeness(line(b)) <= 100
  expect line(a).likeness(line(b)) == line(b).likeness(line(a))
}

test "beyond digits, the 160 bytes are counted with the allowed differences taken out" {
  printed = "٧".repeat(80) + "x".repeat(80)
  expected = "7".repeat(80) + "x".repeat(80)
  more = Allowances { ..any_digits, letter_case: true }
  expect Line(printed.bytes, more).likeness(Line(expected.bytes, more)) == 100
  expect Line(printed.bytes, any_digits).likeness(Line(expected.bytes, any_digits)) == 66
}

test "allowing empty lines doesn't change how the 160 bytes are counted" {
  more = Allowances { ..any_digits, empty_lines: true }
  printed = Line(("٧".repeat(80) + "x".repeat(80)).into_bytes(), more)
  expect printed.likeness(Line(("7".repeat(80) + "x".repeat(80)).into_bytes(), more)) == 66
}
