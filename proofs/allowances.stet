// Lemmas that relate the normal forms of one line.

part of allowances

// What's left once some differences are taken out still has all that matters if more are allowed.
proof fn normal_forms_compose(fewer: Allowances, more: Allowances, line: [u8]) {
  require more.include(fewer)
  claim more.trimmed(more.counted(fewer.normal_form(line))) == more.normal_form(line)

  counting_composes(fewer, more, symbols_of(line))
}

spec fn Allowances.renormalized(self, lines: [[Symbol]]) -> [[Symbol]] {
  @counted_lines(lines.map(line => @trimmed(@counted(line))))
}

proof fn texts_compose(fewer: Allowances, more: Allowances, text: [u8]) {
  require more.include(fewer)

  spec lines = normal_lines(text, fewer)

  claim normal_lines(text, more) == more.renormalized(lines)
  claim lacks_newline(text, more)
    == (lacks_newline(text, fewer)
      and lines.last() is some(last)
      and more.count_line(more.trimmed(more.counted(last))))

  lines_compose(fewer, more, text.parts('\n'))
  lines_compose(fewer, more, finished_lines(text))
  normal_forms_compose(fewer, more, unfinished_line(text))
  last_normal_line(text, fewer)
}

proof fn lines_compose(fewer: Allowances, more: Allowances, lines: [[u8]]) {
  require more.include(fewer)
  decreases lines.size
  claim more.counted_lines(normal_forms(lines, more))
    == more.renormalized(fewer.counted_lines(normal_forms(lines, fewer)))

  if lines.last() is some(last) {
    shorter = lines[..lines.size - 1]
    lines_compose(fewer, more, shorter)
    normal_forms_compose(fewer, more, last)
    prove normal_forms(lines, more) == normal_forms(shorter, more) + [more.normal_form(last)]
    prove normal_forms(lines, fewer) == normal_forms(shorter, fewer) + [fewer.normal_form(last)]
  }
}

proof fn counting_composes(fewer: Allowances, more: Allowances, line: [Symbol]) {
  require more.include(fewer)
  decreases line.size
  claim more.counted(fewer.counted(line)) == more.counted(line)

  if line.last() is some(last) {
    shorter = line[..line.size - 1]
    counting_composes(fewer, more, shorter)
  }
}

// Unless characters are ignored, each one is written with its own bytes or half as many.
pub proof fn size_of_normal_form(line: [u8], allowances: Allowances) {
  require not allowances.ignore_characters()

  spec size = written(allowances.normal_form(line)).size

  claim size <= line.size <= 2 * size

  symbols_are_written_back(line)
}

// A line with no allowed difference in it is its own normal form.
pub proof fn plain_line_is_normal(line: [u8], allowances: Allowances) {
  require not allowances.go_beyond_digits()
  require has_no_arabic_digit(line) or not allowances.arabic_indic_digits
  decreases line.size
  claim allowances.normal_form(line) == symbols_of(line)

  if line.size > 0 {
    start = line.size - last_symbol_size(line)
    plain_line_is_normal(line[..start], allowances)
  }
}

proof fn text_has_plain_lines(text: [u8], allowances: Allowances) {
  require allowances == Allowances { empty_lines: true }

  spec lines = with_bytes(text.parts('\n'))

  claim normal_lines(text, allowances) == lines.map(line => symbols_of(line))
  claim lines == normal_lines(text, allowances).map(line => written(line))
  claim lacks_newline(text, allowances) == ends_midline(text)

  lines_are_plain(text.parts('\n'), allowances)
  unfinished_ends_text(text)
  plain_line_is_normal(unfinished_line(text), allowances)
  prove every line in lines { written(symbols_of(line)) == line } by {
    symbols_are_written_back(line)
  }
}

proof fn lines_are_plain(lines: [[u8]], allowances: Allowances) {
  require allowances == Allowances { empty_lines: true }
  decreases lines.size
  claim allowances.counted_lines(normal_forms(lines, allowances))
    == with_bytes(lines).map(line => symbols_of(line))

  if lines.last() is some(last) {
    shorter = lines[..lines.size - 1]
    lines_are_plain(shorter, allowances)
    plain_line_is_normal(last, allowances)
  }
}

proof fn counting_keeps_digits(allowances: Allowances, line: [Symbol]) {
  claim digits_in(allowances.counted(line)) == digits_in(line)

  if line.size > 0 { counting_keeps_digits(allowances, line[..line.size - 1]) }
}
