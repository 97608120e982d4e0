// Lemmas that relate the normal forms of one line.

part of allowances

// What's left once some differences are taken out still has all that matters if more are allowed.
proof fn normal_forms_compose(fewer: Allowances, more: Allowances, line: [u8]) {
  require more.include(fewer)
  claim more.trimmed(more.counted(fewer.normal_form(line))) == more.normal_form(line)

  counting_composes(fewer, more, symbols_of(line))
}

proof fn counting_composes(fewer: Allowances, more: Allowances, line: [Symbol]) {
  require more.include(fewer)
  decreases line.size
  claim more.counted(fewer.counted(line)) == more.counted(line)

  if line.last() is some(last) {
    shorter = line[..line.size - 1]
    counting_composes(fewer, more, shorter)
  }
}

// Unless characters are ignored, each one is written with its own bytes or half as many.
pub proof fn size_of_normal_form(line: [u8], allowances: Allowances) {
  require not allowances.ignore_characters()

  spec size = written(allowances.normal_form(line)).size

  claim size <= line.size <= 2 * size

  symbols_are_written_back(line)
}

// A line with no allowed difference in it is its own normal form.
pub proof fn plain_line_is_normal(line: [u8], allowances: Allowances) {
  require not allowances.go_beyond_digits()
  require has_no_arabic_digit(line) or not allowances.arabic_indic_digits
  decreases line.size
  claim allowances.normal_form(line) == symbols_of(line)

  if line.size > 0 {
    start = line.size - last_symbol_size(line)
    plain_line_is_normal(line[..start], allowances)
  }
}

proof fn counting_keeps_digits(allowances: Allowances, line: [Symbol]) {
  claim digits_in(allowances.counted(line)) == digits_in(line)

  if line.size > 0 { counting_keeps_digits(allowances, line[..line.size - 1]) }
}
