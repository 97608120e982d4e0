// Lemmas that relate the normal forms of one line.

part of allowances

// What's left once some differences are taken out still has all that matters if more are allowed.
proof fn normal_forms_compose(fewer: Allowances, more: Allowances, line: [u8]) {
  require more.include(fewer)
  claim more.trimmed(more.counted(fewer.normal_form(line))) == more.normal_form(line)

  counting_composes(fewer, more, symbols_of(line))
  trimming_composes(fewer, more, fewer.counted(symbols_of(line)))
}

proof fn counting_composes(fewer: Allowances, more: Allowances, line: [Symbol]) {
  require more.include(fewer)
  decreases line.size
  claim more.counted(fewer.counted(line)) == more.counted(line)

  if line.last() is some(last) {
    shorter = line[..line.size - 1]
    before = fewer.counted(shorter)
    counting_composes(fewer, more, shorter)
    prove more.plain(fewer.plain(last)) == more.plain(last)
    prove if before.last() == ' ' { more.counted(before).last() == ' ' }
    prove (before + [fewer.plain(last)])[..before.size] == before
  }
}

proof fn trimming_composes(fewer: Allowances, more: Allowances, line: [Symbol]) {
  require more.include(fewer)
  decreases line.size
  claim more.trimmed(more.counted(fewer.trimmed(line))) == more.trimmed(more.counted(line))

  if line.size > 0 { trimming_composes(fewer, more, line[..line.size - 1]) }
}

// Unless characters are ignored, each one is written with its own bytes or half as many.
pub proof fn size_of_normal_form(line: [u8], allowances: Allowances) {
  require not allowances.ignore_characters()

  spec size = written(allowances.normal_form(line)).size

  claim size <= line.size <= 2 * size

  symbols_are_written_back(line)
  size_of_counted(symbols_of(line), allowances)
}

proof fn size_of_counted(line: [Symbol], allowances: Allowances) {
  require not allowances.ignore_characters()

  spec size = written(allowances.counted(line)).size

  decreases line.size

  claim size <= written(line).size <= 2 * size

  if line.last() is some(last) {
    size_of_counted(line[..line.size - 1], allowances)
    written_joins(allowances.counted(line[..line.size - 1]), [allowances.plain(last)])
  }
}

// A line with no allowed difference in it is its own normal form.
pub proof fn plain_line_is_normal(line: [u8], allowances: Allowances) {
  require not allowances.go_beyond_digits()
  require has_no_arabic_digit(line) or not allowances.arabic_indic_digits
  decreases line.size
  claim allowances.normal_form(line) == symbols_of(line)

  if line.size > 0 {
    start = line.size - last_symbol_size(line)
    last_symbol_is_written_back(line)
    prove allowances.plain(symbol_for(line[start..])) == symbol_for(line[start..])
    plain_line_is_normal(line[..start], allowances)
  }
}

proof fn counting_keeps_digits(allowances: Allowances, line: [Symbol]) {
  claim digits_in(allowances.counted(line)) == digits_in(line)

  if line.size > 0 { counting_keeps_digits(allowances, line[..line.size - 1]) }
}

proof fn trimming_keeps_digits(allowances: Allowances, line: [Symbol]) {
  claim digits_in(allowances.trimmed(line)) == digits_in(line)

  if line.size > 0 { trimming_keeps_digits(allowances, line[..line.size - 1]) }
}
