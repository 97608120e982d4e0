// Lemmas about output that has gone wrong.

part of judge

// Output that has gone wrong isn't correct, whatever comes next.
pub proof fn wrong_output_stays_wrong(
  allowances: Allowances,
  output: [u8],
  rest: [u8],
  expected: [u8],
) {
  decreases rest.size
  claim if is_hopeless(output, expected, allowances) {
    not allowances.is_correct(output + rest, expected)
  }

  if rest.first() is some(byte) {
    hopeless_after_byte(allowances, output, byte, expected)
    wrong_output_stays_wrong(allowances, output + [byte], rest[1..], expected)
  } else {
    hopeless_is_wrong(allowances, output, expected)
  }
}

proof fn hopeless_is_wrong(allowances: Allowances, output: [u8], expected: [u8]) {
  spec wanted = normal_lines(expected, allowances)
  spec at = finished_normal_lines(output, allowances).size

  claim if is_hopeless(output, expected, allowances) { not allowances.is_correct(output, expected) }

  last_normal_line(output, allowances)
  unfinished_ends_text(output)
  hopeless_line_stays(allowances, unfinished_line(output), [], [])
  if at < wanted.size {
    hopeless_line_stays(allowances, unfinished_line(output), [], wanted[at])
  }
}

proof fn hopeless_after_byte(allowances: Allowances, output: [u8], byte: u8, expected: [u8]) {
  spec wanted = normal_lines(expected, allowances)
  spec at = finished_normal_lines(output, allowances).size

  claim if is_hopeless(output, expected, allowances) {
    is_hopeless(output + [byte], expected, allowances)
  }

  normal_lines_after_byte(output, byte, allowances)
  hopeless_line_stays(allowances, unfinished_line(output), [], [])
  hopeless_line_stays(allowances, unfinished_line(output), [byte], [])
  if at < wanted.size {
    hopeless_line_stays(allowances, unfinished_line(output), [], wanted[at])
    hopeless_line_stays(allowances, unfinished_line(output), [byte], wanted[at])
  }
}

proof fn hopeless_line_stays(allowances: Allowances, line: [u8], more: [u8], key: [Symbol]) {
  spec longer = line + more

  claim if departs(whole_symbols_of(line), key, allowances) {
    allowances.normal_form(longer) != key
      and (more.size > 1 or departs(whole_symbols_of(longer), key, allowances))
  }

  whole_symbols_stay(line, longer)
  departure_stays(allowances, whole_symbols_of(line), symbols_of(longer), key)
  if more.size == 1 {
    whole_symbols_stay(line, longer[..longer.size - partial_size_of(longer)])
  }
}

proof fn departure_stays(allowances: Allowances, line: [Symbol], longer: [Symbol], key: [Symbol]) {
  require line.is_prefix_of(longer)
  decreases longer.size
  claim if departs(line, key, allowances) { departs(longer, key, allowances) }

  if longer.size > line.size {
    departure_stays(allowances, line, longer[..longer.size - 1], key)
  }
}
