// Lemmas that relate a text's bytes to its lines.

part of lines

// A newline finishes a line, and any other byte lengthens it.
pub proof fn lines_after_byte(text: [u8], byte: u8) {
  spec longer = text + [byte]

  claim if byte == '\n' {
    finished_lines(longer) == finished_lines(text) + [unfinished_line(text)]
      and unfinished_line(longer).size == 0
  } else {
    finished_lines(longer) == finished_lines(text)
      and unfinished_line(longer) == unfinished_line(text) + [byte]
  }

  end = text.find_or_end('\n')
  if end < text.size { lines_after_byte(text[end + 1..], byte) }
}

// Output that has the expected lines is too short to be cut off, unless it adds a last newline.
pub proof fn same_lines_are_short(allowances: Allowances, output: [u8], expected: [u8]) {
  claim if normal_lines(output, allowances) == normal_lines(expected, allowances)
      and (ends_midline(output) or not ends_midline(expected)) {
    output.size <= 2 * expected.size
  }
}

// So is output that has some of the first expected lines, and then no more bytes than the next.
pub proof fn first_lines_are_short(allowances: Allowances, output: [u8], expected: [u8]) {
  spec printed = normal_forms(finished_lines(output), allowances)
  spec wanted = normal_lines(expected, allowances)
  spec last = allowances.normal_form(unfinished_line(output))

  claim if printed.size < wanted.size
      and (every at, line in printed { line == wanted[at] })
      and last.size <= wanted[printed.size].size {
    output.size <= 2 * expected.size
  }
}

// Output that only leaves lines out is too short to be cut off.
pub proof fn fewer_lines_are_short(
  allowances: Allowances,
  output: [u8],
  expected: [u8],
  start: Int,
) {
  require has_one_more_run(
    normal_lines(expected, allowances),
    normal_lines(output, allowances),
    start,
  )
  claim output.size <= 2 * expected.size
}

pub proof fn last_normal_line(text: [u8], allowances: Allowances) {
  claim if ends_midline(text) {
    normal_lines(text, allowances)
      == normal_forms(finished_lines(text), allowances)
        + [allowances.normal_form(unfinished_line(text))]
  }
}
