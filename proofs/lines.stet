// Lemmas that relate a text's bytes to its lines.

part of lines

// A newline finishes a line, and any other byte lengthens it.
pub proof fn lines_after_byte(text: [u8], byte: u8) {
  spec longer = text + [byte]

  claim if byte == '\n' {
    finished_lines(longer) == finished_lines(text) + [unfinished_line(text)]
      and unfinished_line(longer).size == 0
  } else {
    finished_lines(longer) == finished_lines(text)
      and unfinished_line(longer) == unfinished_line(text) + [byte]
  }

  end = text.find_or_end('\n')
  if end < text.size { lines_after_byte(text[end + 1..], byte) }
}

// Output is correct exactly when it has the expected lines, and ends in the same way.
pub proof fn correct_by_lines(allowances: Allowances, output: [u8], expected: [u8]) {
  claim allowances.is_correct(output, expected)
    == (normal_lines(output, allowances) == normal_lines(expected, allowances)
      and ends_midline(output) == ends_midline(expected))

  // The lines and the ending determine the normal form, and it determines them.
  lines_rejoin(output, allowances)
  lines_rejoin(expected, allowances)
  lines_of_normal_form(output, allowances)
  lines_of_normal_form(expected, allowances)
}

// Output that has the expected lines is too short to be cut off, unless it adds a last newline.
pub proof fn same_lines_are_short(allowances: Allowances, output: [u8], expected: [u8]) {
  claim if normal_lines(output, allowances) == normal_lines(expected, allowances)
      and (ends_midline(output) or not ends_midline(expected)) {
    output.size <= 2 * expected.size
  }

  lines_rejoin(output, allowances)
  size_of_normal_form(output, allowances)
  size_of_normal_form(expected, allowances)
}

// So is output that has some of the first expected lines, and then no more bytes than the next.
pub proof fn first_lines_are_short(allowances: Allowances, output: [u8], expected: [u8]) {
  spec printed = normal_forms(finished_lines(output), allowances)
  spec wanted = normal_lines(expected, allowances)
  spec last = allowances.normal_form(unfinished_line(output))

  claim if printed.size < wanted.size
      and (every at, line in printed { line == wanted[at] })
      and last.size <= wanted[printed.size].size {
    output.size <= 2 * expected.size
  }

  if printed.size < wanted.size and every at, line in printed { line == wanted[at] } {
    later_lines_add_bytes(wanted, printed.size)
    lines_of_normal_form(output, allowances)
    finished_and_unfinished(allowances.normal_form(output))
    lines_rejoin(expected, allowances)
    size_of_normal_form(output, allowances)
  }
}

proof fn later_lines_add_bytes(lines: [[u8]], at: Int) {
  require 0 <= at < lines.size
  decreases lines.size
  claim with_newlines(lines[..at]).size + lines[at].size < with_newlines(lines).size

  if at < lines.size - 1 { later_lines_add_bytes(lines[..lines.size - 1], at) }
}

// Output that only leaves lines out is too short to be cut off.
pub proof fn fewer_lines_are_short(
  allowances: Allowances,
  output: [u8],
  expected: [u8],
  start: Int,
) {
  require has_one_more_run(
    normal_lines(expected, allowances),
    normal_lines(output, allowances),
    start,
  )
  claim output.size <= 2 * expected.size

  run_adds_bytes(normal_lines(expected, allowances), normal_lines(output, allowances), start)
  lines_rejoin(output, allowances)
  lines_rejoin(expected, allowances)
  size_of_normal_form(output, allowances)
  size_of_normal_form(expected, allowances)
}

proof fn run_adds_bytes(longer: [[u8]], shorter: [[u8]], start: Int) {
  require has_one_more_run(longer, shorter, start)
  decreases longer.size
  claim with_newlines(shorter).size < with_newlines(longer).size

  if start < shorter.size {
    run_adds_bytes(longer[..longer.size - 1], shorter[..shorter.size - 1], start)
  } else if longer.size > shorter.size + 1 {
    run_adds_bytes(longer[..longer.size - 1], shorter, start)
  }
}

proof fn size_of_normal_form(text: [u8], allowances: Allowances) {
  claim allowances.normal_form(text).size <= text.size <= 2 * allowances.normal_form(text).size
}

spec fn with_newlines(lines: [[u8]]) -> [u8] {
  last = lines.last() else return []
  with_newlines(lines[..lines.size - 1]) + last + ['\n']
}

// Splitting a text loses nothing but whether it had a last newline.
proof fn lines_rejoin(text: [u8], allowances: Allowances) {
  spec normal = allowances.normal_form(text)

  claim with_newlines(normal_lines(text, allowances))
    == if ends_midline(text) { normal + ['\n'] } else { normal }

  lines_of_normal_form(text, allowances)
  finished_and_unfinished(normal)
  last_normal_line(text, allowances)
}

proof fn finished_and_unfinished(text: [u8]) {
  claim with_newlines(finished_lines(text)) + unfinished_line(text) == text
  claim ends_midline(text) == (unfinished_line(text).size > 0)

  if text.last() is some(last) {
    shorter = text[..text.size - 1]
    finished_and_unfinished(shorter)
    lines_after_byte(shorter, last)
  }
}

pub proof fn last_normal_line(text: [u8], allowances: Allowances) {
  claim if ends_midline(text) {
    normal_lines(text, allowances)
      == normal_forms(finished_lines(text), allowances)
        + [allowances.normal_form(unfinished_line(text))]
  }
}

// No digit spans a newline, so it makes no difference whether a text is split or normalized first.
proof fn lines_of_normal_form(text: [u8], allowances: Allowances) {
  spec normal = allowances.normal_form(text)

  decreases text.size

  claim finished_lines(normal) == normal_forms(finished_lines(text), allowances)
  claim unfinished_line(normal) == allowances.normal_form(unfinished_line(text))
  claim ends_midline(normal) == ends_midline(text)

  if allowances.arabic_indic_digits and text.last() is some(last) {
    shorter = text[..text.size - 1]
    prove text == shorter + [last]
    lines_after_byte(shorter, last)
    if shorter.last() is some(lead) { lines_after_byte(text[..text.size - 2], lead) }

    if shorter.last() == 0xD9 and 0xA0 <= last <= 0xA9 {
      lines_of_normal_form(text[..text.size - 2], allowances)
      lines_after_byte(allowances.normal_form(text[..text.size - 2]), u8(last - 0xA0 + '0'))
    } else {
      lines_of_normal_form(shorter, allowances)
      lines_after_byte(allowances.normal_form(shorter), last)
    }
  }
}
