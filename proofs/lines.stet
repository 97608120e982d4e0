// Lemmas that relate a text's bytes to its lines.

part of lines

// A newline finishes a line, and any other byte lengthens it.
pub proof fn lines_after_byte(text: [u8], byte: u8) {
  spec longer = text + [byte]

  claim if byte == '\n' {
    finished_lines(longer) == finished_lines(text) + [unfinished_line(text)]
      and unfinished_line(longer).size == 0
  } else {
    finished_lines(longer) == finished_lines(text)
      and unfinished_line(longer) == unfinished_line(text) + [byte]
  }

  end = text.find_or_end('\n')
  if end < text.size { lines_after_byte(text[end + 1..], byte) }
}

pub proof fn normal_lines_after_byte(text: [u8], byte: u8, allowances: Allowances) {
  spec longer = text + [byte]
  spec before = normal_forms(finished_lines(text), allowances)
  spec after = normal_forms(finished_lines(longer), allowances)
  spec line = allowances.normal_form(unfinished_line(text))

  claim if byte == '\n' {
    after == before + [line] and unfinished_line(longer).size == 0
  } else {
    after == before and unfinished_line(longer) == unfinished_line(text) + [byte]
  }

  claim finished_normal_lines(longer, allowances)
    == if byte == '\n' and allowances.count_line(line) {
      finished_normal_lines(text, allowances) + [line]
    } else {
      finished_normal_lines(text, allowances)
    }

  lines_after_byte(text, byte)
}

// Unless characters are ignored, output that has the expected lines is too short to be cut off, or
// else adds a last newline.
pub proof fn same_lines_are_short(allowances: Allowances, output: [u8], expected: [u8]) {
  claim if not allowances.ignore_characters()
      and normal_lines(output, allowances) == normal_lines(expected, allowances)
      and (ends_midline(output) or not ends_midline(expected)) {
    output.size <= 2 * expected.size
  }

  if not allowances.ignore_characters() { size_of_lines(output, allowances) }
}

// So is output that has some of the first expected lines, and then no more than could be the next.
pub proof fn first_lines_are_short(allowances: Allowances, output: [u8], expected: [u8]) {
  spec printed = normal_forms(finished_lines(output), allowances)
  spec wanted = normal_lines(expected, allowances)

  claim if not allowances.ignore_characters()
      and printed.size < wanted.size
      and (every at, line in printed { line == wanted[at] })
      and unfinished_line(output).size <= 2 * written(wanted[printed.size]).size {
    output.size <= 2 * expected.size
  }

  if not allowances.ignore_characters()
      and printed.size < wanted.size
      and every at, line in printed { line == wanted[at] } {
    later_lines_add_bytes(wanted, printed.size)
    size_of_finished_lines(output, allowances)
    size_of_lines(expected, allowances)
  }
}

proof fn later_lines_add_bytes(lines: [[Symbol]], at: Int) {
  require 0 <= at < lines.size
  decreases lines.size
  claim with_newlines(lines[..at]).size + written(lines[at]).size < with_newlines(lines).size

  if at < lines.size - 1 { later_lines_add_bytes(lines[..lines.size - 1], at) }
}

// So is output that only leaves lines out.
pub proof fn fewer_lines_are_short(
  allowances: Allowances,
  output: [u8],
  expected: [u8],
  start: Int,
) {
  require not allowances.ignore_characters()
  require has_one_more_run(
    normal_lines(expected, allowances),
    normal_lines(output, allowances),
    start,
  )
  claim output.size <= 2 * expected.size

  run_adds_bytes(normal_lines(expected, allowances), normal_lines(output, allowances), start)
  size_of_lines(output, allowances)
  size_of_lines(expected, allowances)
}

proof fn run_adds_bytes(longer: [[Symbol]], shorter: [[Symbol]], start: Int) {
  require has_one_more_run(longer, shorter, start)
  decreases longer.size
  claim with_newlines(shorter).size < with_newlines(longer).size

  if start < shorter.size {
    run_adds_bytes(longer[..longer.size - 1], shorter[..shorter.size - 1], start)
  } else if longer.size > shorter.size + 1 {
    run_adds_bytes(longer[..longer.size - 1], shorter, start)
  }
}

spec fn with_newlines(lines: [[Symbol]]) -> [u8] {
  last = lines.last() else return []
  with_newlines(lines[..lines.size - 1]) + written(last) + ['\n']
}

proof fn size_of_lines(text: [u8], allowances: Allowances) {
  require not allowances.ignore_characters()

  spec size = with_newlines(normal_lines(text, allowances)).size
    - if ends_midline(text) { 1 } else { 0 }

  claim size <= text.size <= 2 * size

  size_of_finished_lines(text, allowances)
  size_of_normal_form(unfinished_line(text), allowances)
  unfinished_ends_text(text)
}

proof fn size_of_finished_lines(text: [u8], allowances: Allowances) {
  require not allowances.ignore_characters()

  spec size = with_newlines(normal_forms(finished_lines(text), allowances)).size

  decreases text.size

  claim size <= text.size - unfinished_line(text).size <= 2 * size

  if text.last() is some(last) {
    shorter = text[..text.size - 1]
    size_of_finished_lines(shorter, allowances)
    normal_lines_after_byte(shorter, last, allowances)
    size_of_normal_form(unfinished_line(shorter), allowances)
  }
}

// Splitting a text that has no allowed difference loses nothing but whether it had a last newline.
pub proof fn plain_lines_rejoin(text: [u8], allowances: Allowances) {
  require not allowances.go_beyond_digits() and not allowances.empty_lines
  require has_no_arabic_digit(text) or not allowances.arabic_indic_digits
  claim with_newlines(normal_lines(text, allowances))
    == if ends_midline(text) { text + ['\n'] } else { text }

  finished_and_unfinished(text, allowances)
  plain_line_is_normal(unfinished_line(text), allowances)
  symbols_are_written_back(unfinished_line(text))
}

proof fn finished_and_unfinished(text: [u8], allowances: Allowances) {
  require not allowances.go_beyond_digits()
  require has_no_arabic_digit(text) or not allowances.arabic_indic_digits
  decreases text.size
  claim with_newlines(normal_forms(finished_lines(text), allowances)) + unfinished_line(text)
    == text

  if text.last() is some(last) {
    shorter = text[..text.size - 1]
    finished_and_unfinished(shorter, allowances)
    normal_lines_after_byte(shorter, last, allowances)
    plain_line_is_normal(unfinished_line(shorter), allowances)
    symbols_are_written_back(unfinished_line(shorter))
  }
}

pub proof fn unfinished_ends_text(text: [u8]) {
  spec last_line = unfinished_line(text)

  decreases text.size

  claim last_line.size <= text.size and last_line == text[text.size - last_line.size..]
  claim ends_midline(text) == (last_line.size > 0)
  claim not last_line.has('\n')
    and (last_line.size == text.size or text[text.size - last_line.size - 1] == '\n')

  if text.last() is some(last) {
    shorter = text[..text.size - 1]
    unfinished_ends_text(shorter)
  }
}

pub proof fn last_normal_line(text: [u8], allowances: Allowances) {
  spec line = allowances.normal_form(unfinished_line(text))

  claim if ends_midline(text) {
    all_lines(text, allowances) == normal_forms(finished_lines(text), allowances) + [line]
  }

  claim normal_lines(text, allowances)
    == if lacks_newline(text, allowances) {
      finished_normal_lines(text, allowances) + [line]
    } else {
      finished_normal_lines(text, allowances)
    }
}
