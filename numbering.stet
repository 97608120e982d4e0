// The aligner never sees an empty line that's allowed, so its hints count only the other lines.
// This gives them the numbers that a student sees, which include empty lines.

import ./allowances { Allowances }
import ./hints { Hint, Slip }

pub type Numbering {
  // The number of each line that counts, in each text.
  expected: List<Size>,
  printed: List<Size> = [],
  pub readonly hints: List<Hint> = [],
}

pub fn Numbering.new(expected: [u8], allowances: Allowances) -> Numbering {
  var numbers = List<Size>(), number = 0
  for line in expected.split('\n') {
    number += 1
    if not allowances.normalize(line).is_empty() { numbers.push(number) }
  }

  Numbering { expected: numbers }
}

// Notes the number of a printed line that counts.
pub fn Numbering.add_line(edit self, number: Size) { @printed.push(number) }

// Takes all the aligner's hints, and renumbers those that are new.
pub fn Numbering.catch_up(edit self, hints: [Hint]) {
  for hint in hints[@hints.size..] { @hints.push(@renumber(hint)) }
}

fn Numbering.renumber(self, hint: Hint) -> Hint {
  output_line = number_of(hint.output_line, @printed)
  slip: Slip = if hint.slip is :swapped(distance) {
    :swapped(number_of(hint.output_line + distance, @printed) - output_line)
  } else {
    hint.slip
  }

  Hint { ..hint, slip, output_line, expected_line: number_of(hint.expected_line, @expected) }
}

// Returns the number of the expected line that was due at the output's last line, if none is wrong.
pub fn Numbering.line_due_at(self, last_line: Size) -> Size {
  number_of(@printed.size + if @printed.last() == last_line { 0 } else { 1 }, @expected)
}

// Returns the number of the nth line that counts. If there are fewer, it's the one after the last.
fn number_of(nth: Size, numbers: [Size]) -> Size {
  numbers.get(nth - 1) else (numbers.last() else 0) + 1
}
