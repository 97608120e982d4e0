// Explains a cut in output that has no slip. Only its ignored characters can have got it cut off.

import ./hints { Hint }
import ./numbering { Numbering }

// It takes this many empty lines just before a cut for them to be blamed for it.
const many_empty_lines = 100

// Takes the number of the line that the cut came in.
pub fn size_hint(numbering: Numbering, last_line: Size) -> Hint {
  first_empty = numbering.first_empty_line_before(last_line)
  are_empty_lines_to_blame = last_line - first_empty >= many_empty_lines
  Hint {
    slip: if are_empty_lines_to_blame { :too_many_empty_lines } else { :too_many_ignored },
    output_line: if are_empty_lines_to_blame { first_empty } else { last_line },
    expected_line: numbering.line_due_at(last_line),
    printed: [],
    expected: [],
  }
}
