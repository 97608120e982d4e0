// What the checker tells a student about one slip.

pub type Slip =
  // This many expected lines weren't printed. They belong just before `output_line`.
  | missing(Int)
  // This many lines shouldn't have been printed. They came just before `expected_line`.
  | extra(Int)
  // The line has changed places with the one that's this many lines further on.
  | swapped(Int)
  // The line is in the right place, but is wrong from this column on. Columns count characters.
  | misspelled(Int)
  // The last line should end with a newline, and doesn't.
  | missing_newline
  // The last line shouldn't end with a newline, and does.
  | extra_newline

// Lines and columns count from 1. A hint about a newline has neither line's bytes.
pub data Hint {
  slip: Slip,
  output_line: Int,
  expected_line: Int,
  // The bytes of the line at `output_line`, without its newline. It's empty for missing lines.
  printed: List<u8>,
  // The bytes of the line at `expected_line`, without its newline. It's empty for extra lines.
  expected: List<u8>,
}
