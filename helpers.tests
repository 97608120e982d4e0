import ./allowances { Allowances }
import ./hints { Hint }
import ./lines { Line }

pub const exact = Allowances { arabic_indic_digits: false }
pub const any_digits = Allowances { arabic_indic_digits: true }

// Makes a line of each word.
pub fn lines_of(words: Str) -> List<Line> { words.words().map(word => Line(word.bytes, exact)) }

// Writes each hint as its slip, its output line and its expected line.
pub fn summary(hints: [Hint]) -> Text {
  hints.map(hint => "{hint.slip} {hint.output_line}/{hint.expected_line}").join(", ")
}
