// Decides whether output is correct, a byte at a time and without keeping any of it. Hints are
// worked out elsewhere, so no guess about a slip can change a verdict.

import ./allowances { Allowances }
import ./lines {
  Line, ends_midline, finished_lines, keys, normal_forms, normal_lines, unfinished_line,
}
import ./symbols { Symbol, last_symbol, partial_size }

pub type Judge {
  pub readonly allowances: Allowances,
  lines: Frozen<List<Line>>,
  is_expected_unfinished: Bool,
  // How many lines have been finished, or none once the output has departed from them.
  right_lines: Size? = 0,
  // How the output since the last newline compares with the next line.
  attempt: Attempt = Attempt {},
  is_unfinished: Bool = false,
  // The two texts. Only proofs have these, so they take no memory.
  pub readonly expected: ProofOnly<List<u8>>,
  pub readonly output: ProofOnly<List<u8>> = proof_only([]),
}

pub fn Judge.new(expected: [u8], take lines: Frozen<List<Line>>, allowances: Allowances) -> Judge {
  proved require keys(lines) == normal_lines(expected, allowances)

  claim result.allowances == allowances and result.expected == expected and result.output.size == 0

  Judge {
    allowances,
    lines,
    is_expected_unfinished: not expected.is_empty() and not expected.ends_with("\n"),
    expected: proof_only(expected),
  }
}

pub fn Judge.push(edit self, byte: u8) {
  claim @output == old @output + [byte]
  claim @allowances == old @allowances and @expected == old @expected

  // The judge keeps none of the output.
  claim never allocates

  if @right_lines is some(at) and @lines.get(at) is some(line) {
    if byte == '\n' {
      @right_lines = if @attempt.progress.completes(line.key) { at + 1 } else { none }
      @attempt = Attempt {}
    } else {
      @attempt.push(byte, line.key, @allowances)
    }
  } else {
    @right_lines = none
  }

  @is_unfinished = byte != '\n'
  @output = proof_only(@output + [byte])
}

// Returns whether the output is correct if it ends here.
pub fn Judge.passes(self) -> Bool {
  claim result == @allowances.is_correct(@output, @expected)

  at = @right_lines else return false
  if @is_unfinished != @is_expected_unfinished and not @allowances.line_ends { return false }
  if not @is_unfinished { return at == @lines.size }
  at == @lines.size - 1 and @attempt.progress.completes(@lines[at].key)
}

// Returns whether the output is wrong whatever comes next.
pub fn Judge.has_gone_wrong(self) -> Bool {
  at = @right_lines else return true
  line = @lines.get(at) else return @is_expected_unfinished and not @allowances.line_ends
  @attempt.has_gone_wrong(line.key)
}

// Compares a line's bytes with a key. A character's first bytes are taken for stray ones, until its
// last byte shows what they are.
type Attempt {
  last_bytes: [u8; 4] = [0; 4],
  progress: Progress = Progress {},
  // The progress before the last byte that could begin a longer character.
  before_character: Progress = Progress {},
}

fn Attempt.push(edit self, byte: u8, key: [Symbol], allowances: Allowances) {
  @last_bytes = [@last_bytes[1], @last_bytes[2], @last_bytes[3], byte]
  if byte >= 0xC0 { @before_character = @progress }

  (symbol, size) = last_symbol(@last_bytes)
  if size > 1 { @progress = @before_character }
  @progress.push(symbol, key, allowances)
}

fn Attempt.has_gone_wrong(self, key: [Symbol]) -> Bool {
  judged = if partial_size(@last_bytes) > 0 { @before_character } else { @progress }
  judged.matched is none and not judged.completes(key)
}

// Compares a line's characters with a key.
type Progress {
  // How much of the key has been printed, or none once the line has departed from it.
  matched: Size? = 0,
  // The same, before any spaces that would be ignored if the line ended here.
  matched_if_ended: Size? = 0,
  // The last character that counted.
  previous: Symbol? = none,
}

fn Progress.push(edit self, symbol: Symbol, key: [Symbol], allowances: Allowances) {
  plain = allowances.read(symbol, @previous) else return
  @previous = plain
  @matched = if @matched is some(at) and key.get(at) == plain { at + 1 } else { none }
  if not allowances.ignores_at_end(plain) { @matched_if_ended = @matched }
}

// Returns whether the line is right if it ends here.
fn Progress.completes(self, key: [Symbol]) -> Bool { @matched_if_ended == key.size }
