// Decides whether output is correct, a byte at a time and without keeping any of it. Hints are
// worked out elsewhere, so no guess about a slip can change a verdict.

part proofs/judge

import ./allowances { Allowances }
import ./lines {
  Line, ends_midline, finished_normal_lines, keys, lacks_last_newline, lacks_newline,
  last_normal_line, normal_lines, normal_lines_after_byte, unfinished_ends_text, unfinished_line,
}
import ./symbols {
  Symbol, are_last_bytes, last_bytes_decide, last_symbol, partial_after_byte, partial_size,
  partial_size_of, symbols_of, whole_symbols_of, whole_symbols_stay,
}

pub type Judge {
  pub readonly allowances: Allowances,
  lines: Frozen<List<Line>>,
  expected_lacks_newline: Bool,
  // How many lines that count have been finished, or none once the output has departed from them.
  right_lines: Size? = 0,
  // How the output since the last newline compares with the next line, or after the last, with an
  // empty one.
  attempt: Attempt = Attempt {},
  is_midline: Bool = false,
  // The two texts. Only proofs have these, so they take no memory.
  pub readonly expected: ProofOnly<List<u8>>,
  pub readonly output: ProofOnly<List<u8>> = proof_only([]),
}
  claim keys(@lines) == normal_lines(@expected, @allowances)
  claim @expected_lacks_newline == lacks_newline(@expected, @allowances)
    and @is_midline == ends_midline(@output)
  claim (@right_lines is not none) == has_room(@output, @expected, @allowances)
  claim if @right_lines is some(at) {
    at == finished_normal_lines(@output, @allowances).size
      and @attempt.follows(unfinished_line(@output), keys(@lines).get(at) else [], @allowances)
  }

// Whether the finished lines are right, and any unfinished one has an expected line to stand for,
// or may not need one.
spec fn has_room(output: [u8], expected: [u8], allowances: Allowances) -> Bool {
  printed = finished_normal_lines(output, allowances)
  wanted = normal_lines(expected, allowances)
  printed.is_prefix_of(wanted)
    and (printed.size < wanted.size or not ends_midline(output) or allowances.empty_lines)
}

// Whether the output has gone wrong, judging by its whole characters.
pub spec fn is_hopeless(output: [u8], expected: [u8], allowances: Allowances) -> Bool {
  if not has_room(output, expected, allowances) { return true }
  line = whole_symbols_of(unfinished_line(output))
  is_empty = not departs(line, [], allowances)
  key = normal_lines(expected, allowances).get(finished_normal_lines(output, allowances).size)
    else return not is_empty or (lacks_newline(expected, allowances) and not allowances.line_ends)
  departs(line, key, allowances) and not (is_empty and allowances.empty_lines)
}

// Whether a line can neither go on to have this key, nor end with it.
spec fn departs(line: [Symbol], key: [Symbol], allowances: Allowances) -> Bool {
  counted = allowances.counted(line)
  not counted.is_prefix_of(key) and allowances.trimmed(counted) != key
}

pub fn Judge.new(expected: [u8], take lines: Frozen<List<Line>>, allowances: Allowances) -> Judge {
  proved require keys(lines) == normal_lines(expected, allowances)

  claim result.allowances == allowances and result.expected == expected and result.output.size == 0

  Judge {
    allowances,
    lines,
    expected_lacks_newline: lacks_last_newline(expected, allowances),
    expected: proof_only(expected),
  }
}

pub fn Judge.push(edit self, byte: u8) {
  claim @output == old @output + [byte]
  claim @allowances == old @allowances and @expected == old @expected

  // The judge keeps none of the output.
  claim never allocates

  proof normal_lines_after_byte(@output, byte, @allowances)
  if @right_lines is some(at) and (at < @lines.size or @allowances.empty_lines) {
    key: [Symbol] = if at < @lines.size { @lines[at].key } else { [] }
    prove key == (keys(@lines).get(at) else [])
    if byte == '\n' {
      if @attempt.progress.counts(@allowances) {
        @right_lines = if @attempt.progress.completes(key) { at + 1 } else { none }
      }

      @attempt = Attempt {}
    } else {
      prove @attempt.follows(unfinished_line(@output), key, @allowances)
      @attempt.push(byte, key, @allowances)

      // Without these two steps, the proof needs the longer search.
      prove @attempt.follows(unfinished_line(@output) + [byte], key, @allowances)
    }
  } else {
    @right_lines = none
  }

  @is_midline = byte != '\n'
  @output = proof_only(@output + [byte])
}

// Returns whether the output is correct if it ends here.
pub fn Judge.passes(self) -> Bool {
  claim result == @allowances.is_correct(@output, @expected)

  at = @right_lines else return false
  output_lacks_newline = @is_midline and @attempt.progress.counts(@allowances)
  if output_lacks_newline != @expected_lacks_newline and not @allowances.line_ends { return false }
  if not output_lacks_newline { return at == @lines.size }
  at == @lines.size - 1 and @attempt.progress.completes(@lines[at].key)
}

// Returns whether the output is wrong whatever comes next.
pub fn Judge.has_gone_wrong(self) -> Bool {
  claim result == is_hopeless(@output, @expected, @allowances)

  at = @right_lines else return true
  judged = @attempt.judged()
  line = @lines.get(at)
    else return not judged.is_empty or (@expected_lacks_newline and not @allowances.line_ends)
  judged.matched is none and not judged.completes(line.key) and judged.counts(@allowances)
}

// Compares a line's bytes with a key. A character's first bytes are taken for stray ones, until its
// last byte shows what they are.
type Attempt {
  last_bytes: [u8; 4] = [0; 4],
  progress: Progress = Progress {},
  // The progress before the last byte that could begin a longer character.
  before_character: Progress = Progress {},
}

spec fn Attempt.follows(self, line: [u8], key: [Symbol], allowances: Allowances) -> Bool {
  are_last_bytes(@last_bytes, line)
    and @progress.follows(symbols_of(line), key, allowances)
    and if partial_size_of(line) > 0 {
      @before_character.follows(whole_symbols_of(line), key, allowances)
    }
}

fn Attempt.push(edit self, byte: u8, key: [Symbol], allowances: Allowances) {
  claim every line: [u8] {
    if (old self).follows(line, key, allowances) { @follows(line + [byte], key, allowances) }
  } by {
    last_bytes_decide(line + [byte], @last_bytes)
    partial_after_byte(line, byte)
  }

  @last_bytes = [@last_bytes[1], @last_bytes[2], @last_bytes[3], byte]
  if byte >= 0xC0 { @before_character = @progress }

  (symbol, size) = last_symbol(@last_bytes)
  if size > 1 { @progress = @before_character }
  @progress.push(symbol, key, allowances)
}

// Returns the progress as far as the last whole character.
fn Attempt.judged(self) -> Progress {
  if partial_size(@last_bytes) > 0 { @before_character } else { @progress }
}

// Compares a line's characters with a key.
type Progress {
  // How much of the key has been printed, or none once the line has departed from it.
  matched: Size? = 0,
  // The same, before any spaces that would be ignored if the line ended here.
  matched_if_ended: Size? = 0,
  // The last character that counted.
  previous: Symbol? = none,
  // Whether no character would count if the line ended here.
  is_empty: Bool = true,
}

spec fn Progress.follows(self, line: [Symbol], key: [Symbol], allowances: Allowances) -> Bool {
  counted = allowances.counted(line)
  is_match(@matched, counted, key)
    and is_match(@matched_if_ended, allowances.trimmed(counted), key)
    and @previous == counted.last()
    and @is_empty == (allowances.trimmed(counted).size == 0)
}

spec fn is_match(matched: Size?, compared: [Symbol], key: [Symbol]) -> Bool {
  if compared.is_prefix_of(key) {
    matched is some(size) and size == compared.size
  } else {
    matched is none
  }
}

fn Progress.push(edit self, symbol: Symbol, key: [Symbol], allowances: Allowances) {
  claim every line: [Symbol] {
    if (old self).follows(line, key, allowances) { @follows(line + [symbol], key, allowances) }
  }

  plain = allowances.read(symbol, @previous) else return
  @previous = plain
  @matched = if @matched is some(at) and key.get(at) == plain { at + 1 } else { none }
  if not allowances.ignores_at_end(plain) {
    @matched_if_ended = @matched
    @is_empty = false
  }
}

// Returns whether the line counts if it ends here.
fn Progress.counts(self, allowances: Allowances) -> Bool {
  not allowances.empty_lines or not @is_empty
}

// Returns whether the line is right if it ends here.
fn Progress.completes(self, key: [Symbol]) -> Bool { @matched_if_ended == key.size }
