// Decides whether output is correct, a byte at a time and without keeping any of it. Hints are
// worked out elsewhere, so no guess about a slip can change a verdict.

import ./allowances { Allowances, digit_lead, western_digit }

pub type Judge {
  pub readonly allowances: Allowances,
  // The expected text, in normal form.
  pub readonly target: List<u8>,
  // How much of the target has been printed, or none once the output has departed from it.
  matched: Size? = 0,
  // Whether the last byte may begin a digit, and so hasn't been compared yet.
  is_holding_byte: Bool = false,
  // All the output so far. Only proofs have this, so it takes no memory.
  pub readonly output: ProofOnly<List<u8>> = proof_only([]),
}
  claim @is_holding_byte == (@allowances.arabic_indic_digits and @output.last() == 0xD9)
  claim is_progress(@matched, compared(@allowances, @output, @is_holding_byte), @target)

spec fn compared(allowances: Allowances, output: [u8], is_holding_byte: Bool) -> [u8] {
  allowances.normal_form(
    if is_holding_byte and output.size > 0 { output[..output.size - 1] } else { output }
  )
}

spec fn is_progress(matched: Size?, compared: [u8], target: [u8]) -> Bool {
  if compared.is_prefix_of(target) {
    matched is some(size) and size == compared.size
  } else {
    matched is none
  }
}

pub fn Judge.new(expected: [u8], allowances: Allowances) -> Judge {
  claim result.allowances == allowances and result.target == allowances.normal_form(expected)
  claim result.output.size == 0

  Judge { allowances, target: allowances.normalize(expected) }
}

pub fn Judge.push(edit self, chunk: [u8]) {
  claim @output == old @output + chunk
  claim @allowances == old @allowances and @target == old @target

  // The judge keeps none of the output.
  claim never allocates

  for byte in chunk { @push_byte(byte) }
}

fn Judge.push_byte(edit self, byte: u8) {
  claim @output == old @output + [byte]
  claim @allowances == old @allowances and @target == old @target

  if @is_holding_byte and western_digit(byte) is some(digit) {
    @matched = advance(@matched, @target, digit)
  } else {
    if @is_holding_byte { @matched = advance(@matched, @target, digit_lead) }
    if not @allowances.may_begin_digit(byte) { @matched = advance(@matched, @target, byte) }
  }

  @is_holding_byte = @allowances.may_begin_digit(byte)
  @output = proof_only(@output + [byte])
}

// Returns whether the output is correct if it ends here.
pub fn Judge.passes(self) -> Bool {
  claim result == (@allowances.normal_form(@output) == @target)

  matched = if @is_holding_byte { advance(@matched, @target, digit_lead) } else { @matched }
  matched == @target.size
}

fn advance(matched: Size?, target: [u8], byte: u8) -> Size? {
  at = try matched
  if target.get(at) == byte { at + 1 } else { none }
}
