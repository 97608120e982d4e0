// Compares a student program's output with the expected text as it runs. Make a Checker for each
// run, push the output into it as it arrives, and then finish it.

import ./allowances { Allowances }
import ./judge { Judge }

pub data Report { passed: Bool }

pub type Checker { judge: Judge, expected: ProofOnly<List<u8>> }
  claim @judge.target == @judge.allowances.normal_form(@expected)

// Begins to check one run. The checker keeps its own copy of the expected text.
export fn Checker.new(expected: [u8], allowances: Allowances) -> Checker {
  claim result.expected == expected and result.judge.allowances == allowances
  claim result.judge.output.size == 0

  Checker { judge: Judge.new(expected, allowances), expected: proof_only(expected) }
}

// Takes the next bytes of output. They may end anywhere, and needn't be valid UTF-8.
export fn Checker.push(edit self, chunk: [u8]) {
  claim @judge.output == old @judge.output + chunk
  claim @expected == old @expected and @judge.allowances == old @judge.allowances

  @judge.push(chunk)
}

// Ends the output, and frees the checker.
export fn Checker.finish(take self) -> Report {
  // Correct output always passes, and nothing else does.
  claim result.passed == @judge.allowances.is_correct(@judge.output, @expected)

  Report { passed: @judge.passes() }
}
