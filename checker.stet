// Compares a student program's output with the expected text as it runs. Make a Checker for each
// run, push the output into it as it arrives, and then finish it.

// A panic would abort the runner, and an endless loop would hang it.
must not panic
must terminate

import ./allowances { Allowances, correct_output_is_short }
import ./hints { Hint, is_missing_line, is_run }
import ./judge { Judge, is_hopeless, wrong_output_stays_wrong }
import ./lines { all_lines, fewer_lines_are_short, lines_that_count }
import ./numbering { is_fair_as_written, misses_the_rest_as_written }
import ./runaway { Signal, Watch }
import ./runs { texts_of }
import ./tutor { Tutor }

// A value for `spare_bytes` that leaves room for plenty of debugging output.
export const usual_spare_bytes = 65_536

pub data Report {
  passed: Bool,
  // Why the output was cut off, or `keep_going` if it wasn't.
  signal: Signal,
  // Every slip, in order. It begins with those that `Checker.hints` has already given.
  hints: List<Hint>,
}

// Only proofs have the last two fields, so they take no memory.
pub type Checker {
  judge: Judge,
  watch: Watch,
  tutor: Tutor,
  expected: ProofOnly<List<u8>>,
  // All that has been pushed, even after a cut.
  output: ProofOnly<List<u8>> = proof_only([]),
}
  claim @judge.expected == @expected
  claim @tutor.expected == @expected and @tutor.allowances == @judge.allowances
  claim @watch.allotted == 2 * @expected.size and @expected.size <= Size.max_items()
  claim @watch.admitted <= @output.size
  claim if @watch.signal is :keep_going { @watch.admitted == @output.size }
  // Neither the judge nor the tutor gets anything after the cut.
  claim @judge.output == @output[..@watch.admitted] and @tutor.output == @judge.output
  claim @watch.admitted <= 2 * @expected.size + @watch.spare_bytes + 1
  claim if @watch.signal is :repeating { is_hopeless(@judge.output, @expected, @judge.allowances) }

spec fn Checker.is_past_limit(self) -> Bool {
  @output.size > 2 * @expected.size + @watch.spare_bytes
}

// Begins to check one run. The checker keeps its own copy of the expected text. Output is cut off,
// at the latest, when it exceeds twice that text's size plus `spare_bytes`.
export fn Checker.new(expected: [u8], allowances: Allowances, spare_bytes: u32) -> Checker {
  claim result.expected == expected and result.judge.allowances == allowances
  claim result.watch.spare_bytes == spare_bytes and result.output.size == 0
  claim result.watch.signal is :keep_going

  lines = Frozen.of(lines_that_count(expected, allowances))
  Checker {
    judge: Judge.new(expected, lines, allowances),
    watch: Watch.new(expected.size, spare_bytes),
    tutor: Tutor.new(expected, lines, allowances),
    expected: proof_only(expected),
  }
}

// Takes the next bytes of output. They may end anywhere, and needn't be valid UTF-8. Once this has
// signaled a cut, it gives the same signal for any later output, and keeps none of it.
export fn Checker.push(edit self, chunk: [u8]) -> Signal {
  claim @output == old @output + chunk and result == @watch.signal
  claim @expected == old @expected and @judge.allowances == old @judge.allowances
  claim @watch.spare_bytes == old @watch.spare_bytes

  // Endless output is always cut off.
  claim if @is_past_limit() { result is not :keep_going }

  // Output is never cut off while it could still pass, or called repeating while it could be
  // correct.
  claim every rest: [u8] {
    if @judge.allowances.is_correct(@output + rest, @expected) {
      result is :keep_going or (result is :too_long and @is_past_limit())
    }
  }

  // A cut is final, and its reason never changes.
  claim if old @watch.signal is not :keep_going { result == old @watch.signal }

  // A hint, once given, is never changed or withdrawn.
  claim (old self).hints().is_prefix_of(@hints())

  // Nothing that's stored changes after a cut, or for an empty chunk.
  claim if old @watch.signal is not :keep_going or chunk.is_empty() {
    identical(self, Checker { ..old self, output: @output })
  }

  admitted = @watch.admit(chunk, edit @judge)
  if admitted > 0 { @tutor.push(chunk[..admitted]) }

  @output = proof_only(@output + chunk)

  prove every rest: [u8] {
    if @judge.allowances.is_correct(@output + rest, @expected) { @watch.signal is not :repeating }
  } by {
    wrong_output_stays_wrong(
      @judge.allowances,
      @judge.output,
      @output[@watch.admitted..] + rest,
      @expected,
    )
  }

  @watch.signal
}

// Returns the hints so far, which later output can only add to. They're borrowed from the checker,
// so they can't be used after its next push or its finish.
export fn Checker.hints(self) -> [Hint] { @tutor.hints() }

// Ends the output, and frees the checker.
export fn Checker.finish(take self) -> Report {
  spec texts = texts_of(old @output, old @expected, old @judge.allowances)
  spec is_correct = (old @judge.allowances).is_correct(old @output, old @expected)
  spec wanted = all_lines(old @expected, old @judge.allowances)
  spec can_ignore = (old @judge.allowances).ignore_characters()

  // Correct output always passes if it's within the size limit, and nothing else does.
  claim result.passed == (is_correct and not (old self).is_past_limit())

  // Only ignored characters can take it past that limit.
  claim if is_correct and not can_ignore { result.passed }

  // A student who fails gets at least one hint, and one who passes gets none.
  claim result.hints.is_empty() == result.passed

  // No student is sent to a line that isn't there, or to an empty one that's allowed, or told to
  // respell one that's right.
  claim every hint in result.hints {
    is_fair_as_written(
      hint,
      all_lines(@output[..@watch.admitted], @judge.allowances),
      wanted,
      @judge.allowances,
    )
  }

  // A student whose output was cut off isn't told that the rest is missing.
  claim if result.signal is not :keep_going {
    every hint in result.hints {
      not misses_the_rest_as_written(hint, wanted, @judge.allowances)
    }
  }

  // One missing line among distinct lines is one hint, which points at that line.
  claim every gone: Size {
    if texts.lack_one_distinct_line(gone) and (result.signal is :keep_going or not can_ignore) {
      result.hints.size == 1
        and is_missing_line(
          result.hints[0],
          texts.printed_before(gone),
          texts.expected_before(gone),
        )
    }
  }

  // One run of up to 12 added or missing lines is one hint, however the lines repeat. It counts the
  // whole run, and points at the first line where the texts differ.
  claim every start: Size {
    every first: Size {
      if result.signal is :keep_going
          and texts.differ_by_run(start)
          and texts.first_differ_at(first) {
        result.hints.size == 1
          and is_run(
            result.hints[0],
            texts.surplus(),
            texts.printed_before(first),
            texts.expected_before(first),
          )
      }
    }
  }

  // Only added lines or ignored characters can get such output cut off.
  claim every start: Size {
    if texts.differ_by_run(start) and texts.surplus() < 0 and not can_ignore {
      result.signal is :keep_going
    }
  }

  // Nothing but ignored characters is blamed for taking output past its limit.
  claim every hint in result.hints {
    if hint.slip.is_about_size() { can_ignore and result.signal is not :keep_going }
  }

  // The signal is the one that the last push gave, and output that was cut off never passes.
  claim result.signal == @watch.signal
  claim if result.passed { result.signal is :keep_going }

  // The report keeps every hint that has been given.
  claim (old self).hints().is_prefix_of(result.hints)

  // Output that was called repeating had already gone wrong.
  proof {
    wrong_output_stays_wrong(
      @judge.allowances,
      @judge.output,
      @output[@watch.admitted..],
      @expected,
    )
    correct_output_is_short(@judge.allowances, @output, @expected)
  }

  prove every start: Size {
    if texts.differ_by_run(start) and texts.surplus() < 0 and not can_ignore {
      @watch.signal is :keep_going
    }
  } by {
    fewer_lines_are_short(@judge.allowances, @output, @expected, start)
  }

  // The next line is a different one, so the texts first differ just where the line is missing.
  prove every gone: Size {
    if texts.lack_one_distinct_line(gone) { texts.first_differ_at(gone) }
  }

  Report {
    passed: @watch.signal is :keep_going and @judge.passes(),
    signal: @watch.signal,
    hints: @tutor.finish(@watch.signal is not :keep_going),
  }
}
