// Turns streamed output into hints, by gathering its bytes into lines for the aligner.

import ./aligner { Aligner }
import ./allowances { Allowances, size_of_normal_form }
import ./fragments { Fragment }
import ./hints { Hint, Slip, is_run }
import ./lines {
  Line, all_lines, ends_midline, finished_lines, finished_normal_lines, first_lines_are_short, keys,
  lacks_last_newline, lacks_newline, last_normal_line, most_lines, normal_lines_after_byte,
  normal_forms, normal_lines, same_lines_are_short, unfinished_line,
}
import ./numbering {
  Numbering, empty_lines_follow_last_number, is_fair_as_written, misses_the_rest_as_written,
  one_more_line, renumbering_is_fair,
}
import ./runs { texts_of }
import ./size_hints { size_hint }

pub type Tutor {
  pub readonly allowances: Allowances,
  aligner: Aligner,
  numbering: Numbering,
  expected_lacks_newline: Bool,
  newlines: Size = 0,
  // What has been printed since the last newline.
  unfinished: List<u8> = [],
  // All that it has been given. Only proofs have these, so they take no memory.
  pub readonly expected: ProofOnly<List<u8>>,
  pub readonly output: ProofOnly<List<u8>> = proof_only([]),
}
  claim @aligner.has_caught_up()
  claim @newlines == finished_lines(@output).size
  claim @newlines + @unfinished.size <= @output.size <= most_lines
  // The aligner has exactly the lines of the two texts, wherever the chunks ended.
  claim keys(@aligner.expected) == normal_lines(@expected, @allowances)
  claim @aligner.printed == finished_normal_lines(@output, @allowances)
  claim @unfinished == unfinished_line(@output)
  claim @expected_lacks_newline == lacks_newline(@expected, @allowances)
  claim @unfinished.is_empty() != ends_midline(@output)
  claim @numbering.has_numbered(
    normal_forms(finished_lines(@output), @allowances),
    all_lines(@expected, @allowances),
    @allowances,
  )
  claim @numbering.has_caught_up(@aligner.hints)

pub fn Tutor.new(expected: [u8], take lines: Frozen<List<Line>>, allowances: Allowances) -> Tutor {
  proved require keys(lines) == normal_lines(expected, allowances)

  claim result.expected == expected and result.allowances == allowances and result.output.size == 0

  Tutor {
    allowances,
    aligner: Aligner(lines),
    numbering: Numbering(expected, allowances),
    expected_lacks_newline: lacks_last_newline(expected, allowances),
    expected: proof_only(expected),
  }
}

pub fn Tutor.push(edit self, chunk: [u8]) {
  proved require @output.size + chunk.size <= most_lines

  claim @output == old @output + chunk
  claim @expected == old @expected and @allowances == old @allowances
  claim (old self).hints().is_prefix_of(@hints())

  for byte in chunk { @push_byte(byte) }
}

fn Tutor.push_byte(edit self, byte: u8) {
  proved require @output.size < most_lines

  claim @output == old @output + [byte]
  claim @expected == old @expected and @allowances == old @allowances
  claim (old self).hints().is_prefix_of(@hints())

  proof normal_lines_after_byte(@output, byte, @allowances)
  if byte == '\n' {
    @newlines += 1

    // Copying the line is faster than growing a new list for the next one.
    line = Line(copy @unfinished, @allowances)
    @unfinished.clear()
    if line.counts() {
      @aligner.push(line)
      @numbering.add_line(@newlines)
      @numbering.catch_up(@aligner.hints)
    }
  } else {
    @unfinished.push(byte)
  }

  @output = proof_only(@output + [byte])
}

// Returns the hints so far, which later output can only add to.
pub fn Tutor.hints(self) -> [Hint] { @numbering.as_written(@aligner.hints) }

// Ends the output, and returns all the hints.
pub fn Tutor.finish(take self, was_cut_off: Bool) -> List<Hint> {
  proved require if was_cut_off { @output.size > 2 * @expected.size }

  spec texts = texts_of(old @output, old @expected, old @allowances)
  spec printed = all_lines(old @output, old @allowances)
  spec wanted = all_lines(old @expected, old @allowances)

  claim (old self).hints().is_prefix_of(result)
  claim if not was_cut_off {
    result.is_empty() == @allowances.is_correct(@output, @expected)
  }

  claim if was_cut_off { not result.is_empty() }
  claim if was_cut_off {
    every hint in result {
      not misses_the_rest_as_written(hint, wanted, old @allowances)
    }
  }

  claim every hint in result {
    if hint.slip.is_about_size() { was_cut_off and (old @allowances).ignore_characters() }
  }

  claim every hint in result { is_fair_as_written(hint, printed, wanted, old @allowances) }
  claim every start: Size {
    every first: Size {
      if not was_cut_off and texts.differ_by_run(start) and texts.first_differ_at(first) {
        result.size == 1
          and is_run(
            result[0],
            texts.surplus(),
            texts.printed_before(first),
            texts.expected_before(first),
          )
      }
    }
  }

  if was_cut_off { return @finish_at_cut() }

  proof {
    last_normal_line(@output, @allowances)
    one_more_line(
      normal_forms(finished_lines(@output), @allowances),
      @allowances.normal_form(@unfinished),
      @allowances,
    )
  }

  is_midline = not @unfinished.is_empty()
  line = Line(replace(edit @unfinished, []), @allowances)
  output_lacks_newline = is_midline and line.counts()
  if output_lacks_newline {
    @aligner.push(line)
    @numbering.add_line(@newlines + 1)
  }

  prove @aligner.printed == texts.printed and keys(@aligner.expected) == texts.expected

  slip = if @allowances.line_ends {
    none
  } else {
    newline_slip(@expected_lacks_newline, output_lacks_newline)
  }

  prove @numbering.has_numbered(printed, wanted, @allowances)
    and @numbering.follows((old self).aligner.hints)

  plain = @aligner.finish(slip)
  spec before = plain
  hints = @numbering.finish(plain)
  proof renumbering_is_fair(hints, before, printed, wanted, old @allowances)
  hints
}

// Ends output that was cut off. If the aligner finds no slip in it, its size is blamed.
fn Tutor.finish_at_cut(take self) -> List<Hint> {
  proved require @output.size > 2 * @expected.size

  spec finished = normal_forms(finished_lines(old @output), old @allowances)
  spec last = (old @allowances).normal_form(old @unfinished)
  spec printed = all_lines(old @output, old @allowances)
  spec wanted = all_lines(old @expected, old @allowances)

  claim (old self).hints().is_prefix_of(result) and not result.is_empty()
  claim every hint in result {
    is_fair_as_written(hint, printed, wanted, old @allowances)
      and not misses_the_rest_as_written(hint, wanted, old @allowances)
      and if hint.slip.is_about_size() { (old @allowances).ignore_characters() }
  }

  proof {
    last_normal_line(@output, @allowances)
    one_more_line(finished, last, @allowances)
    same_lines_are_short(@allowances, @output, @expected)
    first_lines_are_short(@allowances, @output, @expected)
    if not @allowances.ignore_characters() { size_of_normal_form(@unfinished, @allowances) }
  }

  is_midline = not @unfinished.is_empty()
  last_line = @newlines + if is_midline { 1 } else { 0 }
  fragment = Fragment(@unfinished, @allowances)
  does_line_count = is_midline and not (@allowances.empty_lines and fragment.could_become([]))
  plain = if does_line_count {
    @numbering.add_line(last_line)
    @aligner.finish_at_cut_midline(Line(@unfinished, @allowances), fragment)
  } else {
    @aligner.finish_at_cut(@expected_lacks_newline and not @allowances.line_ends)
  }

  if plain.is_empty() {
    prove (old @allowances).ignore_characters() by {
      if not (old @allowances).ignore_characters() {
        prove finished == (old self).aligner.printed and wanted == keys((old self).aligner.expected)
        prove finished.size <= wanted.size and every at, line in finished { line == wanted[at] }
      }
    }

    proof empty_lines_follow_last_number(printed[..last_line - 1], old @allowances)
    return [size_hint(@numbering, last_line)]
  }

  spec before = plain
  hints = @numbering.finish(plain)
  proof renumbering_is_fair(
    hints,
    before,
    if does_line_count { printed } else { finished },
    wanted,
    old @allowances,
  )

  hints
}

table newline_slip(expected_lacks_newline: Bool, output_lacks_newline: Bool) -> Slip? {
  false | true  => :missing_newline
  true  | false => :extra_newline
  _     | _     => none
}
