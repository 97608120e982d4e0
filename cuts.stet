// Names the slips in the last gap of output that was cut off. The program might have gone on to
// print the rest of the expected text, so that isn't missing.

import ./fragments { Fragment }
import ./gaps { Gap, Offset }
import ./hints { Hint }
import ./slips { bears_out, pair_up, spares_the_rest, unpaired_hints }

// Returns the slips, and whether the last printed line stands for the last expected one.
pub fn hints_before_cut(gap: Gap) -> (List<Hint>, Bool) {
  proved require gap.can_be_numbered()

  claim spares_the_rest(gap, result.0) and every hint in result.0 { bears_out(gap, hint) }
  claim if result.0.is_empty() {
    gap.begins_right(gap.printed.size) and result.1 == (gap.printed.size == gap.expected.size)
  }

  (hints, rest) = pair_up(gap, is_cut_off: true)
  ends_in_step = rest.printed.size == rest.expected.size
  (hints + hints_for(rest, if ends_in_step { rest.expected.size } else { 0 }), ends_in_step)
}

// Returns the slips of a gap whose last printed line the cut interrupted.
pub fn hints_before_cut_midline(gap: Gap, last: Fragment) -> List<Hint> {
  proved require gap.can_be_numbered() and gap.printed.size > 0

  spec at = gap.printed.size - 1

  claim spares_the_rest(gap, result) and every hint in result { bears_out(gap, hint) }
  claim if result.is_empty() {
    gap.begins_right(at)
      and at < gap.expected.size
      and (gap.matches_at(at, at) or last.could_become(gap.expected[at].key))
  }

  // Most endless output is nothing like the expected text, and needn't be searched twice.
  if not gap.expected.any(line => last.could_become(line.key)) { return hints_before_cut(gap).0 }

  finished = gap.before(Offset { printed: gap.printed.size - 1, expected: gap.expected.size })
  (hints, rest) = pair_up(finished, is_cut_off: true)

  // The lines just before it that have no partner are extra, or else stand in one for one.
  for passed in [0, rest.printed.size] {
    if rest.expected.get(passed) is some(next) and last.could_become(next.key) {
      return hints + hints_for(rest, passed)
    }
  }

  // It may yet be a better partner than a line before it, which is then extra.
  var all = hints_before_cut(gap).0
  if all is [.., _, hint]
      and hint.slip is :misspelled(_)
      and hint.output_line == gap.start.printed + gap.printed.size
      and last.could_become(gap.expected[hint.expected_line - 1 - gap.start.expected].key) {
    _ = all.pop()
  }

  all
}

// Explains lines that have no partner, supposing that they took the place of this many expected
// ones.
fn hints_for(rest: Gap, passed: Size) -> List<Hint> {
  proved require rest.can_be_numbered() and passed <= rest.expected.size

  unpaired_hints(rest.before(Offset { printed: rest.printed.size, expected: passed }))
}
