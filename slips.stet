// Names the slips in a stretch of output that differs from the expected lines.

import ./anchors { Anchors }
import ./gaps { Gap, Offset, diagonal }
import ./hints { Hint, Slip, is_run, misses_the_rest }
import ./pairs { find_pair }

// Returns the gap's slips, in order.
pub fn hints_in(gap: Gap) -> List<Hint> {
  proved require gap.can_be_numbered()

  claim if gap.printed.is_empty() and gap.expected.is_empty() { result.is_empty() }
  claim if result.is_empty() { gap.is_right() }
  claim every hint in result { bears_out(gap, hint) }
  claim if gap.is_one_run() {
    result.size == 1
      and is_run(
        result[0],
        gap.printed.size - gap.expected.size,
        gap.start.printed,
        gap.start.expected,
      )
  }

  claim if gap.follows_match(gap.size()) {
    spares_the_rest(gap, result)
      and every hint in result { hint.output_line <= gap.start.printed + gap.printed.size }
  }

  (hints, rest) = pair_up(gap.without_matching_tail(), is_cut_off: false)
  hints + unpaired_hints(rest)
}

// Returns the slips as far as the last line that has a partner, and the part of the gap after it.
// If the output was cut off, the gap's two sides needn't end in the same place.
pub fn pair_up(gap: Gap, is_cut_off: Bool) -> (List<Hint>, Gap) {
  proved require gap.can_be_numbered()

  claim result.1.is_end_of(gap) and every hint in result.0 { bears_out(gap, hint) }
  claim spares_the_rest(gap, result.0)
  claim if result.0.is_empty() { gap.is_right_until(result.1) }
  claim if gap.printed.is_empty() or gap.expected.is_empty() {
    result.0.is_empty() and identical(result.1, gap)
  }

  var hints = List<Hint>(), rest = gap
  anchors = Anchors(gap)
  while find_pair(rest, anchors, is_cut_off) is some((offset, pairing)) {
    invariant rest.is_end_of(gap) and every hint in hints { bears_out(gap, hint) }
    invariant spares_the_rest(gap, hints)

    // No wrong line is passed over without a hint.
    invariant if hints.is_empty() { gap.is_right_until(rest) }

    // A gap with one side empty has no pair, so it stays whole and becomes one hint.
    invariant if gap.printed.is_empty() or gap.expected.is_empty() {
      hints.is_empty() and identical(rest, gap)
    }

    hints.append(unpaired_hints(rest.before(offset)))
    rest = rest.after(offset)
    match pairing {
      :same => {}
      :swapped(distance) => {
        hints.push(
          hint_at_start(rest, :swapped(distance), rest.printed[0].text, rest.expected[0].text)
        )
        rest = rest.after(diagonal(distance))
      }
      :misspelled => hints.push(misspelling(rest))
    }

    rest = rest.after(diagonal(1))
  }

  (hints, rest)
}

// Explains lines that bear no resemblance to the expected ones. They only count as attempts at
// those if there's one for each.
pub fn unpaired_hints(gap: Gap) -> List<Hint> {
  proved require gap.can_be_numbered()

  claim if result.is_empty() { gap.is_right() }
  claim every hint in result { bears_out(gap, hint) }
  claim if gap.expected.is_empty() or gap.printed.size == gap.expected.size {
    every hint in result { hint.slip is not :missing(_) }
  }

  var hints = List<Hint>()
  if gap.printed.size == gap.expected.size {
    for at in 0..gap.printed.size {
      if not gap.matches_at(at, at) { hints.push(misspelling(gap.after(diagonal(at)))) }
    }

    return hints
  }

  if not gap.printed.is_empty() {
    hints.push(hint_at_start(gap, :extra(gap.printed.size), gap.printed[0].text, []))
  }

  if not gap.expected.is_empty() {
    unprinted = gap.after(Offset { printed: gap.printed.size, expected: 0 })
    hints.push(hint_at_start(unprinted, :missing(gap.expected.size), [], gap.expected[0].text))
  }

  hints
}

fn misspelling(gap: Gap) -> Hint {
  proved require gap.printed.size > 0 and gap.expected.size > 0 and gap.can_be_numbered()

  column = gap.printed[0].first_difference(gap.expected[0])
  Hint {
    ..hint_at_start(gap, :misspelled(column), gap.printed[0].text, gap.expected[0].text),
    expected_column: gap.expected[0].first_difference(gap.printed[0]),
  }
}

// Returns a hint about the gap's first lines.
fn hint_at_start(gap: Gap, slip: Slip, printed: [u8], expected: [u8]) -> Hint {
  proved require gap.can_be_numbered()

  Hint {
    slip,
    output_line: gap.start.printed + 1,
    expected_line: gap.start.expected + 1,
    printed,
    expected,
  }
}

// Says what `is_fair` does, of a hint about this gap's lines.
pub spec fn bears_out(gap: Gap, hint: Hint) -> Bool {
  ours = hint.output_line - 1 - gap.start.printed
  theirs = hint.expected_line - 1 - gap.start.expected
  0 <= ours <= gap.printed.size and 0 <= theirs <= gap.expected.size and match hint.slip {
    :missing(count) => 1 <= count <= gap.expected.size - theirs
    :extra(count) => 1 <= count <= gap.printed.size - ours
    :swapped(distance) => distance < min(gap.printed.size - ours, gap.expected.size - theirs)
      and gap.printed[ours].key != gap.expected[theirs].key
      and gap.printed[ours].key == gap.expected[theirs + distance].key
      and gap.printed[ours + distance].key == gap.expected[theirs].key
    :misspelled(_) => ours < gap.printed.size
      and theirs < gap.expected.size
      and gap.printed[ours].key != gap.expected[theirs].key
    :missing_newline | :extra_newline | :too_many_ignored | :too_many_empty_lines => false
  }
}

// Whether none of the hints calls the gap's last expected line missing.
pub spec fn spares_the_rest(gap: Gap, hints: [Hint]) -> Bool {
  every hint in hints {
    not misses_the_rest(hint, gap.start.expected + gap.expected.size)
  }
}
