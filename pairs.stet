// Searches a gap for the printed lines that correspond to expected ones, rightly spelled or not.

import ./anchors { Anchors }
import ./gaps { Gap, Offset, diagonal }
import ./goals { Stretch }

// A lone wrong line is weighed against up to this many that it stands in for, or that stand in for
// it.
const most_candidates = 13

// How the first printed line of a gap corresponds to the first expected one.
pub type Pairing = same | swapped(Size) | misspelled

// Finds the first printed line that corresponds to an expected one. Each step tries the surest
// reading first, which is a match, then a run that ends at a firm anchor, then a swap, and then the
// likest partner for a lone line. Failing those, it guesses where the next right lines are, and
// heads there by skipping a line on whichever side has further to go.
pub fn find_pair(gap: Gap, anchors: Anchors, is_cut_off: Bool) -> (Offset, Pairing)? {
  proved require gap.can_be_numbered()

  claim if result is some((offset, pairing)) {
    reach = if pairing is :swapped(distance) { distance } else { 0 }
    offset.printed + reach < gap.printed.size and offset.expected + reach < gap.expected.size
  }

  claim if result is some((offset, pairing)) {
    (gap.printed[offset.printed].key == gap.expected[offset.expected].key) == (pairing is :same)
  }

  claim if result is some((offset, :swapped(distance))) {
    gap.printed[offset.printed].key == gap.expected[offset.expected + distance].key
      and gap.printed[offset.printed + distance].key == gap.expected[offset.expected].key
  }

  var at = diagonal(0)
  while at.printed < gap.printed.size and at.expected < gap.expected.size {
    rest = gap.after(at)
    if rest.matches_at(0, 0) { return (at, :same) }

    // Don't step through a run that's all missing or all extra, since it may match by chance.
    lines = anchors.stretch(rest)
    if lines.printed.is_empty() != lines.expected.is_empty() {
      at.printed += lines.printed.size
      at.expected += lines.expected.size
      continue
    }

    if rest.swap_distance() is some(distance) { return (at, :swapped(distance)) }

    ends_at_cut = is_cut_off and lines.size() == rest.size()
    if at == diagonal(0) and not ends_at_cut and likest_pair(gap, lines.size()) is some(offset) {
      return (offset, :misspelled)
    }

    goal = Stretch { lines, rest, ends_at_cut, is_at_first_line: at.printed == 0 }.goal(anchors)
    if begins_with_misspelling(rest.before(goal)) { return (at, :misspelled) }
    if goal.printed >= goal.expected { at.printed += 1 }
    if goal.expected >= goal.printed { at.expected += 1 }
  }

  none
}

// If the gap begins with a stretch of one line on one side and a few on the other, of which none is
// right or swapped, finds the likest of those that resemble the lone line.
fn likest_pair(gap: Gap, stretch: Offset) -> Offset? {
  proved require gap.contains(stretch) and gap.can_be_numbered()

  claim if result is some(pair) {
    pair.printed < stretch.printed
      and pair.expected < stretch.expected
      and not gap.matches_at(pair.printed, pair.expected)
  }

  candidates = max(stretch.printed, stretch.expected)
  if min(stretch.printed, stretch.expected) != 1 or not (2 <= candidates <= most_candidates) {
    return none
  }

  var best: Offset? = none, best_likeness = -1
  for at in 0..candidates {
    pair = if stretch.printed == 1 {
      Offset { printed: 0, expected: at }
    } else {
      Offset { printed: at, expected: 0 }
    }

    rest = gap.after(pair)
    if rest.matches_at(0, 0) or rest.swap_distance() is not none { return none }

    // A tie goes to the earliest.
    likeness = rest.printed[0].likeness(rest.expected[0])
    if likeness > best_likeness and rest.printed[0].resembles(rest.expected[0]) {
      (best, best_likeness) = (pair, likeness)
    }
  }

  best
}

// If one side has a line to spare, its second line may be the better partner.
fn begins_with_misspelling(gap: Gap) -> Bool {
  printed = gap.printed.first() else return false
  expected = gap.expected.first() else return false
  if not printed.resembles(expected) { return false }

  if gap.printed.size > gap.expected.size {
    printed.likeness(expected) >= gap.printed[1].likeness(expected)
  } else if gap.expected.size > gap.printed.size {
    printed.likeness(expected) >= printed.likeness(gap.expected[1])
  } else {
    true
  }
}
