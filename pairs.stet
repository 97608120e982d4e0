// Searches a gap for the printed lines that correspond to expected ones, rightly spelled or not.

import ./anchors { Anchors }
import ./gaps { Gap, Offset, diagonal, lookahead }

// A lone wrong line is weighed against up to this many that it stands in for, or that stand in for
// it.
const most_candidates = 13

// How the first printed line of a gap corresponds to the first expected one.
pub type Pairing = same | swapped(Size) | misspelled

// Finds the first printed line that corresponds to an expected one. It heads for the nearest match,
// or else for the next firm anchor or the gap's end, by skipping lines on whichever side has
// further to go. A cut isn't an end to head for.
pub fn find_pair(gap: Gap, anchors: Anchors, is_cut_off: Bool) -> (Offset, Pairing)? {
  proved require gap.can_be_numbered()

  claim if result is some((offset, pairing)) {
    reach = if pairing is :swapped(distance) { distance } else { 0 }
    offset.printed + reach < gap.printed.size and offset.expected + reach < gap.expected.size
  }

  claim if result is some((offset, pairing)) {
    (gap.printed[offset.printed].key == gap.expected[offset.expected].key) == (pairing is :same)
  }

  claim if result is some((offset, :swapped(distance))) {
    gap.printed[offset.printed].key == gap.expected[offset.expected + distance].key
      and gap.printed[offset.printed + distance].key == gap.expected[offset.expected].key
  }

  var at = diagonal(0)
  while at.printed < gap.printed.size and at.expected < gap.expected.size {
    rest = gap.after(at)
    if rest.matches_at(0, 0) { return (at, :same) }

    // Don't step through a run that's all missing or all extra, since it may match by chance.
    stretch = anchors.stretch(rest)
    if stretch.printed.is_empty() != stretch.expected.is_empty() {
      at.printed += stretch.printed.size
      at.expected += stretch.expected.size
      continue
    }

    if rest.swap_distance() is some(distance) { return (at, :swapped(distance)) }

    ends_at_cut = is_cut_off and stretch.size() == rest.size()
    if at == diagonal(0) and not ends_at_cut and likest_pair(gap, stretch.size()) is some(offset) {
      return (offset, :misspelled)
    }

    goal = if ends_at_cut {
      nearest_match_before_cut(rest)
        else twin_of_first_line(rest, anchors)
        else goal_before_cut(rest, anchors, is_first_line: at.printed == 0)
    } else {
      nearest_match(rest, stretch)
        else twin_of_first_line(stretch, anchors)
        else match_in_step_with_end(stretch)
        else stretch.size()
    }

    if begins_with_misspelling(rest.before(goal)) { return (at, :misspelled) }
    if goal.printed >= goal.expected { at.printed += 1 }
    if goal.expected >= goal.printed { at.expected += 1 }
  }

  none
}

// If the gap begins with a stretch of one line on one side and a few on the other, of which none is
// right or swapped, finds the likest of those that resemble the lone line.
fn likest_pair(gap: Gap, stretch: Offset) -> Offset? {
  proved require gap.contains(stretch) and gap.can_be_numbered()

  claim if result is some(pair) {
    pair.printed < stretch.printed
      and pair.expected < stretch.expected
      and not gap.matches_at(pair.printed, pair.expected)
  }

  candidates = max(stretch.printed, stretch.expected)
  if min(stretch.printed, stretch.expected) != 1 or not (2 <= candidates <= most_candidates) {
    return none
  }

  var best: Offset? = none, best_likeness = -1
  for at in 0..candidates {
    pair = if stretch.printed == 1 {
      Offset { printed: 0, expected: at }
    } else {
      Offset { printed: at, expected: 0 }
    }

    rest = gap.after(pair)
    if rest.matches_at(0, 0) or rest.swap_distance() is not none { return none }

    // A tie goes to the earliest.
    likeness = rest.printed[0].likeness(rest.expected[0])
    if likeness > best_likeness and rest.printed[0].resembles(rest.expected[0]) {
      (best, best_likeness) = (pair, likeness)
    }
  }

  best
}

// Finds the match or the swap, within the lookahead, that leaves the fewest lines of the stretch
// wrong. A swap may reach past the stretch, since the lines between its two can be anchors.
fn nearest_match(gap: Gap, stretch: Gap) -> Offset? {
  proved require gap.can_be_numbered()
    and stretch.can_be_numbered()
    and gap.contains(stretch.size())

  var best: Offset? = none, best_cost = cost_of_chance_match(stretch)
  for printed in 0..=min(lookahead, stretch.printed.size) {
    for expected in 0..=min(lookahead, stretch.expected.size) {
      offset = Offset { printed, expected }
      rest = gap.after(offset)
      if not rest.matches_at(0, 0) and rest.swap_distance() is none { continue }

      cost = cost_through(stretch, offset)
      if cost < best_cost { (best, best_cost) = (offset, cost) }
    }
  }

  best
}

// A cut gives no end to be in step with. So of the nearest matches and swaps, this finds the one
// that explains the most lines.
fn nearest_match_before_cut(gap: Gap) -> Offset? {
  proved require gap.can_be_numbered()

  var best: Offset? = none, most_explained = 0
  for distance in 1..=lookahead {
    for printed in 0..=min(distance, gap.printed.size) {
      for expected in 0..=min(distance, gap.expected.size) {
        offset = Offset { printed, expected }
        rest = gap.after(offset)
        swapped = rest.swap_distance().map(apart => apart + 1) else 0
        explained = rest.after_matches(diagonal(swapped)).printed
        if explained > most_explained { (best, most_explained) = (offset, explained) }
      }
    }

    if best is not none { break }
  }

  best
}

// Looks beyond the lookahead for the first line of either side, which may be right after all.
fn twin_of_first_line(gap: Gap, anchors: Anchors) -> Offset? {
  proved require gap.can_be_numbered()

  for side in [gap.printed, gap.expected] {
    if side.first() is some(first)
        and anchors.find(first, gap) is some(offset)
        and cost_through(gap, offset) < cost_of_chance_match(gap) {
      return offset
    }
  }

  none
}

// How many lines are wrong, at the least, if the first match is at this offset.
fn cost_through(gap: Gap, offset: Offset) -> Int {
  proved require gap.contains(offset) and gap.can_be_numbered()

  max(offset.printed, offset.expected) + imbalance(gap.after(offset))
}

// Lines that match by chance, such as blank ones, are known by putting the rest far out of step.
fn cost_of_chance_match(gap: Gap) -> Int { lookahead + 1 + imbalance(gap) }

// Supposes that the whole imbalance is one long run of missing or extra lines, and looks for a
// match just after it.
fn match_in_step_with_end(gap: Gap) -> Offset? {
  shorter = min(gap.printed.size, gap.expected.size)
  for skipped in 0..min(lookahead + 1, shorter) {
    printed = gap.printed.size - shorter + skipped
    expected = gap.expected.size - shorter + skipped
    if gap.matches_at(printed, expected) { return Offset { printed, expected } }
  }

  none
}

// Before a cut, a twin is trusted if only missing or only extra lines lead to it, and otherwise no
// expected line is skipped.
fn goal_before_cut(gap: Gap, anchors: Anchors, is_first_line: Bool) -> Offset {
  proved require gap.printed.size > 0 and gap.expected.size > 0

  if is_first_line
      and (anchors.find(gap.expected[0], gap) else anchors.find(gap.printed[0], gap))
        is some(twin) {
    return twin
  }

  Offset { printed: gap.printed.size, expected: 1 }
}

// How many lines have to be missing or extra, at the least.
fn imbalance(gap: Gap) -> Int { (gap.printed.size - gap.expected.size).abs() }

// If one side has a line to spare, its second line may be the better partner.
fn begins_with_misspelling(gap: Gap) -> Bool {
  printed = gap.printed.first() else return false
  expected = gap.expected.first() else return false
  if not printed.resembles(expected) { return false }

  if gap.printed.size > gap.expected.size {
    printed.likeness(expected) >= gap.printed[1].likeness(expected)
  } else if gap.expected.size > gap.printed.size {
    printed.likeness(expected) >= printed.likeness(gap.expected[1])
  } else {
    true
  }
}
