// Guesses where the next right lines are, so that the search for pairs knows which way to head.

import ./anchors { Anchors }
import ./gaps { Gap, Offset, diagonal, lookahead }

// What lies ahead of the search, when its first lines are neither right nor swapped.
pub data Stretch {
  // The lines as far as the next firm anchor, or all of them if there's none.
  lines: Gap,
  // The same lines, and all that come after them.
  rest: Gap,
  // A cut isn't an end to head for, since the two sides needn't have got to the same place.
  ends_at_cut: Bool,
  // Whether the search has skipped no printed line since its last pair.
  is_at_first_line: Bool,
}

// Each guess supposes more than the one before it, so it's only made if that one finds nothing. The
// first supposes a few wrong lines, the second any number that leave the texts nearly in step, the
// third one long run, and the last that no line is right. A new guess goes before the first that
// supposes more than it does.
pub inline fn Stretch.goal(self, anchors: Anchors) -> Offset {
  proved require @can_be_searched()

  claim @rest.contains(result)

  @match_nearby()
    else twin_of_first_line(@lines, anchors)
    else @match_after_long_run(anchors)
    else @end()
}

spec fn Stretch.can_be_searched(self) -> Bool {
  @rest.can_be_numbered()
    and @lines.can_be_numbered()
    and @rest.contains(@lines.size())
    and min(@rest.printed.size, @rest.expected.size) > 0
}

fn Stretch.match_nearby(self) -> Offset? {
  proved require @can_be_searched()

  if @ends_at_cut { nearest_match_before_cut(@rest) } else { nearest_match(@rest, @lines) }
}

// Before a cut there's no end to be in step with, so a twin is trusted instead, if only missing or
// only extra lines lead to it.
fn Stretch.match_after_long_run(self, anchors: Anchors) -> Offset? {
  proved require @can_be_searched()

  if not @ends_at_cut { return match_in_step_with_end(@lines) }
  if not @is_at_first_line { return none }
  anchors.find(@rest.expected[0], @rest) else anchors.find(@rest.printed[0], @rest)
}

// The program might have gone on to print the expected lines, so none is skipped to reach a cut.
fn Stretch.end(self) -> Offset {
  if @ends_at_cut { Offset { printed: @lines.printed.size, expected: 1 } } else { @lines.size() }
}

// Finds the match or the swap, within the lookahead, that leaves the fewest lines of the stretch
// wrong. A swap may reach past the stretch, since the lines between its two can be anchors.
fn nearest_match(gap: Gap, stretch: Gap) -> Offset? {
  proved require gap.can_be_numbered()
    and stretch.can_be_numbered()
    and gap.contains(stretch.size())

  var best: Offset? = none, best_cost = cost_of_chance_match(stretch)
  for printed in 0..=min(lookahead, stretch.printed.size) {
    for expected in 0..=min(lookahead, stretch.expected.size) {
      offset = Offset { printed, expected }
      rest = gap.after(offset)
      if not rest.matches_at(0, 0) and rest.swap_distance() is none { continue }

      cost = cost_through(stretch, offset)
      if cost < best_cost { (best, best_cost) = (offset, cost) }
    }
  }

  best
}

// A cut gives no end to be in step with. So of the nearest matches and swaps, this finds the one
// that explains the most lines.
fn nearest_match_before_cut(gap: Gap) -> Offset? {
  proved require gap.can_be_numbered()

  var best: Offset? = none, most_explained = 0
  for distance in 1..=lookahead {
    for printed in 0..=min(distance, gap.printed.size) {
      for expected in 0..=min(distance, gap.expected.size) {
        offset = Offset { printed, expected }
        rest = gap.after(offset)
        swapped = rest.swap_distance().map(apart => apart + 1) else 0
        explained = rest.after_matches(diagonal(swapped)).printed
        if explained > most_explained { (best, most_explained) = (offset, explained) }
      }
    }

    if best is not none { break }
  }

  best
}

// Looks beyond the lookahead for the first line of either side, which may be right after all.
fn twin_of_first_line(gap: Gap, anchors: Anchors) -> Offset? {
  proved require gap.can_be_numbered()

  for side in [gap.printed, gap.expected] {
    if side.first() is some(first)
        and anchors.find(first, gap) is some(offset)
        and cost_through(gap, offset) < cost_of_chance_match(gap) {
      return offset
    }
  }

  none
}

// Supposes that the whole imbalance is one long run of missing or extra lines, and looks for a
// match just after it.
fn match_in_step_with_end(gap: Gap) -> Offset? {
  shorter = min(gap.printed.size, gap.expected.size)
  for skipped in 0..min(lookahead + 1, shorter) {
    printed = gap.printed.size - shorter + skipped
    expected = gap.expected.size - shorter + skipped
    if gap.matches_at(printed, expected) { return Offset { printed, expected } }
  }

  none
}

// How many lines are wrong, at the least, if the first match is at this offset.
fn cost_through(gap: Gap, offset: Offset) -> Int {
  proved require gap.contains(offset) and gap.can_be_numbered()

  max(offset.printed, offset.expected) + imbalance(gap.after(offset))
}

// Lines that match by chance, such as blank ones, are known by putting the rest far out of step.
fn cost_of_chance_match(gap: Gap) -> Int { lookahead + 1 + imbalance(gap) }

// How many lines have to be missing or extra, at the least.
fn imbalance(gap: Gap) -> Int { (gap.printed.size - gap.expected.size).abs() }
