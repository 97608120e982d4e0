// Notices when a program has gone over right lines again, by starting again or by printing a block
// twice. The aligner's place then moves back to where they ended the first time.

import ./gaps { Gap, Offset }
import ./positions { matches_in, sole_positions }

// If the output only got to this place by going over right lines again, returns where they ended
// the first time. Otherwise they'd be taken as right the second time, and be blamed the first.
pub fn first_time_through(gap: Gap, place: Offset) -> Offset? {
  proved require gap.contains(place)

  claim if result is some(end) { gap.follows_match(end) }
  claim if gap.before(place).is_one_run() { result is none }

  slips = gap.before(place).without_matching_tail()
  if slips.printed.is_empty() or slips.expected.is_empty() { return none }
  end_before_restart(gap, place) else end_of_doubled_block(gap, slips.size(), place)
}

// The lines match from `tail` to `place`. This finds two or more from the start of those that had
// just been printed already, straight after a slip.
fn end_of_doubled_block(gap: Gap, tail: Offset, place: Offset) -> Offset? {
  proved require gap.contains(tail) and gap.contains(place)

  claim if result is some(end) { gap.follows_match(end) }

  first = try gap.expected.get(tail.expected)
  if gap.expected[..place.expected].count(line => line.matches(first)) != 1 { return none }

  start = Offset {
    printed: try gap.printed[..tail.printed].find_last_where(line => line.matches(first)),
    expected: tail.expected,
  }

  end = gap.after_matches(start)
  is_doubled = end.printed == tail.printed and end.printed - start.printed >= 2
  if is_doubled and not gap.follows_match(start) { end } else { none }
}

// Finds the furthest right lines before this place, if all those since have been repeats.
fn end_before_restart(gap: Gap, place: Offset) -> Offset? {
  proved require gap.contains(place)

  claim if result is some(end) { gap.follows_match(end) }

  // A program that has started again has printed the lines before the gap once more. Asking for as
  // many keeps this search rare, which matters since it takes in all the expected lines.
  if place.printed <= gap.start.printed { return none }

  var seen = Set<Size>(), last_new: Offset? = none, furthest = 0, has_started_again = false
  matches = matches_in(gap.printed[..place.printed], sole_positions(gap.expected))
  for index, at in matches {
    invariant if last_new is some(last) { gap.follows_match(last) }

    // One line may match by chance, but not two in a row.
    if matches.get(index - 1)?.printed != at.printed - 1 or not gap.follows_match(at) { continue }

    has_started_again = not seen.add(at.expected)
    if not has_started_again { last_new = at }
    furthest = max(furthest, at.expected)
  }

  last = try last_new
  if has_started_again and last.expected == furthest { gap.after_matches(last) } else { none }
}
