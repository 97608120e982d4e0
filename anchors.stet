// Finds the right lines in a gap, however far they are from where the lookahead would seek them.
// They only guide the search for pairs, so a hint is borne out whatever is found here.

import ./gaps { Gap, Offset, diagonal }
import ./lines { Line }
import ./symbols { Symbol }

// The places here count from the start of each text, so they hold for any part of the gap.
pub type Anchors {
  // The place of each line that the gap expects just once, and that was printed once or fits best
  // in just one place. They're in the order that they were printed.
  twins: Map<List<Symbol>, Offset>,
  // The places of lines that are surely right, in order. One twin may match by chance, but not two.
  firm: List<Offset>,
}

// How well the lines around a printed one bear out its match with an expected one, worst first.
type Fit = stands_in_for_another | alone | beside_a_match

pub fn Anchors.new(gap: Gap) -> Anchors {
  proved require gap.can_be_numbered()

  var twins = Map<List<Symbol>, Offset>()
  for at in best_matches(gap) { twins[gap.printed[at.printed].key] = gap.after(at).start }

  Anchors { firm: firm_places(gap, longest_chain(twins.values())), twins }
}

// Returns the part of the gap that comes before its first firm anchor, or all of it if it has none.
pub fn Anchors.stretch(self, gap: Gap) -> Gap {
  passed = @firm.partition_point(
    place => place.printed < gap.start.printed or place.expected < gap.start.expected
  )
  place = @firm.get(passed) else return gap
  gap.before(gap.offset_of(place) else return gap)
}

// Returns where the gap has this line on both sides, if it's one of the twins.
pub fn Anchors.find(self, line: Line, gap: Gap) -> Offset? {
  gap.offset_of(try @twins.get(line.key))
}

// If the output only got to this place by going over right lines again, returns where they ended
// the first time. Otherwise they'd be taken as right the second time, and be blamed the first.
pub fn first_time_through(gap: Gap, place: Offset) -> Offset? {
  proved require gap.contains(place)

  claim if result is some(end) { gap.follows_match(end) }
  claim if gap.before(place).is_one_run() { result is none }

  slips = gap.before(place).without_matching_tail()
  if slips.printed.is_empty() or slips.expected.is_empty() { return none }
  end_before_restart(gap, place) else end_of_doubled_block(gap, slips.size(), place)
}

// The lines match from `tail` to `place`. This finds two or more from the start of those that had
// just been printed already, straight after a slip.
fn end_of_doubled_block(gap: Gap, tail: Offset, place: Offset) -> Offset? {
  proved require gap.contains(tail) and gap.contains(place)

  claim if result is some(end) { gap.follows_match(end) }

  first = try gap.expected.get(tail.expected)
  if gap.expected[..place.expected].count(line => line.matches(first)) != 1 { return none }

  start = Offset {
    printed: try gap.printed[..tail.printed].find_last_where(line => line.matches(first)),
    expected: tail.expected,
  }

  end = gap.after_matches(start)
  is_doubled = end.printed == tail.printed and end.printed - start.printed >= 2
  if is_doubled and not gap.follows_match(start) { end } else { none }
}

// Finds the furthest right lines before this place, if all those since have been repeats.
fn end_before_restart(gap: Gap, place: Offset) -> Offset? {
  proved require gap.contains(place)

  claim if result is some(end) { gap.follows_match(end) }

  // A program that has started again has printed the lines before the gap once more. Asking for as
  // many keeps this search rare, which matters since it takes in all the expected lines.
  if place.printed <= gap.start.printed { return none }

  var seen = Set<Size>(), last_new: Offset? = none, furthest = 0, has_started_again = false
  matches = matches_in(gap.printed[..place.printed], sole_positions(gap.expected))
  for index, at in matches {
    invariant if last_new is some(last) { gap.follows_match(last) }

    // One line may match by chance, but not two in a row.
    if matches.get(index - 1)?.printed != at.printed - 1 or not gap.follows_match(at) { continue }

    has_started_again = not seen.add(at.expected)
    if not has_started_again { last_new = at }
    furthest = max(furthest, at.expected)
  }

  last = try last_new
  if has_started_again and last.expected == furthest { gap.after_matches(last) } else { none }
}

// Maps each line to its position, or to none if it has several.
fn sole_positions(lines: [Line]) -> Map<[Symbol], Size?> {
  claim every _, position in result {
    if position is some(at) { at < lines.size }
  }

  var positions = Map<[Symbol], Size?>()
  for at, line in lines {
    positions[line.key] = if positions.has(line.key) { none } else { at }
  }

  positions
}

// Pairs each printed line with the expected one that it equals, if there's just one.
fn matches_in(printed: [Line], positions: Map<[Symbol], Size?>) -> List<Offset> {
  claim every at in result {
    at.printed < printed.size and positions.get(printed[at.printed].key) == some(some(at.expected))
  }

  var matches = List<Offset>()
  for ours, line in printed {
    if positions.get(line.key) is some(some(theirs)) {
      matches.push(Offset { printed: ours, expected: theirs })
    }
  }

  matches
}

// Of each expected line's matches, keeps the one that fits best, or none in a tie.
fn best_matches(gap: Gap) -> List<Offset> {
  claim every at in result {
    at.printed < gap.printed.size and at.expected < gap.expected.size
  }

  positions = sole_positions(gap.expected)
  matches = matches_in(gap.printed, positions)
  var best = Map<Size, (Int, Offset?)>()
  for at in matches {
    fit = Int(fit_of(at, gap, positions))
    best_fit = best.get(at.expected)?.0 else -1
    if fit >= best_fit {
      best[at.expected] = (fit, if fit > best_fit { at } else { none })
    }
  }

  matches.filter(at => best.get(at.expected)?.1 == at)
}

fn fit_of(at: Offset, gap: Gap, positions: Map<[Symbol], Size?>) -> Fit {
  proved require at.printed < gap.printed.size and at.expected < gap.expected.size

  if gap.follows_match(at) or gap.matches_at(at.printed + 1, at.expected + 1) {
    return :beside_a_match
  }

  // It stands in for the line that was due if the two on each side are right, as far as there are
  // any.
  var due = 0
  if gap.printed.get(at.printed - 1) is some(previous) {
    some(some(position)) = positions.get(previous.key) else return :alone
    due = position + 1
  }

  for ours in max(at.printed - 2, 0)..min(at.printed + 3, gap.printed.size) {
    theirs = Size.of(due + ours - at.printed) else return :alone
    if ours != at.printed and not gap.matches_at(ours, theirs) { return :alone }
  }

  :stands_in_for_another
}

// Returns as many of the places as can be kept if their expected lines are to be in order too.
fn longest_chain(places: [Offset]) -> List<Offset> {
  // For each length, the earliest expected line that a chain of that length can end on.
  var ends = List<Size>()

  // For each place, how many can come before it in a chain.
  var depths = List<Size>()
  for place in places {
    depth = ends.partition_point(end => end < place.expected)
    if depth < ends.size { ends[depth] = place.expected } else { ends.push(place.expected) }
    depths.push(depth)
  }

  // Each place follows on from the last one before it that's a step less deep.
  var chain = List<Offset>()
  for at, place in reverse places {
    if depths[at] + chain.size + 1 == ends.size { chain.push(place) }
  }

  chain.reverse()
  chain
}

// Returns the places in each run of matching lines that has two or more of the chain's twins, up to
// the last of those.
fn firm_places(gap: Gap, chain: [Offset]) -> List<Offset> {
  proved require gap.can_be_numbered()

  // `rest` begins at the last twin, and `lead` counts its run's earlier lines that aren't yet
  // listed.
  var firm = List<Offset>(), rest = gap, lead = 0
  for at, twin in chain {
    invariant rest.can_be_numbered() and 0 <= lead <= min(rest.start.printed, rest.start.expected)

    offset = rest.offset_of(twin) else break
    slips = rest.before(offset).without_matching_tail()
    if at > 0 and slips.printed.is_empty() and slips.expected.is_empty() {
      for back in reverse 0..=lead + offset.printed {
        firm.push(Offset { printed: twin.printed - back, expected: twin.expected - back })
      }

      lead = 0
    } else {
      lead = offset.printed - slips.printed.size
    }

    rest = rest.after(offset)
  }

  firm
}
