// Finds the right lines in a gap, however far they are from where the lookahead would seek them.
// They only guide the search for pairs, so a hint is borne out whatever is found here.

import ./gaps { Gap, Offset }
import ./lines { Line }
import ./positions { matches_in, sole_positions }
import ./symbols { Symbol }

// The places here count from the start of each text, so they hold for any part of the gap.
pub type Anchors {
  // The place of each line that the gap expects just once, and that was printed once or fits best
  // in just one place. They're in the order that they were printed.
  twins: Map<List<Symbol>, Offset>,
  // The places of lines that are surely right, in order. One twin may match by chance, but not two.
  firm: List<Offset>,
}

// How well the lines around a printed one bear out its match with an expected one.
type Fit = stands_in_for_another | alone | beside_a_match

table beats(fit: Fit, other: Fit) -> Bool {
  :beside_a_match | :alone or :stands_in_for_another => true
  :alone          | :stands_in_for_another           => true
  _               | _                                => false
}

// The best fit among an expected line's matches, and the match that has it, or none in a tie.
data BestMatch { fit: Fit, at: Offset? }

pub fn Anchors.new(gap: Gap) -> Anchors {
  proved require gap.can_be_numbered()

  var twins = Map<List<Symbol>, Offset>()
  for at in best_matches(gap) { twins[gap.printed[at.printed].key] = gap.after(at).start }

  Anchors { firm: firm_places(gap, longest_chain(twins.values())), twins }
}

// Returns the part of the gap that comes before its first firm anchor, or all of it if it has none.
pub fn Anchors.stretch(self, gap: Gap) -> Gap {
  passed = @firm.partition_point(
    place => place.printed < gap.start.printed or place.expected < gap.start.expected
  )
  place = @firm.get(passed) else return gap
  gap.before(gap.offset_of(place) else return gap)
}

// Returns where the gap has this line on both sides, if it's one of the twins.
pub fn Anchors.find(self, line: Line, gap: Gap) -> Offset? {
  gap.offset_of(try @twins.get(line.key))
}

// Of each expected line's matches, keeps the one that fits best, or none in a tie.
fn best_matches(gap: Gap) -> List<Offset> {
  claim every at in result {
    at.printed < gap.printed.size and at.expected < gap.expected.size
  }

  positions = sole_positions(gap.expected)
  matches = matches_in(gap.printed, positions)
  var best = Map<Size, BestMatch>()
  for at in matches {
    fit = fit_of(at, gap, positions)
    edit so_far = best.get_or_insert(at.expected, BestMatch { fit, at })
    if beats(fit, so_far.fit) {
      so_far = BestMatch { fit, at }
    } else if fit == so_far.fit and so_far.at != at {
      so_far.at = none
    }
  }

  matches.filter(at => best.get(at.expected)?.at == at)
}

fn fit_of(at: Offset, gap: Gap, positions: Map<[Symbol], Size?>) -> Fit {
  proved require at.printed < gap.printed.size and at.expected < gap.expected.size

  if gap.follows_match(at) or gap.matches_at(at.printed + 1, at.expected + 1) {
    return :beside_a_match
  }

  // It stands in for the line that was due if the two on each side are right, as far as there are
  // any.
  var due = 0
  if gap.printed.get(at.printed - 1) is some(previous) {
    some(some(position)) = positions.get(previous.key) else return :alone
    due = position + 1
  }

  for ours in max(at.printed - 2, 0)..min(at.printed + 3, gap.printed.size) {
    theirs = Size.of(due + ours - at.printed) else return :alone
    if ours != at.printed and not gap.matches_at(ours, theirs) { return :alone }
  }

  :stands_in_for_another
}

// Returns as many of the places as can be kept if their expected lines are to be in order too.
fn longest_chain(places: [Offset]) -> List<Offset> {
  // For each length, the earliest expected line that a chain of that length can end on.
  var ends = List<Size>()

  // For each place, how many can come before it in a chain.
  var depths = List<Size>()
  for place in places {
    depth = ends.partition_point(end => end < place.expected)
    if depth < ends.size { ends[depth] = place.expected } else { ends.push(place.expected) }
    depths.push(depth)
  }

  // Each place follows on from the last one before it that's a step less deep.
  var chain = List<Offset>()
  for at, place in reverse places {
    if depths[at] + chain.size + 1 == ends.size { chain.push(place) }
  }

  chain.reverse()
  chain
}

// Returns the places in each run of matching lines that has two or more of the chain's twins, up to
// the last of those.
fn firm_places(gap: Gap, chain: [Offset]) -> List<Offset> {
  proved require gap.can_be_numbered()

  // `rest` begins at the last twin, and `lead` counts its run's earlier lines that aren't yet
  // listed.
  var firm = List<Offset>(), rest = gap, lead = 0
  for at, twin in chain {
    invariant rest.can_be_numbered() and 0 <= lead <= min(rest.start.printed, rest.start.expected)

    offset = rest.offset_of(twin) else break
    slips = rest.before(offset).without_matching_tail()
    if at > 0 and slips.printed.is_empty() and slips.expected.is_empty() {
      for back in reverse 0..=lead + offset.printed {
        firm.push(Offset { printed: twin.printed - back, expected: twin.expected - back })
      }

      lead = 0
    } else {
      lead = offset.printed - slips.printed.size
    }

    rest = rest.after(offset)
  }

  firm
}
