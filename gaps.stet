// Names the slips in a stretch of output that differs from the expected lines.

import ./anchors { Anchors }
import ./hints { Hint, Slip, is_run, misses_the_rest }
import ./lines { Line, most_lines }

// How many lines ahead the checker looks for its place.
pub const lookahead = 4

// A lone wrong line is weighed against up to this many that it stands in for, or that stand in for
// it.
const most_candidates = 13

// A number of lines in each of the two texts.
pub data Offset { printed: Size, expected: Size }

// Some printed lines, the expected lines that they stand in for, and how many lines come before.
pub data Gap { printed: [Line], expected: [Line], start: Offset }

// How the first printed line of a gap corresponds to the first expected one.
type Pairing = same | swapped(Size) | misspelled

// Returns the gap's slips, in order.
pub fn Gap.hints(self) -> List<Hint> {
  proved require @can_be_numbered()

  claim if @printed.is_empty() and @expected.is_empty() { result.is_empty() }
  claim if result.is_empty() { @is_right() }
  claim every hint in result { @bears_out(hint) }
  claim if @is_one_run() {
    result.size == 1
      and is_run(result[0], @printed.size - @expected.size, @start.printed, @start.expected)
  }

  claim if @follows_match(@size()) {
    @spares_the_rest(result)
      and every hint in result { hint.output_line <= @start.printed + @printed.size }
  }

  (hints, rest) = @without_matching_tail().pair_up(is_cut_off: false)
  hints + rest.unpaired_hints()
}

// Returns the slips as far as the last line that has a partner, and the part of the gap after it.
// If the output was cut off, the gap's two sides needn't end in the same place.
pub fn Gap.pair_up(self, is_cut_off: Bool) -> (List<Hint>, Gap) {
  proved require @can_be_numbered()

  claim result.1.is_end_of(self) and every hint in result.0 { @bears_out(hint) }
  claim @spares_the_rest(result.0)
  claim if result.0.is_empty() { @is_right_until(result.1) }
  claim if @printed.is_empty() or @expected.is_empty() {
    result.0.is_empty() and identical(result.1, self)
  }

  var hints = List<Hint>(), rest = self
  anchors = Anchors(self)
  while rest.find_pair(anchors, is_cut_off) is some((offset, pairing)) {
    invariant rest.is_end_of(self) and every hint in hints { @bears_out(hint) }
    invariant @spares_the_rest(hints)
    invariant if hints.is_empty() { @is_right_until(rest) }
    invariant if @printed.is_empty() or @expected.is_empty() {
      hints.is_empty() and identical(rest, self)
    }

    hints.append(rest.before(offset).unpaired_hints())
    rest = rest.after(offset)
    match pairing {
      :same => {}
      :swapped(distance) => {
        hints.push(rest.hint(:swapped(distance), rest.printed[0].text, rest.expected[0].text))
        rest = rest.after(diagonal(distance))
      }
      :misspelled => hints.push(rest.misspelling())
    }

    rest = rest.after(diagonal(1))
  }

  (hints, rest)
}

// Whether the number of each line, and of the one after the last, fits in a Size.
pub spec fn Gap.can_be_numbered(self) -> Bool {
  @start.printed + @printed.size <= most_lines and @start.expected + @expected.size <= most_lines
}

pub spec fn Gap.contains(self, offset: Offset) -> Bool {
  offset.printed <= @printed.size and offset.expected <= @expected.size
}

// Whether the lines printed so far are right, but for a run at the start. That's `surplus` extra
// lines, or if it's negative, as many missing ones.
pub spec fn Gap.fits_run(self, surplus: Int) -> Bool {
  @printed.size - surplus <= @expected.size and every at in max(surplus, 0)..@printed.size {
    @printed[at].key == @expected[at - surplus].key
  }
}

// Says what `is_fair` does, of a hint about this gap's lines.
pub spec fn Gap.bears_out(self, hint: Hint) -> Bool {
  ours = hint.output_line - 1 - @start.printed
  theirs = hint.expected_line - 1 - @start.expected
  0 <= ours <= @printed.size and 0 <= theirs <= @expected.size and match hint.slip {
    :missing(count) => 1 <= count <= @expected.size - theirs
    :extra(count) => 1 <= count <= @printed.size - ours
    :swapped(distance) => distance < min(@printed.size - ours, @expected.size - theirs)
      and @printed[ours].key != @expected[theirs].key
      and @printed[ours].key == @expected[theirs + distance].key
      and @printed[ours + distance].key == @expected[theirs].key
    :misspelled(_) => ours < @printed.size
      and theirs < @expected.size
      and @printed[ours].key != @expected[theirs].key
    :missing_newline | :extra_newline | :too_many_ignored | :too_many_empty_lines => false
  }
}

// Whether none of the hints calls the gap's last expected line missing.
pub spec fn Gap.spares_the_rest(self, hints: [Hint]) -> Bool {
  every hint in hints { not misses_the_rest(hint, @start.expected + @expected.size) }
}

pub spec fn Gap.is_end_of(self, whole: Gap) -> Bool {
  ours = @start.printed - whole.start.printed
  theirs = @start.expected - whole.start.expected
  0 <= ours
    and ours == whole.printed.size - @printed.size
    and 0 <= theirs
    and theirs == whole.expected.size - @expected.size
    and (every at, line in @printed { line.key == whole.printed[ours + at].key })
    and every at, line in @expected { line.key == whole.expected[theirs + at].key }
}

pub spec fn Gap.is_right(self) -> Bool {
  @printed.size == @expected.size
    and every at in 0..@printed.size { @printed[at].key == @expected[at].key }
}

// Whether both sides begin with this many lines that are the same.
pub spec fn Gap.begins_right(self, lines: Int) -> Bool {
  0 <= lines <= min(@printed.size, @expected.size)
    and every at in 0..lines { @printed[at].key == @expected[at].key }
}

pub spec fn Gap.is_right_until(self, rest: Gap) -> Bool {
  lines = @printed.size - rest.printed.size
  lines == @expected.size - rest.expected.size and @begins_right(lines)
}

pub spec fn Gap.is_one_run(self) -> Bool {
  @printed.size != @expected.size and @fits_run(@printed.size - @expected.size)
}

pub fn diagonal(lines: Size) -> Offset { Offset { printed: lines, expected: lines } }

pub fn Gap.size(self) -> Offset { Offset { printed: @printed.size, expected: @expected.size } }

pub fn Gap.before(self, offset: Offset) -> Gap {
  proved require @contains(offset)

  Gap { printed: @printed[..offset.printed], expected: @expected[..offset.expected], start: @start }
}

pub fn Gap.after(self, offset: Offset) -> Gap {
  proved require @contains(offset) and @can_be_numbered()

  Gap {
    printed: @printed[offset.printed..],
    expected: @expected[offset.expected..],
    start: Offset {
      printed: @start.printed + offset.printed,
      expected: @start.expected + offset.expected,
    },
  }
}

// Takes a place that counts from the start of each text, and returns none if it's outside the gap.
pub fn Gap.offset_of(self, place: Offset) -> Offset? {
  claim if result is some(offset) { @contains(offset) }

  printed = try Size.of(place.printed - @start.printed)
  expected = try Size.of(place.expected - @start.expected)
  if printed > @printed.size or expected > @expected.size { return none }
  Offset { printed, expected }
}

pub fn Gap.matches_at(self, printed: Size, expected: Size) -> Bool {
  claim result
    == (@printed.get(printed) is some(ours)
      and @expected.get(expected) is some(theirs)
      and ours.key == theirs.key)

  printed < @printed.size
    and expected < @expected.size
    and @printed[printed].matches(@expected[expected])
}

// Returns whether the lines just before this offset match.
pub fn Gap.follows_match(self, offset: Offset) -> Bool {
  offset.printed > 0
    and offset.expected > 0
    and @matches_at(offset.printed - 1, offset.expected - 1)
}

// Moves on from an offset until the lines differ, or either side runs out.
pub fn Gap.after_matches(self, offset: Offset) -> Offset {
  claim result.printed - result.expected == offset.printed - offset.expected
  claim result == offset or @follows_match(result)
  claim not @matches_at(result.printed, result.expected)

  var printed = offset.printed, expected = offset.expected
  while @matches_at(printed, expected) {
    printed += 1
    expected += 1
  }

  Offset { printed, expected }
}

pub fn Gap.without_matching_tail(self) -> Gap {
  claim result.start == @start
  claim result.printed.size <= @printed.size and result.expected.size <= @expected.size
  claim result.printed.size - result.expected.size == @printed.size - @expected.size
  claim if @is_one_run() { result.printed.size == 0 or result.expected.size == 0 }
  claim if result.is_right() { @is_right() }
  claim if @follows_match(@size()) { result.expected.size < @expected.size }

  var printed = @printed.size, expected = @expected.size
  while printed > 0 and expected > 0 and @matches_at(printed - 1, expected - 1) {
    printed -= 1
    expected -= 1
  }

  @before(Offset { printed, expected })
}

// Finds the first printed line that corresponds to an expected one. It heads for the nearest match,
// or else for the next firm anchor or the gap's end, by skipping lines on whichever side has
// further to go. A cut isn't an end to head for.
fn Gap.find_pair(self, anchors: Anchors, is_cut_off: Bool) -> (Offset, Pairing)? {
  proved require @can_be_numbered()

  claim if result is some((offset, pairing)) {
    reach = if pairing is :swapped(distance) { distance } else { 0 }
    offset.printed + reach < @printed.size and offset.expected + reach < @expected.size
  }

  claim if result is some((offset, pairing)) {
    (@printed[offset.printed].key == @expected[offset.expected].key) == (pairing is :same)
  }

  claim if result is some((offset, :swapped(distance))) {
    @printed[offset.printed].key == @expected[offset.expected + distance].key
      and @printed[offset.printed + distance].key == @expected[offset.expected].key
  }

  var at = diagonal(0)
  while at.printed < @printed.size and at.expected < @expected.size {
    rest = @after(at)
    if rest.matches_at(0, 0) { return (at, :same) }

    // Don't step through a run that's all missing or all extra, since it may match by chance.
    stretch = anchors.stretch(rest)
    if stretch.printed.is_empty() != stretch.expected.is_empty() {
      at.printed += stretch.printed.size
      at.expected += stretch.expected.size
      continue
    }

    if rest.swap_distance() is some(distance) { return (at, :swapped(distance)) }

    ends_at_cut = is_cut_off and stretch.size() == rest.size()
    if at == diagonal(0) and not ends_at_cut and @likest_pair(stretch.size()) is some(offset) {
      return (offset, :misspelled)
    }

    goal = if ends_at_cut {
      rest.nearest_match_before_cut()
        else rest.twin_of_first_line(anchors)
        else rest.goal_before_cut(anchors, is_first_line: at.printed == 0)
    } else {
      rest.nearest_match(stretch)
        else stretch.twin_of_first_line(anchors)
        else stretch.match_in_step_with_end()
        else stretch.size()
    }

    if rest.before(goal).begins_with_misspelling() { return (at, :misspelled) }
    if goal.printed >= goal.expected { at.printed += 1 }
    if goal.expected >= goal.printed { at.expected += 1 }
  }

  none
}

// Finds the line that the first has changed places with, if the lines between them are right.
pub fn Gap.swap_distance(self) -> Size? {
  claim if result is some(distance) { @matches_at(0, distance) and @matches_at(distance, 0) }

  for distance in 1..=lookahead {
    if @matches_at(0, distance) and @matches_at(distance, 0) { return distance }
    if not @matches_at(distance, distance) { break }
  }

  none
}

// If the gap begins with a stretch of one line on one side and a few on the other, of which none is
// right or swapped, finds the likest of those that resemble the lone line.
fn Gap.likest_pair(self, stretch: Offset) -> Offset? {
  proved require @contains(stretch) and @can_be_numbered()

  claim if result is some(pair) {
    pair.printed < stretch.printed
      and pair.expected < stretch.expected
      and not @matches_at(pair.printed, pair.expected)
  }

  candidates = max(stretch.printed, stretch.expected)
  if min(stretch.printed, stretch.expected) != 1 or not (2 <= candidates <= most_candidates) {
    return none
  }

  var best: Offset? = none, best_likeness = -1
  for at in 0..candidates {
    pair = if stretch.printed == 1 {
      Offset { printed: 0, expected: at }
    } else {
      Offset { printed: at, expected: 0 }
    }

    rest = @after(pair)
    if rest.matches_at(0, 0) or rest.swap_distance() is not none { return none }

    // A tie goes to the earliest.
    likeness = rest.printed[0].likeness(rest.expected[0])
    if likeness > best_likeness and rest.printed[0].resembles(rest.expected[0]) {
      (best, best_likeness) = (pair, likeness)
    }
  }

  best
}

// Finds the match or the swap, within the lookahead, that leaves the fewest lines of the stretch
// wrong. A swap may reach past the stretch, since the lines between its two can be anchors.
fn Gap.nearest_match(self, stretch: Gap) -> Offset? {
  proved require @can_be_numbered() and stretch.can_be_numbered() and @contains(stretch.size())

  var best: Offset? = none, best_cost = stretch.cost_of_chance_match()
  for printed in 0..=min(lookahead, stretch.printed.size) {
    for expected in 0..=min(lookahead, stretch.expected.size) {
      offset = Offset { printed, expected }
      rest = @after(offset)
      if not rest.matches_at(0, 0) and rest.swap_distance() is none { continue }

      cost = stretch.cost_through(offset)
      if cost < best_cost { (best, best_cost) = (offset, cost) }
    }
  }

  best
}

// A cut gives no end to be in step with. So of the nearest matches and swaps, this finds the one
// that explains the most lines.
fn Gap.nearest_match_before_cut(self) -> Offset? {
  proved require @can_be_numbered()

  var best: Offset? = none, most_explained = 0
  for distance in 1..=lookahead {
    for printed in 0..=min(distance, @printed.size) {
      for expected in 0..=min(distance, @expected.size) {
        offset = Offset { printed, expected }
        rest = @after(offset)
        swapped = rest.swap_distance().map(apart => apart + 1) else 0
        explained = rest.after_matches(diagonal(swapped)).printed
        if explained > most_explained { (best, most_explained) = (offset, explained) }
      }
    }

    if best is not none { break }
  }

  best
}

// Looks beyond the lookahead for the first line of either side, which may be right after all.
fn Gap.twin_of_first_line(self, anchors: Anchors) -> Offset? {
  proved require @can_be_numbered()

  for side in [@printed, @expected] {
    if side.first() is some(first)
        and anchors.find(first, self) is some(offset)
        and @cost_through(offset) < @cost_of_chance_match() {
      return offset
    }
  }

  none
}

// How many lines are wrong, at the least, if the first match is at this offset.
fn Gap.cost_through(self, offset: Offset) -> Int {
  proved require @contains(offset) and @can_be_numbered()

  max(offset.printed, offset.expected) + @after(offset).imbalance()
}

// Lines that match by chance, such as blank ones, are known by putting the rest far out of step.
fn Gap.cost_of_chance_match(self) -> Int { lookahead + 1 + @imbalance() }

// Supposes that the whole imbalance is one long run of missing or extra lines, and looks for a
// match just after it.
fn Gap.match_in_step_with_end(self) -> Offset? {
  shorter = min(@printed.size, @expected.size)
  for skipped in 0..min(lookahead + 1, shorter) {
    printed = @printed.size - shorter + skipped
    expected = @expected.size - shorter + skipped
    if @matches_at(printed, expected) { return Offset { printed, expected } }
  }

  none
}

// Before a cut, a twin is trusted if only missing or only extra lines lead to it, and otherwise no
// expected line is skipped.
fn Gap.goal_before_cut(self, anchors: Anchors, is_first_line: Bool) -> Offset {
  proved require @printed.size > 0 and @expected.size > 0

  if is_first_line
      and (anchors.find(@expected[0], self) else anchors.find(@printed[0], self)) is some(twin) {
    return twin
  }

  Offset { printed: @printed.size, expected: 1 }
}

// How many lines have to be missing or extra, at the least.
fn Gap.imbalance(self) -> Int { (@printed.size - @expected.size).abs() }

// If one side has a line to spare, its second line may be the better partner.
fn Gap.begins_with_misspelling(self) -> Bool {
  printed = @printed.first() else return false
  expected = @expected.first() else return false
  if not printed.resembles(expected) { return false }

  if @printed.size > @expected.size {
    printed.likeness(expected) >= @printed[1].likeness(expected)
  } else if @expected.size > @printed.size {
    printed.likeness(expected) >= printed.likeness(@expected[1])
  } else {
    true
  }
}

// Explains lines that bear no resemblance to the expected ones. They only count as attempts at
// those if there's one for each.
pub fn Gap.unpaired_hints(self) -> List<Hint> {
  proved require @can_be_numbered()

  claim if result.is_empty() { @is_right() }
  claim every hint in result { @bears_out(hint) }
  claim if @expected.is_empty() or @printed.size == @expected.size {
    every hint in result { hint.slip is not :missing(_) }
  }

  var hints = List<Hint>()
  if @printed.size == @expected.size {
    for at in 0..@printed.size {
      if not @matches_at(at, at) { hints.push(@after(diagonal(at)).misspelling()) }
    }

    return hints
  }

  if not @printed.is_empty() {
    hints.push(@hint(:extra(@printed.size), @printed[0].text, []))
  }

  if not @expected.is_empty() {
    unprinted = @after(Offset { printed: @printed.size, expected: 0 })
    hints.push(unprinted.hint(:missing(@expected.size), [], @expected[0].text))
  }

  hints
}

fn Gap.misspelling(self) -> Hint {
  proved require @printed.size > 0 and @expected.size > 0 and @can_be_numbered()

  column = @printed[0].first_difference(@expected[0])
  Hint {
    ..@hint(:misspelled(column), @printed[0].text, @expected[0].text),
    expected_column: @expected[0].first_difference(@printed[0]),
  }
}

// Returns a hint about the gap's first lines.
fn Gap.hint(self, slip: Slip, printed: [u8], expected: [u8]) -> Hint {
  proved require @can_be_numbered()

  Hint {
    slip,
    output_line: @start.printed + 1,
    expected_line: @start.expected + 1,
    printed,
    expected,
  }
}
