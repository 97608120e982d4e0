// Names the slips in a stretch of output that differs from the expected lines.

import ./anchors { Anchors }
import ./hints { Hint, Slip, is_run, misses_the_rest }
import ./lines { Line, most_lines }
import ./pairs { find_pair }

// How many lines ahead the checker looks for its place.
pub const lookahead = 4

// A number of lines in each of the two texts.
pub data Offset { printed: Size, expected: Size }

// Some printed lines, the expected lines that they stand in for, and how many lines come before.
pub data Gap { printed: [Line], expected: [Line], start: Offset }

// Returns the gap's slips, in order.
pub fn Gap.hints(self) -> List<Hint> {
  proved require @can_be_numbered()

  claim if @printed.is_empty() and @expected.is_empty() { result.is_empty() }
  claim if result.is_empty() { @is_right() }
  claim every hint in result { @bears_out(hint) }
  claim if @is_one_run() {
    result.size == 1
      and is_run(result[0], @printed.size - @expected.size, @start.printed, @start.expected)
  }

  claim if @follows_match(@size()) {
    @spares_the_rest(result)
      and every hint in result { hint.output_line <= @start.printed + @printed.size }
  }

  (hints, rest) = @without_matching_tail().pair_up(is_cut_off: false)
  hints + rest.unpaired_hints()
}

// Returns the slips as far as the last line that has a partner, and the part of the gap after it.
// If the output was cut off, the gap's two sides needn't end in the same place.
pub fn Gap.pair_up(self, is_cut_off: Bool) -> (List<Hint>, Gap) {
  proved require @can_be_numbered()

  claim result.1.is_end_of(self) and every hint in result.0 { @bears_out(hint) }
  claim @spares_the_rest(result.0)
  claim if result.0.is_empty() { @is_right_until(result.1) }
  claim if @printed.is_empty() or @expected.is_empty() {
    result.0.is_empty() and identical(result.1, self)
  }

  var hints = List<Hint>(), rest = self
  anchors = Anchors(self)
  while find_pair(rest, anchors, is_cut_off) is some((offset, pairing)) {
    invariant rest.is_end_of(self) and every hint in hints { @bears_out(hint) }
    invariant @spares_the_rest(hints)
    invariant if hints.is_empty() { @is_right_until(rest) }
    invariant if @printed.is_empty() or @expected.is_empty() {
      hints.is_empty() and identical(rest, self)
    }

    hints.append(rest.before(offset).unpaired_hints())
    rest = rest.after(offset)
    match pairing {
      :same => {}
      :swapped(distance) => {
        hints.push(rest.hint(:swapped(distance), rest.printed[0].text, rest.expected[0].text))
        rest = rest.after(diagonal(distance))
      }
      :misspelled => hints.push(rest.misspelling())
    }

    rest = rest.after(diagonal(1))
  }

  (hints, rest)
}

// Whether the number of each line, and of the one after the last, fits in a Size.
pub spec fn Gap.can_be_numbered(self) -> Bool {
  @start.printed + @printed.size <= most_lines and @start.expected + @expected.size <= most_lines
}

pub spec fn Gap.contains(self, offset: Offset) -> Bool {
  offset.printed <= @printed.size and offset.expected <= @expected.size
}

// Whether the lines printed so far are right, but for a run at the start. That's `surplus` extra
// lines, or if it's negative, as many missing ones.
pub spec fn Gap.fits_run(self, surplus: Int) -> Bool {
  @printed.size - surplus <= @expected.size and every at in max(surplus, 0)..@printed.size {
    @printed[at].key == @expected[at - surplus].key
  }
}

// Says what `is_fair` does, of a hint about this gap's lines.
pub spec fn Gap.bears_out(self, hint: Hint) -> Bool {
  ours = hint.output_line - 1 - @start.printed
  theirs = hint.expected_line - 1 - @start.expected
  0 <= ours <= @printed.size and 0 <= theirs <= @expected.size and match hint.slip {
    :missing(count) => 1 <= count <= @expected.size - theirs
    :extra(count) => 1 <= count <= @printed.size - ours
    :swapped(distance) => distance < min(@printed.size - ours, @expected.size - theirs)
      and @printed[ours].key != @expected[theirs].key
      and @printed[ours].key == @expected[theirs + distance].key
      and @printed[ours + distance].key == @expected[theirs].key
    :misspelled(_) => ours < @printed.size
      and theirs < @expected.size
      and @printed[ours].key != @expected[theirs].key
    :missing_newline | :extra_newline | :too_many_ignored | :too_many_empty_lines => false
  }
}

// Whether none of the hints calls the gap's last expected line missing.
pub spec fn Gap.spares_the_rest(self, hints: [Hint]) -> Bool {
  every hint in hints { not misses_the_rest(hint, @start.expected + @expected.size) }
}

pub spec fn Gap.is_end_of(self, whole: Gap) -> Bool {
  ours = @start.printed - whole.start.printed
  theirs = @start.expected - whole.start.expected
  0 <= ours
    and ours == whole.printed.size - @printed.size
    and 0 <= theirs
    and theirs == whole.expected.size - @expected.size
    and (every at, line in @printed { line.key == whole.printed[ours + at].key })
    and every at, line in @expected { line.key == whole.expected[theirs + at].key }
}

pub spec fn Gap.is_right(self) -> Bool {
  @printed.size == @expected.size
    and every at in 0..@printed.size { @printed[at].key == @expected[at].key }
}

// Whether both sides begin with this many lines that are the same.
pub spec fn Gap.begins_right(self, lines: Int) -> Bool {
  0 <= lines <= min(@printed.size, @expected.size)
    and every at in 0..lines { @printed[at].key == @expected[at].key }
}

pub spec fn Gap.is_right_until(self, rest: Gap) -> Bool {
  lines = @printed.size - rest.printed.size
  lines == @expected.size - rest.expected.size and @begins_right(lines)
}

pub spec fn Gap.is_one_run(self) -> Bool {
  @printed.size != @expected.size and @fits_run(@printed.size - @expected.size)
}

pub fn diagonal(lines: Size) -> Offset { Offset { printed: lines, expected: lines } }

pub fn Gap.size(self) -> Offset { Offset { printed: @printed.size, expected: @expected.size } }

pub fn Gap.before(self, offset: Offset) -> Gap {
  proved require @contains(offset)

  Gap { printed: @printed[..offset.printed], expected: @expected[..offset.expected], start: @start }
}

pub fn Gap.after(self, offset: Offset) -> Gap {
  proved require @contains(offset) and @can_be_numbered()

  Gap {
    printed: @printed[offset.printed..],
    expected: @expected[offset.expected..],
    start: Offset {
      printed: @start.printed + offset.printed,
      expected: @start.expected + offset.expected,
    },
  }
}

// Takes a place that counts from the start of each text, and returns none if it's outside the gap.
pub fn Gap.offset_of(self, place: Offset) -> Offset? {
  claim if result is some(offset) { @contains(offset) }

  printed = try Size.of(place.printed - @start.printed)
  expected = try Size.of(place.expected - @start.expected)
  if printed > @printed.size or expected > @expected.size { return none }
  Offset { printed, expected }
}

pub fn Gap.matches_at(self, printed: Size, expected: Size) -> Bool {
  claim result
    == (@printed.get(printed) is some(ours)
      and @expected.get(expected) is some(theirs)
      and ours.key == theirs.key)

  printed < @printed.size
    and expected < @expected.size
    and @printed[printed].matches(@expected[expected])
}

// Returns whether the lines just before this offset match.
pub fn Gap.follows_match(self, offset: Offset) -> Bool {
  offset.printed > 0
    and offset.expected > 0
    and @matches_at(offset.printed - 1, offset.expected - 1)
}

// Moves on from an offset until the lines differ, or either side runs out.
pub fn Gap.after_matches(self, offset: Offset) -> Offset {
  claim result.printed - result.expected == offset.printed - offset.expected
  claim result == offset or @follows_match(result)
  claim not @matches_at(result.printed, result.expected)

  var printed = offset.printed, expected = offset.expected
  while @matches_at(printed, expected) {
    printed += 1
    expected += 1
  }

  Offset { printed, expected }
}

pub fn Gap.without_matching_tail(self) -> Gap {
  claim result.start == @start
  claim result.printed.size <= @printed.size and result.expected.size <= @expected.size
  claim result.printed.size - result.expected.size == @printed.size - @expected.size
  claim if @is_one_run() { result.printed.size == 0 or result.expected.size == 0 }
  claim if result.is_right() { @is_right() }
  claim if @follows_match(@size()) { result.expected.size < @expected.size }

  var printed = @printed.size, expected = @expected.size
  while printed > 0 and expected > 0 and @matches_at(printed - 1, expected - 1) {
    printed -= 1
    expected -= 1
  }

  @before(Offset { printed, expected })
}

// Finds the line that the first has changed places with, if the lines between them are right.
pub fn Gap.swap_distance(self) -> Size? {
  claim if result is some(distance) { @matches_at(0, distance) and @matches_at(distance, 0) }

  for distance in 1..=lookahead {
    if @matches_at(0, distance) and @matches_at(distance, 0) { return distance }
    if not @matches_at(distance, distance) { break }
  }

  none
}

// Explains lines that bear no resemblance to the expected ones. They only count as attempts at
// those if there's one for each.
pub fn Gap.unpaired_hints(self) -> List<Hint> {
  proved require @can_be_numbered()

  claim if result.is_empty() { @is_right() }
  claim every hint in result { @bears_out(hint) }
  claim if @expected.is_empty() or @printed.size == @expected.size {
    every hint in result { hint.slip is not :missing(_) }
  }

  var hints = List<Hint>()
  if @printed.size == @expected.size {
    for at in 0..@printed.size {
      if not @matches_at(at, at) { hints.push(@after(diagonal(at)).misspelling()) }
    }

    return hints
  }

  if not @printed.is_empty() {
    hints.push(@hint(:extra(@printed.size), @printed[0].text, []))
  }

  if not @expected.is_empty() {
    unprinted = @after(Offset { printed: @printed.size, expected: 0 })
    hints.push(unprinted.hint(:missing(@expected.size), [], @expected[0].text))
  }

  hints
}

fn Gap.misspelling(self) -> Hint {
  proved require @printed.size > 0 and @expected.size > 0 and @can_be_numbered()

  column = @printed[0].first_difference(@expected[0])
  Hint {
    ..@hint(:misspelled(column), @printed[0].text, @expected[0].text),
    expected_column: @expected[0].first_difference(@printed[0]),
  }
}

// Returns a hint about the gap's first lines.
fn Gap.hint(self, slip: Slip, printed: [u8], expected: [u8]) -> Hint {
  proved require @can_be_numbered()

  Hint {
    slip,
    output_line: @start.printed + 1,
    expected_line: @start.expected + 1,
    printed,
    expected,
  }
}
