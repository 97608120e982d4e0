// A stretch of the output beside the expected lines that it stands in for, and ways to compare
// them.

import ./lines { Line, most_lines }

// How many lines ahead the checker looks for its place.
pub const lookahead = 4

// A number of lines in each of the two texts.
pub data Offset { printed: Size, expected: Size }

// Some printed lines, the expected lines that they stand in for, and how many lines come before.
pub data Gap { printed: [Line], expected: [Line], start: Offset }

pub fn diagonal(lines: Size) -> Offset { Offset { printed: lines, expected: lines } }

pub fn Gap.size(self) -> Offset { Offset { printed: @printed.size, expected: @expected.size } }

pub fn Gap.before(self, offset: Offset) -> Gap {
  proved require @contains(offset)

  Gap { printed: @printed[..offset.printed], expected: @expected[..offset.expected], start: @start }
}

pub fn Gap.after(self, offset: Offset) -> Gap {
  proved require @contains(offset) and @can_be_numbered()

  Gap {
    printed: @printed[offset.printed..],
    expected: @expected[offset.expected..],
    start: Offset {
      printed: @start.printed + offset.printed,
      expected: @start.expected + offset.expected,
    },
  }
}

// Takes a place that counts from the start of each text, and returns none if it's outside the gap.
pub fn Gap.offset_of(self, place: Offset) -> Offset? {
  claim if result is some(offset) { @contains(offset) }

  printed = try Size.of(place.printed - @start.printed)
  expected = try Size.of(place.expected - @start.expected)
  if printed > @printed.size or expected > @expected.size { return none }
  Offset { printed, expected }
}

pub fn Gap.matches_at(self, printed: Size, expected: Size) -> Bool {
  claim result
    == (@printed.get(printed) is some(ours)
      and @expected.get(expected) is some(theirs)
      and ours.key == theirs.key)

  printed < @printed.size
    and expected < @expected.size
    and @printed[printed].matches(@expected[expected])
}

// Returns whether the lines just before this offset match.
pub fn Gap.follows_match(self, offset: Offset) -> Bool {
  offset.printed > 0
    and offset.expected > 0
    and @matches_at(offset.printed - 1, offset.expected - 1)
}

// Moves on from an offset until the lines differ, or either side runs out.
pub fn Gap.after_matches(self, offset: Offset) -> Offset {
  claim result.printed - result.expected == offset.printed - offset.expected
  claim result == offset or @follows_match(result)
  claim not @matches_at(result.printed, result.expected)

  var printed = offset.printed, expected = offset.expected
  while @matches_at(printed, expected) {
    printed += 1
    expected += 1
  }

  Offset { printed, expected }
}

pub fn Gap.without_matching_tail(self) -> Gap {
  claim result.start == @start
  claim result.printed.size <= @printed.size and result.expected.size <= @expected.size
  claim result.printed.size - result.expected.size == @printed.size - @expected.size
  claim if @is_one_run() { result.printed.size == 0 or result.expected.size == 0 }
  claim if result.is_right() { @is_right() }
  claim if @follows_match(@size()) { result.expected.size < @expected.size }

  var printed = @printed.size, expected = @expected.size
  while printed > 0 and expected > 0 and @matches_at(printed - 1, expected - 1) {
    printed -= 1
    expected -= 1
  }

  @before(Offset { printed, expected })
}

// Finds the line that the first has changed places with, if the lines between them are right.
pub fn Gap.swap_distance(self) -> Size? {
  claim if result is some(distance) { @matches_at(0, distance) and @matches_at(distance, 0) }

  for distance in 1..=lookahead {
    if @matches_at(0, distance) and @matches_at(distance, 0) { return distance }
    if not @matches_at(distance, distance) { break }
  }

  none
}

// Whether the number of each line, and of the one after the last, fits in a Size.
pub spec fn Gap.can_be_numbered(self) -> Bool {
  @start.printed + @printed.size <= most_lines and @start.expected + @expected.size <= most_lines
}

pub spec fn Gap.contains(self, offset: Offset) -> Bool {
  offset.printed <= @printed.size and offset.expected <= @expected.size
}

// Whether the lines printed so far are right, but for a run at the start. That's `surplus` extra
// lines, or if it's negative, as many missing ones.
pub spec fn Gap.fits_run(self, surplus: Int) -> Bool {
  @printed.size - surplus <= @expected.size and every at in max(surplus, 0)..@printed.size {
    @printed[at].key == @expected[at - surplus].key
  }
}

pub spec fn Gap.is_end_of(self, whole: Gap) -> Bool {
  ours = @start.printed - whole.start.printed
  theirs = @start.expected - whole.start.expected
  0 <= ours
    and ours == whole.printed.size - @printed.size
    and 0 <= theirs
    and theirs == whole.expected.size - @expected.size
    and (every at, line in @printed { line.key == whole.printed[ours + at].key })
    and every at, line in @expected { line.key == whole.expected[theirs + at].key }
}

pub spec fn Gap.is_right(self) -> Bool {
  @printed.size == @expected.size
    and every at in 0..@printed.size { @printed[at].key == @expected[at].key }
}

// Whether both sides begin with this many lines that are the same.
pub spec fn Gap.begins_right(self, lines: Int) -> Bool {
  0 <= lines <= min(@printed.size, @expected.size)
    and every at in 0..lines { @printed[at].key == @expected[at].key }
}

pub spec fn Gap.is_right_until(self, rest: Gap) -> Bool {
  lines = @printed.size - rest.printed.size
  lines == @expected.size - rest.expected.size and @begins_right(lines)
}

pub spec fn Gap.is_one_run(self) -> Bool {
  @printed.size != @expected.size and @fits_run(@printed.size - @expected.size)
}
