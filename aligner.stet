// Follows the output through the expected lines. After a slip it holds lines back until it has
// regained its place, and then has them explained.

import ./cuts { hints_before_cut, hints_before_cut_midline }
import ./fragments { Fragment }
import ./gaps { Gap, Offset, lookahead }
import ./hints { Hint, Slip, is_fair, is_run, misses_the_rest }
import ./lines { Line, keys, most_lines }
import ./places { Places, is_short_run }
import ./restarts { first_time_through }
import ./slips { hints_in }
import ./symbols { Symbol }

pub type Aligner {
  pub readonly expected: Frozen<List<Line>>,
  // How many lines of each text have been matched or explained.
  settled: Offset = Offset { printed: 0, expected: 0 },
  // The lines that have been printed since the place was lost.
  held: List<Line> = [],
  // Where the held lines may have got to, once some of them have been recognized.
  places: Places? = none,
  pub readonly hints: List<Hint> = [],
  // The key of each line that has been pushed. Only proofs have this, so it takes no memory.
  pub readonly printed: ProofOnly<List<List<Symbol>>> = proof_only([]),
}
  claim @settled.expected <= @expected.size and @settled.printed + @held.size <= most_lines
  claim if @places is some(places) {
    not @held.is_empty() and places.has_followed(Gap {
      printed: @held,
      expected: @expected[@settled.expected..],
      start: @settled,
    })
  }
  claim @line_count() <= @printed.size
  claim every at, line in @held { line.key == @printed[@settled.printed + at] }
  claim every hint in @hints { is_fair(hint, @printed, keys(@expected)) }
  // No wrong line is passed over without a hint.
  claim if @hints.is_empty() {
    @settled.printed == @settled.expected and @agrees_on(@settled.printed)
  }

// Whether both texts begin with this many lines that are the same.
pub spec fn Aligner.agrees_on(self, lines: Int) -> Bool {
  0 <= lines <= min(@printed.size, @expected.size)
    and every at in 0..lines { @printed[at] == @expected[at].key }
}

// Whether no hint so far calls the last expected line missing, since it may yet be printed, or
// points at a line that's still to come, whose number can't be known yet.
spec fn Aligner.spares_the_rest(self) -> Bool {
  every hint in @hints {
    not misses_the_rest(hint, @expected.size) and 1 <= hint.output_line <= @line_count()
  }
}

// What's true between pushes. It isn't a claim on the type, since `settle` reads lines again.
pub spec fn Aligner.has_caught_up(self) -> Bool {
  @line_count() == @printed.size
    and @spares_the_rest()
    and (if @agrees_on(@printed.size) { @hints.is_empty() and @held.is_empty() })
    and every first: Size {
      every surplus: Int {
        if @could_be_run(first, surplus) { @is_following_run(first, surplus) }
      }
    }
}

// Whether the lines so far are right, but for a short run at `first`, where the texts first differ.
pub spec fn Aligner.could_be_run(self, first: Int, surplus: Int) -> Bool {
  is_short_run(surplus)
    and @agrees_on(first)
    and not @agrees_on(first + 1)
    and @printed.size - surplus <= @expected.size
    and every at in first + max(surplus, 0)..@printed.size {
      @printed[at] == @expected[at - surplus].key
    }
}

// Whether every line since the run began is still held, or else the run has been the only hint.
spec fn Aligner.is_following_run(self, first: Int, surplus: Int) -> Bool {
  if @hints.is_empty() { return @settled.printed == first }

  @hints.size == 1
    and is_run(@hints[0], surplus, first, first)
    and @printed.size >= first + max(surplus, 0)
    and @held.is_empty()
    and @settled.expected == @printed.size - surplus
}

pub fn Aligner.new(take expected: Frozen<List<Line>>) -> Aligner { Aligner { expected } }

pub fn Aligner.push(edit self, take line: Line) {
  proved require @has_caught_up() and @printed.size < most_lines

  claim @has_caught_up() and @printed == old @printed + [line.key]
  claim @expected == old @expected and (old @hints).is_prefix_of(@hints)

  @advance(line)
}

// Reads one more line, and explains as many of the held lines as it then can. Its claims are about
// this one step, and `push` draws from them what holds of the whole output.
fn Aligner.advance(edit self, take line: Line) {
  proved require @line_count() == @printed.size and @printed.size < most_lines

  claim @line_count() == @printed.size and @printed == old @printed + [line.key]
  claim @expected == old @expected and (old @hints).is_prefix_of(@hints)
  claim if (old self).spares_the_rest() { @spares_the_rest() }
  claim if (old self).is_expecting(line) {
    @held.is_empty()
      and @hints == old @hints
      and @settled.printed == old @settled.printed + 1
      and @settled.expected == old @settled.expected + 1
  }

  // While the slip could be one run, the lines are either held or explained as just that run.
  claim every surplus: Int {
    if not (old self).is_expecting(line)
        and is_short_run(surplus)
        and (old self).would_fit_run(line, surplus) {
      (@held == old @held + [line] and @hints == old @hints and @settled == old @settled)
        or @has_settled_run(old self, old @held.size + 1, surplus)
    }
  }

  @printed = proof_only(@printed + [line.key])
  @read(line)
  while @regained_place(has_ended: false) is some(place) {
    decreases @held.size

    @settle(place)
  }
}

// Returns a place that the held lines can be explained up to. Until the output has ended, there's
// none while another place may yet prove right.
inline fn Aligner.regained_place(self, has_ended: Bool) -> Offset? {
  if @places is some(places) {
    gap = @gap()
    place = if has_ended { places.best(gap) } else { try places.winner(gap) }
    return first_time_through(gap, place) else place
  }

  // The program may have gone over right lines again, even if no place was found among them.
  if has_ended { first_time_through(@gap(), @gap().size()) } else { none }
}

// How many lines have been read.
spec fn Aligner.line_count(self) -> Int { @settled.printed + @held.size }

spec fn Aligner.is_expecting(self, line: Line) -> Bool {
  @held.is_empty() and @expected.get(@settled.expected) is some(next) and line.key == next.key
}

// Whether the held lines, and then this one, are right but for a run at the start.
spec fn Aligner.would_fit_run(self, line: Line, surplus: Int) -> Bool {
  @gap().fits_run(surplus)
    and (@held.size < surplus
      or (@expected.get(@settled.expected + @held.size - surplus) is some(next)
        and line.key == next.key))
}

// Whether this many lines have been explained since `before`, as one run and then right lines.
spec fn Aligner.has_settled_run(self, before: Aligner, lines: Int, surplus: Int) -> Bool {
  @held.is_empty()
    and lines >= surplus
    and @settled.printed == before.settled.printed + lines
    and @settled.expected == before.settled.expected + lines - surplus
    and @hints.size == before.hints.size + 1
    and is_run(@hints[@hints.size - 1], surplus, before.settled.printed, before.settled.expected)
}

// Ends the output, and returns all the hints. A slip in the last newline is only one of them if
// both texts end on the same line, since otherwise it's part of a line that's missing or extra.
pub fn Aligner.finish(take self, newline_slip: Slip? = none) -> List<Hint> {
  proved require @has_caught_up()
  proved require if newline_slip is some(slip) { slip is :missing_newline | :extra_newline }

  spec before = old self
  spec surplus = before.printed.size - before.expected.size

  claim before.hints.is_prefix_of(result)
  claim every hint in result { is_fair(hint, before.printed, keys(before.expected)) }
  claim result.is_empty() == (before.printed == keys(before.expected) and newline_slip is none)
  claim every first: Size {
    if before.could_be_run(first, surplus)
        and (newline_slip is none or first == min(before.printed.size, before.expected.size)) {
      result.size == 1 and is_run(result[0], surplus, first, first)
    }
  }

  @settle_the_rest()

  if newline_slip is some(slip) and not @hints.any(hint => unpairs_last_line(hint, @settled)) {
    @hints.push(newline_hint(slip, @settled))
  }

  @hints
}

// Ends output that was cut off just after a newline, and returns all the hints.
pub fn Aligner.finish_at_cut(take self, forbids_last_newline: Bool) -> List<Hint> {
  proved require @has_caught_up()

  spec before = old self

  claim before.hints.is_prefix_of(result)
  claim every hint in result {
    is_fair(hint, before.printed, keys(before.expected))
      and not misses_the_rest(hint, before.expected.size)
  }

  claim if result.is_empty() {
    before.agrees_on(before.printed.size)
      and (before.printed.size < before.expected.size or not forbids_last_newline)
  }

  @settle_places()
  (last_hints, ends_in_step) = hints_before_cut(@gap())
  @hints.append(last_hints)
  if forbids_last_newline and ends_in_step {
    end = Offset { printed: @settled.printed + @held.size, expected: @expected.size }
    @hints.push(newline_hint(:extra_newline, end))
  }

  @hints
}

// Ends output that was cut off partway through this line, and returns all the hints.
pub fn Aligner.finish_at_cut_midline(take self, take line: Line, fragment: Fragment) -> List<Hint> {
  proved require @has_caught_up() and @printed.size < most_lines

  spec before = old self
  spec key = (old line).key
  spec at = before.printed.size

  claim before.hints.is_prefix_of(result)
  claim every hint in result {
    is_fair(hint, before.printed + [key], keys(before.expected))
      and not misses_the_rest(hint, before.expected.size)
  }

  claim if result.is_empty() {
    before.agrees_on(at)
      and at < before.expected.size
      and (key == before.expected[at].key or fragment.could_become(before.expected[at].key))
  }

  @settle_places()

  // The line can't help to regain the place, since it may match one that it wouldn't have become.
  @printed = proof_only(@printed + [line.key])
  @held.push(line)
  @hints.append(hints_before_cut_midline(@gap(), fragment))
  @hints
}

// Returns a hint about the newline of the last line before this place.
fn newline_hint(slip: Slip, end: Offset) -> Hint {
  Hint { slip, output_line: end.printed, expected_line: end.expected, printed: [], expected: [] }
}

// Explains all the held lines, and all that were still expected.
fn Aligner.settle_the_rest(edit self) {
  spec before = old self
  spec surplus = before.held.size - (before.expected.size - before.settled.expected)

  claim @expected == before.expected and @printed == before.printed
  claim before.hints.is_prefix_of(@hints)
  claim @settled.printed == before.line_count() and @settled.expected == @expected.size
  claim if before.held.is_empty() and surplus == 0 { @hints == before.hints }
  claim if is_short_run(surplus) and before.gap().fits_run(surplus) {
    @has_settled_run(before, before.held.size, surplus)
  }

  @settle_places()
  @settle(@gap().size())
}

// Explains the held lines as far as any of them have been recognized, since no more will come.
fn Aligner.settle_places(edit self) {
  spec before = old self
  spec surplus = before.held.size - (before.expected.size - before.settled.expected)

  claim @expected == before.expected and @printed == before.printed
  claim before.hints.is_prefix_of(@hints)
  claim @places is none and @line_count() == before.line_count()
  claim if before.spares_the_rest() { @spares_the_rest() }
  claim if before.held.is_empty() { identical(self, before) }
  claim if is_short_run(surplus) and before.gap().fits_run(surplus) {
    identical(self, before) or @has_settled_run(before, before.held.size, surplus)
  }

  while @regained_place(has_ended: true) is some(place) {
    decreases @held.size

    @settle(place)
  }
}

fn unpairs_last_line(hint: Hint, end: Offset) -> Bool {
  match hint.slip {
    :missing(count) => hint.expected_line + count > end.expected
    :extra(count) => hint.output_line + count > end.printed
    :swapped(_) | :misspelled(_) => false
    :missing_newline | :extra_newline | :too_many_ignored | :too_many_empty_lines => false
  }
}

// The held lines, and all that's still expected.
fn Aligner.gap(self) -> Gap {
  Gap { printed: @held, expected: @expected[@settled.expected..], start: @settled }
}

// Matches a line or holds it, and gives no hints.
fn Aligner.read(edit self, take line: Line) {
  proved require @line_count() < min(@printed.size, most_lines)
  proved require line.key == @printed[@line_count()]

  claim @line_count() == (old self).line_count() + 1
  claim @expected == old @expected and @printed == old @printed and @hints == old @hints

  if @held.is_empty() and @expected.get(@settled.expected) is some(next) and line.matches(next) {
    @settled.printed += 1
    @settled.expected += 1
    return
  }

  @held.push(line)
  if @places is none and find_place(@held, @expected[@settled.expected..]) is some(passed) {
    @places = Places(Offset { printed: @held.size, expected: passed })
  }

  if edit @places is some(places) {
    places.follow(Gap { printed: @held, expected: @expected[@settled.expected..], start: @settled })
  }
}

// Explains the lines before this place. Those held after it may have slips of their own, so they're
// read again.
fn Aligner.settle(edit self, place: Offset) {
  require place.printed <= @held.size and place.expected <= @expected.size - @settled.expected

  spec surplus = place.printed - place.expected

  claim @expected == old @expected and @printed == old @printed
  claim (old @hints).is_prefix_of(@hints)
  claim if place.printed == old @held.size {
    @settled.expected == old @settled.expected + place.expected
  }

  claim @line_count() == (old self).line_count() and @held.size <= old @held.size - place.printed
  claim if (old self).spares_the_rest() and (old self).gap().follows_match(place) {
    @spares_the_rest()
  }

  claim if old @held.is_empty() and place.expected == 0 { @hints == old @hints }
  claim if place.printed == old @held.size and surplus != 0 and (old self).gap().fits_run(surplus) {
    @has_settled_run(old self, place.printed, surplus)
  }

  @hints.append(hints_in(@gap().before(place)))
  @settled.printed += place.printed
  @settled.expected += place.expected
  later = @held.split_off(place.printed)
  @held.clear()
  @places = none
  for line in take later { @read(line) }
}

// Looks for the last few held lines among the expected ones, and returns where they end there.
fn find_place(held: [Line], expected: [Line]) -> Size? {
  claim if result is some(end) {
    1 <= end <= expected.size and held.size > 0 and held[held.size - 1].key == expected[end - 1].key
  }

  if held.size < lookahead or not is_time_to_search(held.size) { return none }
  landmark = held[held.size - lookahead..]
  if not is_distinctive(landmark) { return none }

  // There's no going back, so a long jump forward has to wait for as many lines to be printed. If
  // the lines fit in two places, later ones may tell which is right.
  reach = min(2 * held.size, expected.size)
  var place: Size? = none
  for end in lookahead..reach + 1 {
    if not all_match(landmark, expected[end - lookahead..end]) { continue }
    if place is not none { return none }
    place = end
  }

  place
}

// A search takes longer the more lines are held. Spacing them out keeps the total time linear, and
// loses nothing where the lines go on matching.
fn is_time_to_search(held_lines: Size) -> Bool {
  if held_lines < 4096 { return held_lines % (1 + held_lines / 64) == 0 }

  // No larger count is a multiple of that spacing, so search 16 times as the count doubles.
  held_lines % (1 << (held_lines.bit_width() - 5)) == 0
}

// A run of blank lines, or of "yes" and "no", would fit in too many places to tell where we are.
fn is_distinctive(landmark: [Line]) -> Bool {
  var different = 0
  for at, line in landmark {
    if not landmark[..at].any(earlier => earlier.matches(line)) { different += 1 }
  }

  different >= 3
}

fn all_match(printed: [Line], expected: [Line]) -> Bool {
  require printed.size == expected.size
  claim result == every at in 0..printed.size { printed[at].key == expected[at].key }

  for at, line in printed {
    if not line.matches(expected[at]) { return false }
  }

  true
}
