// Weighs the places that the output may have got to after a slip. A menu fits the expected text
// wherever it's shown, so the first place that fits is only a guess until later lines bear it out.

import ./gaps { Gap, Offset, diagonal }

// A run of up to this many extra or missing lines is never mistaken for something else.
const longest_run = 12

// Each place counts from the start of a gap, and moves on for as long as the lines there match.
pub type Places {
  guess: Offset,
  // Where the output would be if the slip were one run, for each such run, shortest first.
  rivals: List<Offset>,
  // Where it would be if the slip were one wrong line or one swap, which leave the texts in step.
  in_step: Offset = diagonal(1),
}
  claim @rivals.size == 2 * longest_run
  claim every at, rival in @rivals { rival.printed - rival.expected == surplus_of(at) }

// The rivals take turns at extra and missing lines.
spec fn surplus_of(at: Int) -> Int {
  if at % 2 == 0 { at / 2 + 1 } else { -(at / 2 + 1) }
}

spec fn position_of(surplus: Int) -> Int {
  if surplus > 0 { 2 * surplus - 2 } else { -2 * surplus - 1 }
}

pub spec fn is_short_run(surplus: Int) -> Bool {
  surplus != 0 and -longest_run <= surplus <= longest_run
}

// Whether each place is inside the gap, and the guess and the rivals come just after a right line,
// apart from any rival that's still at the end of its run.
spec fn Places.is_within(self, gap: Gap) -> Bool {
  gap.follows_match(@guess) and gap.contains(@in_step) and every rival in @rivals {
    rival.printed == 0 or rival.expected == 0 or gap.follows_match(rival)
  }
}

// Whether each rival has gone as far through the gap as its lines match.
pub spec fn Places.has_followed(self, gap: Gap) -> Bool {
  @is_within(gap) and every rival in @rivals { not gap.matches_at(rival.printed, rival.expected) }
}

pub fn Places.new(guess: Offset) -> Places {
  claim result.guess == guess and result.in_step == diagonal(1)
  claim every rival in result.rivals { rival.printed == 0 or rival.expected == 0 }

  var rivals = List<Offset>()
  for count in 1..=longest_run {
    rivals.push(Offset { printed: count, expected: 0 })
    rivals.push(Offset { printed: 0, expected: count })
  }

  Places { guess, rivals }
}

// Catches up with the lines that have been printed since the last call.
pub fn Places.follow(edit self, gap: Gap) {
  claim if (old self).is_within(gap) { @has_followed(gap) }

  @guess = gap.after_matches(@guess)
  for edit rival in @rivals { rival = gap.after_matches(rival) }
  @in_step = follow_in_step(@in_step, gap)
}

// Moves on while the lines match, and past the second line of a swap that begins the gap.
fn follow_in_step(from: Offset, gap: Gap) -> Offset {
  claim if gap.contains(from) { gap.contains(result) }

  place = gap.after_matches(from)
  if gap.swap_distance() != place.printed { return place }
  gap.after_matches(diagonal(place.printed + 1))
}

// Returns the likeliest place. To beat the guess, another has to reach the end of both texts, or
// else explain more of the output and no less of the expected text, which a block that has moved
// doesn't.
pub fn Places.best(self, gap: Gap) -> Offset {
  spec surplus = gap.printed.size - gap.expected.size

  claim if @has_followed(gap) { gap.follows_match(result) }
  claim if @has_followed(gap) and is_short_run(surplus) and gap.fits_run(surplus) {
    result == gap.size()
  }

  prove if @has_followed(gap) and is_short_run(surplus) and gap.fits_run(surplus) {
    @rivals[position_of(surplus)] == gap.size()
  }

  // A swap doesn't show where we are until a right line has followed it.
  in_step = if gap.follows_match(@in_step) { @in_step } else { @guess }
  if @rivals.has(gap.size()) or in_step == gap.size() { return gap.size() }

  var best = @guess
  for rival in @rivals {
    if @beats(rival, best) { best = rival }
  }

  if @beats(in_step, best) { in_step } else { best }
}

fn Places.beats(self, place: Offset, best: Offset) -> Bool {
  place.printed > best.printed and place.expected >= @guess.expected
}

// Returns the best place, unless another fits all the output so far, and so may yet prove right.
pub fn Places.winner(self, gap: Gap) -> Offset? {
  claim if @has_followed(gap) and result is some(place) { gap.follows_match(place) }

  // No other place wins while the slip could be one run.
  claim every surplus: Int {
    if @has_followed(gap)
        and is_short_run(surplus)
        and gap.fits_run(surplus)
        and result is some(place) {
      place.printed >= gap.printed.size and place.printed - place.expected == surplus
    }
  }

  prove every surplus: Int {
    if @has_followed(gap) and is_short_run(surplus) and gap.fits_run(surplus) {
      @rivals[position_of(surplus)].printed >= gap.printed.size
    }
  }

  best = @best(gap)
  if is_open(@guess, best, gap) or is_open(@in_step, best, gap) { return none }
  if @rivals.any(rival => is_open(rival, best, gap)) { return none }
  best
}

fn is_open(place: Offset, best: Offset, gap: Gap) -> Bool {
  place != best and place.printed >= gap.printed.size
}
