// Weighs the places that the output may have got to after a slip. Where lines repeat, a few of them
// can fit the wrong place, so that's only a guess until the lines after them have ruled out the
// rest.

import ./gaps { Gap, Offset }

// A run of up to this many extra or missing lines is never mistaken for something else.
const longest_run = 12

// Each place counts from the start of a gap, and moves on for as long as the lines there match.
pub type Places {
  guess: Offset,
  // Where the output would be if the slip were one run, for each such run, shortest first.
  rivals: List<Offset>,
}

pub fn Places.new(guess: Offset) -> Places {
  var rivals = List<Offset>()
  for count in 1..=longest_run {
    rivals.push(Offset { printed: count, expected: 0 })
    rivals.push(Offset { printed: 0, expected: count })
  }

  Places { guess, rivals }
}

// Catches up with the lines that have been printed since the last call.
pub fn Places.follow(edit self, gap: Gap) {
  @guess = gap.after_matches(@guess)
  for edit rival in @rivals { rival = gap.after_matches(rival) }
}

// A rival that accounts for both texts is right. Otherwise it has to explain more of the output
// than the guess does, and no less of the expected text.
pub fn Places.best(self, gap: Gap) -> Offset {
  if @rivals.has(gap.size()) { return gap.size() }

  var best = @guess
  for rival in @rivals {
    if rival.printed > best.printed and rival.expected >= @guess.expected { best = rival }
  }

  best
}

// Returns the best place, unless another fits all the output so far, and so may yet prove right.
pub fn Places.winner(self, gap: Gap) -> Offset? {
  best = @best(gap)
  if is_open(@guess, best, gap) or @rivals.any(rival => is_open(rival, best, gap)) { return none }
  best
}

fn is_open(place: Offset, best: Offset, gap: Gap) -> Bool {
  place != best and place.printed >= gap.printed.size
}
