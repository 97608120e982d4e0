// Looks printed lines up among the expected ones. A line that's expected just once can only be
// right in one place.

import ./gaps { Offset }
import ./lines { Line }
import ./symbols { Symbol }

// Maps each line to its position, or to none if it has several.
pub fn sole_positions(lines: [Line]) -> Map<[Symbol], Size?> {
  claim every _, position in result {
    if position is some(at) { at < lines.size }
  }

  var positions = Map<[Symbol], Size?>()
  for at, line in lines {
    positions[line.key] = if positions.has(line.key) { none } else { at }
  }

  positions
}

// Pairs each printed line with the expected one that it equals, if there's just one.
pub fn matches_in(printed: [Line], positions: Map<[Symbol], Size?>) -> List<Offset> {
  claim every at in result {
    at.printed < printed.size and positions.get(printed[at.printed].key) == some(some(at.expected))
  }

  var matches = List<Offset>()
  for ours, line in printed {
    if positions.get(line.key) is some(some(theirs)) {
      matches.push(Offset { printed: ours, expected: theirs })
    }
  }

  matches
}
