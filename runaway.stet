// Decides when output should be cut off. Within the size limit, that's only once it has gone wrong,
// so an exercise may itself ask for the same line a thousand times.

import ./judge { Judge, is_hopeless }

pub type Signal =
  // Keep reading the program's output.
  | keep_going
  // Stop the program, which is printing the same thing over and over.
  | repeating
  // Stop the program, which has printed far more than was expected.
  | too_long

// Surplus output is examined in blocks, at places that don't depend on how it was cut into chunks.
// A block repeats if it's one piece of text four times or more.
const block_size = 2048
const longest_cycle = block_size / 4

pub type Watch {
  // How many bytes may be printed before the spare ones.
  pub readonly allotted: Int,
  pub readonly spare_bytes: u32,
  // How many bytes have been let through.
  pub readonly admitted: Int = 0,
  pub readonly signal: Signal = :keep_going,
  block: List<u8> = [],
}
  claim 0 <= @allotted <= 2 * Size.largest()
  claim 0 <= @admitted <= @allotted + @spare_bytes + 1
  claim (@signal is :keep_going) or @admitted > @allotted
  claim (@signal is not :keep_going) or @admitted <= @allotted + @spare_bytes
  claim (@signal is not :too_long) or @admitted > @allotted + @spare_bytes
  claim @block.size < block_size

pub fn Watch.new(expected_size: Size, spare_bytes: u32) -> Watch {
  claim result.allotted == 2 * expected_size and result.spare_bytes == spare_bytes
  claim result.admitted == 0 and result.signal is :keep_going

  // A digit that's one byte in the expected text may be printed as two.
  Watch { allotted: 2 * expected_size, spare_bytes }
}

// Returns how many of the chunk's bytes come before the cut, which is all of them if there's none.
// It gives those to the judge.
pub fn Watch.admit(edit self, chunk: [u8], edit judge: Judge) -> Size {
  claim result <= chunk.size and @admitted == old @admitted + result
  claim if @signal is :keep_going { result == chunk.size }
  claim if old @signal is not :keep_going { identical(self, old self) }
  claim @allotted == old @allotted and @spare_bytes == old @spare_bytes
  claim judge.output == old judge.output + chunk[..result]
  claim judge.expected == old judge.expected and judge.allowances == old judge.allowances
  claim if result == 0 { identical(judge, old judge) and identical(self, old self) }
  claim if @signal is :repeating and old @signal is :keep_going {
    is_hopeless(judge.output, judge.expected, judge.allowances)
  }

  for at, byte in chunk {
    if @signal is not :keep_going { return at }
    judge.push(byte)
    @admit_byte(byte, judge)
  }

  chunk.size
}

fn Watch.admit_byte(edit self, byte: u8, judge: Judge) {
  proved require @signal is :keep_going

  @admitted += 1
  if @admitted <= @allotted { return }
  if @admitted - @allotted > @spare_bytes { @signal = :too_long }

  @block.push(byte)
  if @block.size == block_size {
    if judge.has_gone_wrong() and repeats(@block) { @signal = :repeating }
    @block.clear()
  }
}

fn repeats(block: [u8]) -> Bool {
  require block.size == block_size

  for cycle in 1..=longest_cycle {
    if block.starts_with(block[cycle..]) { return true }
  }

  false
}
