// Decides when output should be cut off. Nothing is cut off until it's longer than any correct
// output could be, so an exercise may itself ask for the same line a thousand times.

pub type Signal =
  // Keep reading the program's output.
  | keep_going
  // Stop the program, which is printing the same thing over and over.
  | repeating
  // Stop the program, which has printed far more than was expected.
  | too_long

// Surplus output is examined in blocks, at places that don't depend on how it was cut into chunks.
// A block repeats if it's one piece of text four times or more.
const block_size = 2048
const longest_cycle = block_size / 4

pub type Watch {
  pub readonly longest_correct: Int,
  pub readonly spare_bytes: u32,
  // How many bytes have been let through.
  pub readonly admitted: Int = 0,
  pub readonly signal: Signal = :keep_going,
  block: List<u8> = [],
}
  claim 0 <= @longest_correct <= 2 * Size.largest()
  claim 0 <= @admitted <= @longest_correct + @spare_bytes + 1
  claim (@signal is :keep_going) or @admitted > @longest_correct
  claim (@signal is not :keep_going) or @admitted <= @longest_correct + @spare_bytes
  claim @block.size < block_size

pub fn Watch.new(expected_size: Size, spare_bytes: u32) -> Watch {
  claim result.longest_correct == 2 * expected_size and result.spare_bytes == spare_bytes
  claim result.admitted == 0 and result.signal is :keep_going

  // A digit that's one byte in the expected text may be printed as two.
  Watch { longest_correct: 2 * expected_size, spare_bytes }
}

// Returns how many of the chunk's bytes come before the cut, which is all of them if there's none.
pub fn Watch.admit(edit self, chunk: [u8]) -> Size {
  claim result <= chunk.size and @admitted == old @admitted + result
  claim if @signal is :keep_going { result == chunk.size }
  claim if old @signal is not :keep_going { identical(self, old self) }
  claim @longest_correct == old @longest_correct and @spare_bytes == old @spare_bytes

  for at, byte in chunk {
    if @signal is not :keep_going { return at }
    @admit_byte(byte)
  }

  chunk.size
}

fn Watch.admit_byte(edit self, byte: u8) {
  proved require @signal is :keep_going

  @admitted += 1
  if @admitted <= @longest_correct { return }
  if @admitted - @longest_correct > @spare_bytes { @signal = :too_long }

  @block.push(byte)
  if @block.size == block_size {
    if repeats(@block) { @signal = :repeating }
    @block.clear()
  }
}

fn repeats(block: [u8]) -> Bool {
  require block.size == block_size

  for cycle in 1..=longest_cycle {
    if block.starts_with(block[cycle..]) { return true }
  }

  false
}
