import ./helpers { exact }
import ./lines { split_lines }

// Returns the signal and the number of bytes let through, when ten bytes were expected.
fn watch(output: [u8], spare_bytes: u32, chunk_size: Size) -> (Signal, Int) {
  var watch = Watch.new(10, spare_bytes)
  var judge = Judge.new("ten bytes\n", Frozen.of(split_lines("ten bytes\n", exact)), exact)
  for chunk in output.chunks(chunk_size) { _ = watch.admit(chunk, edit judge) }
  (watch.signal, watch.admitted)
}

fn counting(last: Int) -> Text {
  var text = ""
  for number in 1..=last { text.add("{number}\n") }
  text
}

test "a cycle is cut off after one block, with or without newlines" {
  cycle = each("\n", "ha", "Enter a number:\n", "1. Add\n2. Quit\n> ", "مرحبا\n")
  expect watch(cycle.repeat(3000), 9000, each(1, 7, 5000)) == (:repeating, 20 + 2048)
}

test "a cycle that starts late is still found" {
  expect watch(counting(300) + "again\n".repeat(900), 9000, 100) == (:repeating, 20 + 2 * 2048)
}

test "the longest cycle that's named as one has 512 bytes" {
  expect watch(("x".repeat(511) + "\n").repeat(20), 9000, 100) == (:repeating, 20 + 2048)
  expect watch(("x".repeat(512) + "\n").repeat(20), 9000, 100) == (:too_long, 9021)
}

test "output that never repeats is cut off at the first byte past the limit" {
  expect watch(counting(3000), 9000, each(1, 7, 20_000)) == (:too_long, 9021)
  expect watch(counting(3000).bytes[..9020], 9000, 100) == (:keep_going, 9020)
  expect watch(counting(30), 0, 100) == (:too_long, 21)
}
