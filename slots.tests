// Full storage that holds 2, 4, 6 and so on.
pub fn evens(count: Size) -> Slots { Slots.new(List.filled_by(count, i => u64(2 * i + 2))) }

// Fills the slots outside start..end with tokens that would send a search the wrong way, and leaves
// the directory as it was.
pub fn spoil_outside(edit slots: Slots, start: Size, end: Size) {
  slots.tokens[..start].fill(u64.max_value())
  slots.tokens[end..].fill(0)
}

test "writing a slot refreshes its directory entry" {
  var slots = evens(600)
  slots.put(255, 1, 1)
  slots.put(257, 1, 1)
  slots.put(256, 1, 0)
  expect slots.directory == [2, 514, 1026]
  slots.put(256, 7, 1)
  expect slots.directory == [2, 7, 1026]
}

test "moving a block refreshes the entries that it lands on" {
  var slots = evens(600)
  slots.move_block(each(0, 1, 255, 256), each(0, 1, 255, 256, 257), each(0, 1, 256, 257))
  expect slots.directory == [slots.tokens[0], slots.tokens[256], slots.tokens[512]]
}
