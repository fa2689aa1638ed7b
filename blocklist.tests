test "a new list blocks nothing, not even the token that fills its spare slots" {
  list = Blocklist.new(each(0, 1, 300))
  expect list.size == 0 and not list.is_blocked(0)
}

test "a saved list is restored, and its spare slots are ignored" {
  list = Blocklist.from_storage([0, 7, u64.max_value(), 5], 3)
  expect list.capacity() == 4 and list.tokens() == [0, 7, u64.max_value()]
  expect list.is_blocked(0) and list.is_blocked(u64.max_value()) and not list.is_blocked(5)
}

test "a saved list that isn't in order is refused" {
  expect Blocklist.from_storage([1, 3, 2], 3) fails Unsorted { index: 2 }
  expect Blocklist.from_storage([4, 4], 2) fails Unsorted { index: 1 }
  expect "{Unsorted { index: 1 }}" == "the token at index 1 isn't above the one before it"
}
