const highest = u64.max_value()

expect validate([]) succeeds
expect validate([:add(0), :remove(1), :remove_range(2, 2), :remove_range(3, highest)]) succeeds

expect validate([:add(0), :remove(1), :add(2), :remove_range(3, 4)]) == 2

test "a range can't end before it starts" {
  expect validate([:add(1), :remove_range(5, 4)]) fails :reversed_range(1)
}

test "changes have to rise" {
  expect validate([:add(1), :add(3), :remove(2)]) fails :out_of_order(2)
  expect validate([:add(highest), :add(0)]) fails :out_of_order(1)
}

test "no token can be named twice" {
  expect validate([:add(7), :add(7)]) fails :out_of_order(1)
  expect validate([:remove(7), :add(7)]) fails :out_of_order(1)
  expect validate([:remove_range(1, 9), :add(9)]) fails :out_of_order(1)
  expect validate([:remove_range(1, 9), :remove_range(5, 20)]) fails :out_of_order(1)
}

test "of several bad changes, the first is named" {
  expect validate([:add(5), :add(4), :remove_range(9, 8)]) fails :out_of_order(1)
  expect validate([:remove_range(9, 8), :add(5), :add(4)]) fails :reversed_range(0)
}

test "a refusal says where the batch went wrong" {
  expect "{Malformed.reversed_range(3)}" == "the range at index 3 ends before it starts"
  expect "{Malformed.out_of_order(4)}" == "the change at index 4 isn't above the one before it"
}
