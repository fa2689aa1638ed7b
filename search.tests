const tens: List<Token> = [10, 20, 30, 40, 50]

test "a change is located in the same place from either end" {
  (change, start, end, inserted) = each(cases())
  expected = Splice { start, end, inserted }
  expect locate_forward(tens, 0, change) == expected
  expect locate_backward(tens, 0, change) == expected
}

fn cases() -> List<(Change, Size, Size, Token?)> {
  [
    (:add(5), 0, 0, 5),
    (:add(25), 2, 2, 25),
    (:add(30), 2, 2, none),
    (:add(55), 5, 5, 55),
    (:remove(10), 0, 1, none),
    (:remove(35), 3, 3, none),
    (:remove(50), 4, 5, none),
    (:remove_range(20, 40), 1, 4, none),
    (:remove_range(21, 29), 2, 2, none),
    (:remove_range(0, u64.max_value()), 0, 5, none),
  ]
}

// In the middle of a merge, the slots behind the cursor are no longer in order.
test "tokens before the starting point don't affect a search" {
  tokens: List<Token> = [99, 30, 0, 30, 40]
  expected = Splice { start: 3, end: 4, inserted: none }
  change = each(Change.remove(30), Change.remove_range(0, 35))
  expect locate_forward(tokens, 3, change) == expected
  expect locate_backward(tokens, 3, change) == expected
}

test "galloping finds every place in lists of every length up to 70" {
  for size in 0..=70 {
    tokens = List.filled_by(size, i => u64(i))
    for place in 0..=size {
      expect gallop_forward(tokens, token => token < u64(place)) == place
      expect gallop_backward(tokens, token => token < u64(place)) == place
    }
  }
}

test "a search costs what its distance does, however long the list is" {
  tokens = List.filled_by(1 << 16, i => u64(i))
  distance = each(0, 1, 7, 100, 5000)
  var forward = 0, backward = 0
  _ = gallop_forward(tokens, token => {
    forward += 1
    token < u64(distance)
  })

  _ = gallop_backward(tokens, token => {
    backward += 1
    token < u64(tokens.size - distance)
  })

  expect max(forward, backward) <= 2 * u64(distance).bit_width() + 2
}
