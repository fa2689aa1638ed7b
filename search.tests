const five_tokens: List<Token> = [10, 20, 30, 40, 50]

fn Splice.effect(self) -> (Int, Int, Int) { (@start, @end, @inserted) }

test "a change is located in the same place from either end" {
  (change, expected) = each(cases())
  expect locate_forward(five_tokens, 0, change).effect() == expected
  expect locate_backward(five_tokens, five_tokens.size, change).effect() == expected
}

fn cases() -> List<(Change, (Int, Int, Int))> {
  [
    (:add(5), (0, 0, 1)),
    (:add(25), (2, 2, 1)),
    (:add(30), (2, 2, 0)),
    (:add(55), (5, 5, 1)),
    (:remove(10), (0, 1, 0)),
    (:remove(35), (3, 3, 0)),
    (:remove(50), (4, 5, 0)),
    (:remove_range(20, 40), (1, 4, 0)),
    (:remove_range(21, 29), (2, 2, 0)),
    (:remove_range(0, u64.max_value()), (0, 5, 0)),
  ]
}

// In the middle of a merge, the slots behind the cursor are no longer in order.
test "tokens behind the starting point don't affect a search" {
  change = each(Change.remove(30), Change.remove_range(25, 35))
  expect locate_forward([99, 30, 0, 30, 40], 3, change).effect() == (3, 4, 0)
  expect locate_backward([10, 30, 40, 99, 50], 3, change).effect() == (1, 2, 0)
}

test "every place is found in lists of every length up to 240" {
  set_time_limit(120s)
  for size in 0..=240 {
    tokens = List.filled_by(size, i => u64(i))
    for place in 0..=size {
      expected = (place, min(place + 1, size), 0)
      up = locate_forward(tokens, 0, :remove(u64(place)))
      down = locate_backward(tokens, size, :remove(u64(place)))
      expect up.effect() == expected and down.effect() == expected
      expect 0 <= up.resume <= place <= down.resume <= size
      expect locate_forward(tokens, 0, :remove_range(0, u64(place))).end == expected.1
    }
  }
}

test "a search costs what its distance does, however far into a long list it starts" {
  tokens = List.filled_by(1 << 16, i => u64(i))
  (behind, distance) = (each(0, 40_000), each(0, 1, 7, 100, 5000))
  var forward = 0, backward = 0
  _ = gallop_forward(tokens, behind, token => {
    forward += 1
    token < u64(behind + distance)
  })

  _ = gallop_backward(tokens, tokens.size - behind, token => {
    backward += 1
    token < u64(tokens.size - behind - distance)
  })

  expect max(forward, backward) <= 2 * u64(distance).bit_width() + 2
}
