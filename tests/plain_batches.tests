// Plain batches, which have no editions or checksum.

import blocklist { Blocklist, Checksum, Summary, Token, WouldNotFit }
import random
import tasks
import ../model
import ../samples { of_10_30, swaps_in_a_million, tens_from_0, third_edition }

test "a batch adds, removes and reports what it did" {
  var list = Blocklist.from_storage([10, 20, 30, 40, 50, 0], 5)
  summary = list.apply([:add(5), :add(10), :remove_range(20, 35), :remove(45), :add(60)])
  expect list.tokens() == [5, 10, 40, 50, 60]
  expect summary == Summary { added: 2, removed: 2, moved: 3 }
}

// test/stores.sh checks that nothing is stored in the first slot.
test "a removal moves just the tokens above it" {
  var list = Blocklist.from_storage([10, 20, 30, 40], 4)
  expect list.apply([:remove(20)]) == Summary { removed: 1, moved: 2 }
  expect list.tokens() == [10, 30, 40]
}

test "a full list takes additions that later removals make room for" {
  var list = Blocklist.from_storage([10, 20, 30], 3)
  _ = list.apply([:add(1), :add(2), :add(10), :remove_range(20, 30)])
  expect list.tokens() == [1, 2, 10]
}

test "removing a token that isn't listed makes no room" {
  var list = Blocklist.from_storage([10, 20, 30], 3)
  expect list.apply([:add(1), :remove(25)]) fails WouldNotFit { needed: 4, capacity: 3 }
  expect list.tokens() == [10, 20, 30]
  expect "{WouldNotFit { needed: 4, capacity: 3 }}" == "the list would need 4 slots, and it has 3"
}

test "a list with no slots takes any batch that adds nothing" {
  var list = Blocklist.new(0)
  expect list.apply([]) == Summary {}
  expect list.apply([:remove_range(0, u64.max_value())]) == Summary {}
  expect list.apply([:add(0)]) fails WouldNotFit { needed: 1, capacity: 0 }
}

test "a bad change at the end of a batch stops all of it, and is reported before its size" {
  var list = Blocklist.from_storage([10, 20, 30], 3)
  expect list.apply([:remove(10), :add(40), :add(50), :add(50)]) fails :out_of_order(3)
  expect list.tokens() == [10, 20, 30]
}

test "a plain batch leaves the edition alone" {
  var list = third_edition()
  _ = list.apply([:remove(20)])
  expect list.edition == 3 and list.checksum() == of_10_30
}

test "a list can grow into a second page of the directory, and shrink out of it again" {
  tokens = tens_from_0(257)[1..] + [Token(0)]
  var list = Blocklist.from_storage(tokens, 256)
  expect list.apply([:add(5)]) == Summary { added: 1, removed: 0, moved: 256 }
  expect list.is_blocked(5) and list.is_blocked(2550) and list.is_blocked(2560)
  expect not list.is_blocked(2555)
  expect list.range_checksum(2550, 2560) == Checksum { count: 2, sum: 435934326159348519 }

  expect list.apply([:remove(5), :remove(2560)]) == Summary { added: 0, removed: 2, moved: 255 }
  expect list.is_blocked(2550) and not list.is_blocked(5) and not list.is_blocked(2560)
  expect list.range_checksum(2550, 2560) == Checksum { count: 1, sum: 8495107723764797213 }
}

// The count of writes can't see a slot being given the token that it already has, but going over
// the rest of the list would take far longer than this allows.
test "a batch that moves one token does little work, however long the list is" {
  size = 1_000_000
  token = Token(10 * each(size / 2, size - 2))
  moved = tasks.isolated(tasks.Limits { cpu: :total(5s) }, () => {
    var list = Blocklist.from_storage(tens_from_0(size), size), total = 0
    for _ in 0..10_000 {
      total += list.apply([:remove(token), :add(token + 15)]).moved
      total += list.apply([:add(token), :remove(token + 15)]).moved
    }

    total
  })

  expect moved == 20_000
}

test "a full list of a million takes 200,000 changes that each move at most one token" {
  var list = Blocklist.from_storage(tens_from_0(1_000_000), 1_000_000)
  batch = swaps_in_a_million()
  expect list.apply(batch) == Summary { added: 100_000, removed: 100_000, moved: 100_000 }
  expect list.tokens() == model.updated(tens_from_0(1_000_000), batch)
}

test "a short list agrees with the plain version, night after night" (seed: u64) {
  check_nights(seed, limit: 40, max_spare: 5)
}

// These span several pages of the directory.
test "a long list agrees with the plain version, night after night" (seed: u64) {
  set_time_limit(120s)
  check_nights(seed, limit: 1500, max_spare: 100)
}

// Applies random batches over the tokens below `limit`, to a list that's often too full for them.
fn check_nights(seed: u64, limit: Size, max_spare: Size) {
  var rng = random.new(seed)
  percent = rng.below(101)
  var expected = model.random_tokens(edit rng, limit, percent)
  capacity = expected.size + rng.below(max_spare)
  spare = List.filled(capacity - expected.size, Token(rng.below(limit)))
  var list = Blocklist.from_storage(expected + spare, expected.size)
  for _ in 0..4 {
    changes = model.random_batch(edit rng, limit)
    after = model.updated(expected, changes)
    if after.size > capacity {
      expect list.apply(changes) fails WouldNotFit { needed: after.size, capacity }
    } else {
      _ = list.apply(changes)
      expect list.apply(changes) == Summary {}
      expected = after
    }

    expect list.tokens() == expected and list.capacity() == capacity
    expect list.checksum() == model.checksum_of(expected)
    expect List.filled_by(limit, n => Token(n)).filter(token => list.is_blocked(token)) == expected
  }
}
