import random
import tasks
import ./model
import ./samples {
  expect_third_edition, numbered, of_10_20_30, of_10_20_30_40, of_10_25_30_40, of_10_30, repair_for,
  swaps_in_a_million, tens_from_0, third_edition,
}
import ./slots { directory_stride, spoil_outside }

// Lets other files of tests see the spare slots too.
pub fn all_slots(list: Blocklist) -> [Token] { list.slots.tokens }

test "a new list blocks nothing, not even the token that fills its spare slots" {
  list = Blocklist.new(each(0, 1, 300))
  expect list.size == 0 and not list.is_blocked(0)
}

test "a saved list is restored, and its spare slots are ignored" {
  list = Blocklist.from_storage([0, 7, u64.max_value(), 5], 3)
  expect list.capacity() == 4 and list.tokens() == [0, 7, u64.max_value()]
  expect list.is_blocked(0) and list.is_blocked(u64.max_value()) and not list.is_blocked(5)
}

test "a saved list that isn't in order is refused" {
  expect Blocklist.from_storage([1, 3, 2], 3) fails Unsorted { index: 2 }
  expect Blocklist.from_storage([4, 4], 2) fails Unsorted { index: 1 }
  expect "{Unsorted { index: 1 }}" == "the token at index 1 isn't above the one before it"
}

test "a saved count that's more than the storage's size is refused" {
  expect Blocklist.from_storage([10, 20, 30], 4) fails BadCount { count: 4, storage_size: 3 }
  expect "{BadCount { count: 4, storage_size: 3 }}"
    == "the saved count is 4, and it has to be from 0 to the storage's size of 3"

  full = Blocklist.from_storage([10, 20, 30], 3)
  expect full.tokens() == [10, 20, 30] and full.capacity() == 3
}

test "a saved count that's far too large, or negative, is refused" {
  count = each(4_294_967_295, Int.max_value(), -1, Int.min_value())
  expect Blocklist.from_storage([10, 20, 30], count) fails BadCount { count, storage_size: 3 }
}

test "a bad count is reported before tokens that are out of order" {
  expect Blocklist.from_storage([10, 30, 20], 4) fails BadCount { count: 4, storage_size: 3 }
  expect Blocklist.from_storage([10, 30, 20], 3) fails Unsorted { index: 2 }
  list = Blocklist.from_storage([10, 30, 20], 2)
  expect list.tokens() == [10, 30] and list.capacity() == 3
}

test "empty storage holds just the empty list" {
  list = Blocklist.from_storage([], 0)
  expect list.size == 0 and list.capacity() == 0
  expect Blocklist.from_storage([], 1) fails BadCount { count: 1, storage_size: 0 }
}

test "restoring gives exactly the saved list, or refuses" (storage: List<Token>, count: Int) {
  saved = storage.slice(0, count) else {
    expect Blocklist.from_storage(storage, count) fails BadCount {
      count,
      storage_size: storage.size,
    }

    return
  }

  if saved == Set.of(saved).keys().sorted() {
    list = Blocklist.from_storage(storage, count)
    expect list.tokens() == saved and list.capacity() == storage.size
  } else {
    expect Blocklist.from_storage(storage, count) fails Unsorted { .. }
  }
}

test "a list starts at edition 0, unless it's restored with another" {
  expect Blocklist.new(4).edition == 0
  expect Blocklist.from_storage([10, 20, 30, 0], 3).edition == 0
  expect_third_edition(third_edition())
  expect third_edition().capacity() == 4 and third_edition().is_blocked(20)
}

test "saved tokens that don't have their checksum are refused as damaged" {
  expect Blocklist.restore([10, 20, 30, 0], 2, 3, of_10_20_30) fails Damaged {
    checksum: Checksum { count: 2, sum: 4515259187209351510 },
  }

  expect Blocklist.restore([10, 21, 30, 0], 3, 3, of_10_20_30) fails Damaged {
    checksum: Checksum { count: 3, sum: 13276458659802669919 },
  }

  expect "{Damaged { checksum: Checksum { count: 2, sum: 7 } }}"
    == "the saved tokens are damaged, as their checksum of (2, 7) isn't the one that was saved"
}

test "saved tokens are refused as damaged if their checksum has the right sum and a wrong count" {
  saved = Checksum { ..of_10_20_30, count: each(2, 4, -1, Int.min_value(), Int.max_value()) }
  expect Blocklist.restore([10, 20, 30, 0], 3, 3, saved) fails Damaged { checksum: of_10_20_30 }
}

test "the count and order are checked before the checksum" {
  expect Blocklist.restore([10, 20, 30, 0], 4, 3, of_10_20_30) fails Unsorted { index: 3 }
  count = each(5, -1)
  expect Blocklist.restore([10, 20, 30, 0], count, 3, of_10_20_30) fails BadCount {
    count,
    storage_size: 4,
  }
}

test "a plain batch leaves the edition alone" {
  var list = third_edition()
  _ = list.apply([:remove(20)])
  expect list.edition == 3 and list.checksum() == of_10_30
}

test "making or restoring a list needs no room for a second copy" {
  size = 100_000
  limits = tasks.Limits { memory: 8 * size + 8 * size / 4 }
  expect tasks.isolated(limits, () => Blocklist.new(size).capacity()) == size
  expect tasks.isolated(limits, () => Blocklist.from_storage(tens_from_0(size), size).size) == size
  saved = model.checksum_of(tens_from_0(size))
  expect tasks.isolated(limits, () => Blocklist.restore(tens_from_0(size), size, 1, saved).size)
    == size
}

test "a list's checksum is that of its tokens, and not of its spare slots" {
  expect Blocklist.new(4).checksum() == Checksum { count: 0, sum: 0 }
  cases: List<(List<Token>, Checksum)> = [
    ([0], Checksum { count: 1, sum: 16294208416658607535 }),
    ([18446744073709551615], Checksum { count: 1, sum: 16490336266968443936 }),
    ([7046029254386353131], Checksum { count: 1, sum: 0 }),
    ([10, 20, 30], Checksum { count: 3, sum: 16688022215603568420 }),
    ([10, 30], Checksum { count: 2, sum: 12787243512127700376 }),
  ]

  (tokens, expected) = each(cases)
  expect model.checksum_of(tokens) == expected
  expect Blocklist.from_storage(tokens + [Token(5)], tokens.size).checksum() == expected

  var list = Blocklist.new(4)
  _ = list.apply(tokens.map(token => Change.add(token)))
  expect list.checksum() == expected
}

test "a range's checksum covers the listed tokens in it, and includes both ends" {
  list = Blocklist.from_storage([10, 30, 40], 2)
  expect list.range_checksum(10, 30) == Checksum { count: 2, sum: 12787243512127700376 }
  expect list.range_checksum(11, 29) == Checksum { count: 0, sum: 0 }
  expect list.range_checksum(30, 30) == model.checksum_of([30])
  expect list.range_checksum(0, u64.max_value()) == list.checksum()
}

test "a reversed range has no checksum" {
  list = Blocklist.from_storage([10, 30], each(0, 2))
  expect list.range_checksum(30, 10) fails ReversedRange { first: 30, last: 10 }
  expect "{ReversedRange { first: 30, last: 10 }}"
    == "the range from 30 to 10 ends before it starts"
}

test "every range agrees with the plain version, up to the lowest and highest tokens" {
  highest = u64.max_value()
  ends: List<Token> = [0, 1, 2, 1 << 63, highest - 1, highest]
  members = each(0..64)
  tokens = ends.filter(token => ends.find(token) is some(n) and (members >> n) & 1 == 1)
  list = Blocklist.from_storage(tokens, tokens.size)
  for at, first in ends {
    for last in ends[at..] {
      inside = tokens.filter(token => first <= token <= last)
      expect list.range_checksum(first, last) == model.checksum_of(inside)
    }
  }
}

// Going over the list each time would take far longer than this allows.
test "reading a checksum does little work, however long the list is" {
  size = 1_000_000
  first = Token(10 * each(0, size / 2, size - 3))
  counted = tasks.isolated(tasks.Limits { cpu: :total(5s) }, () => {
    list = Blocklist.from_storage(tens_from_0(size), size)
    var total = 0
    for _ in 0..100_000 {
      total += list.checksum().count + list.range_checksum(first, first + 20).count
    }

    total
  })

  expect counted == 100_000 * (size + 3)
}

test "a batch adds, removes and reports what it did" {
  var list = Blocklist.from_storage([10, 20, 30, 40, 50, 0], 5)
  summary = list.apply([:add(5), :add(10), :remove_range(20, 35), :remove(45), :add(60)])
  expect list.tokens() == [5, 10, 40, 50, 60]
  expect summary == Summary { added: 2, removed: 2, moved: 3 }
}

// test/stores.sh checks that nothing is stored in the first slot.
test "a removal moves just the tokens above it" {
  var list = Blocklist.from_storage([10, 20, 30, 40], 4)
  expect list.apply([:remove(20)]) == Summary { removed: 1, moved: 2 }
  expect list.tokens() == [10, 30, 40]
}

test "a full list takes additions that later removals make room for" {
  var list = Blocklist.from_storage([10, 20, 30], 3)
  _ = list.apply([:add(1), :add(2), :add(10), :remove_range(20, 30)])
  expect list.tokens() == [1, 2, 10]
}

test "removing a token that isn't listed makes no room" {
  var list = Blocklist.from_storage([10, 20, 30], 3)
  expect list.apply([:add(1), :remove(25)]) fails WouldNotFit { needed: 4, capacity: 3 }
  expect list.tokens() == [10, 20, 30]
  expect "{WouldNotFit { needed: 4, capacity: 3 }}" == "the list would need 4 slots, and it has 3"
}

test "a list with no slots takes any batch that adds nothing" {
  var list = Blocklist.new(0)
  expect list.apply([]) == Summary {}
  expect list.apply([:remove_range(0, u64.max_value())]) == Summary {}
  expect list.apply([:add(0)]) fails WouldNotFit { needed: 1, capacity: 0 }
}

test "a bad change at the end of a batch stops all of it, and is reported before its size" {
  var list = Blocklist.from_storage([10, 20, 30], 3)
  expect list.apply([:remove(10), :add(40), :add(50), :add(50)]) fails :out_of_order(3)
  expect list.tokens() == [10, 20, 30]
}

// The count of writes can't see a slot being given the token that it already has, but going over
// the rest of the list would take far longer than this allows.
test "a batch that moves one token does little work, however long the list is" {
  size = 1_000_000
  token = Token(10 * each(size / 2, size - 2))
  moved = tasks.isolated(tasks.Limits { cpu: :total(5s) }, () => {
    var list = Blocklist.from_storage(tens_from_0(size), size), total = 0
    for _ in 0..10_000 {
      total += list.apply([:remove(token), :add(token + 15)]).moved
      total += list.apply([:add(token), :remove(token + 15)]).moved
    }

    total
  })

  expect moved == 20_000
}

test "a full list of a million takes 200,000 changes that each move at most one token" {
  var list = Blocklist.from_storage(tens_from_0(1_000_000), 1_000_000)
  batch = swaps_in_a_million()
  expect list.apply(batch) == Summary { added: 100_000, removed: 100_000, moved: 100_000 }
  expect list.tokens() == model.updated(tens_from_0(1_000_000), batch)
}

test "a check needs only the directory, and the tokens in or beside the card's page" {
  var list = Blocklist.from_storage(tens_from_0(1_000_000), 1_000_000)
  expect list.is_blocked(5_000_000) and not list.is_blocked(5_000_001)
  check_page_alone(edit list, each(0, 123_456, 500_000, 999_999))
}

// Here the guesses miss, both of the page and of the place in it.
test "a check on bunched-up tokens needs only the directory, and those in or beside its page" {
  tokens = List.filled_by(100_000, n => Token(1000 * (n / 100).pow(2) + 10 * (n % 100)))
  var list = Blocklist.from_storage(tokens, 100_000)
  check_page_alone(edit list, each(0, 12_345, 50_000, 99_999))
}

// Spoils all of a list but the page that has this slot, and the pages beside it. Then checks each
// token of that page, and the card above it, which mustn't be listed.
fn check_page_alone(edit list: Blocklist, slot: Size) {
  start = slot - slot % directory_stride
  page = copy list.tokens()[start..min(start + directory_stride, list.size)]
  (low, high) = (max(start - directory_stride, 0), min(start + 2 * directory_stride, list.size))
  spoil_outside(edit list.slots, low, high)
  for token in page {
    expect list.is_blocked(token) and not list.is_blocked(token + 1)
  }
}

test "a short list agrees with the plain version, night after night" (seed: u64) {
  check_nights(seed, limit: 40, max_spare: 5)
}

// These span several pages of the directory.
test "a long list agrees with the plain version, night after night" (seed: u64) {
  set_time_limit(120s)
  check_nights(seed, limit: 1500, max_spare: 100)
}

// Applies random batches over the tokens below `limit`, to a list that's often too full for them.
fn check_nights(seed: u64, limit: Size, max_spare: Size) {
  var rng = random.new(seed)
  percent = rng.below(101)
  var expected = model.random_tokens(edit rng, limit, percent)
  capacity = expected.size + rng.below(max_spare)
  spare = List.filled(capacity - expected.size, Token(rng.below(limit)))
  var list = Blocklist.from_storage(expected + spare, expected.size)
  for _ in 0..4 {
    changes = model.random_batch(edit rng, limit)
    after = model.updated(expected, changes)
    if after.size > capacity {
      expect list.apply(changes) fails WouldNotFit { needed: after.size, capacity }
    } else {
      _ = list.apply(changes)
      expect list.apply(changes) == Summary {}
      expected = after
    }

    expect list.tokens() == expected and list.capacity() == capacity
    expect list.checksum() == model.checksum_of(expected)
    expect List.filled_by(limit, n => Token(n)).filter(token => list.is_blocked(token)) == expected
  }
}

test "a numbered batch can be repeated, but an old one can't unblock a card" {
  var list = Blocklist.new(4)
  first = numbered(0, 1, [:add(10), :add(20), :add(30)], of_10_20_30)
  expect list.apply_numbered(first) == Summary { added: 3 }
  expect list.apply_numbered(first) == Summary {}

  second = numbered(1, 2, [:remove(20)], of_10_30)
  _ = list.apply_numbered(second)
  expect list.edition == 2 and not list.is_blocked(20)
  _ = list.apply_numbered(numbered(2, 3, [:add(20)], of_10_20_30))
  expect list.apply_numbered(second) fails Old { edition: 3 }
  expect list.is_blocked(20)
  expect_third_edition(list)
}

test "a batch has to start from the list's edition, and may cover several nights or no changes" {
  var list = third_edition()
  changes: List<Change> = [:add(5), :remove_range(15, 25), :add(30), :remove(35)]
  after = Checksum { count: 3, sum: 1475110598572507378 }
  expect list.apply_numbered(numbered(each(4, 2), 5, changes, after)) fails Gap { edition: 3 }
  expect_third_edition(list)

  expect list.apply_numbered(numbered(3, 5, changes, after))
    == Summary { added: 1, removed: 1, moved: 1 }
  expect list.tokens() == [5, 10, 30] and list.edition == 5

  expect list.apply_numbered(numbered(5, u64.max_value(), [], after)) == Summary {}
  expect list.tokens() == [5, 10, 30] and list.checksum() == after
  expect list.edition == 18446744073709551615
}

test "a batch that wouldn't give the issuer's checksum is a mismatch, unless it wouldn't fit" {
  batch = numbered(3, 4, [:add(41)], model.checksum_of([10, 20, 30, 40]))
  var list = third_edition()
  expect list.apply_numbered(batch) fails Mismatch {
    checksum: Checksum { count: 4, sum: 17953116371761793133 },
  }

  expect_third_edition(list)

  var full = Blocklist.restore([10, 20, 30], 3, 3, of_10_20_30)
  expect full.apply_numbered(batch) fails WouldNotFit { needed: 4, capacity: 3 }
  expect_third_edition(full)
}

test "a token whose scramble is 0 is noticed by the count" {
  var list = third_edition()
  expect list.apply_numbered(
    numbered(3, 4, [:add(7046029254386353131)], of_10_20_30)
  ) fails Mismatch { checksum: Checksum { count: 4, sum: 16688022215603568420 } }

  expect_third_edition(list)
}

test "a checksum whose count no list could have is just a mismatch" {
  var list = third_edition()
  wrong = Checksum { ..of_10_20_30, count: each(5, -1, Int.min_value(), Int.max_value()) }
  (from, to) = each((Edition(2), Edition(3)), (3, 4))
  expect list.apply_numbered(numbered(from, to, [], wrong)) fails Mismatch { checksum: of_10_20_30 }
  expect_third_edition(list)
}

test "a batch's own editions are checked first, then its changes, and then the list's edition" {
  var list = third_edition()
  changes: List<Change> = [:remove(20), :remove(10)]
  expect list.apply_numbered(numbered(3, 3, changes, of_10_20_30)) fails BadEditions {
    from: 3,
    to: 3,
  }

  expect list.apply_numbered(numbered(3, 2, changes, of_10_20_30)) fails BadEditions {
    from: 3,
    to: 2,
  }

  for from in Edition(1)..5 {
    expect list.apply_numbered(numbered(from, from + 1, changes, of_10_20_30)) fails :out_of_order(
      1
    )
  }

  expect_third_edition(list)
}

test "a repeat's changes aren't applied, and needn't fit" {
  var list = third_edition()
  expect list.apply_numbered(numbered(2, 3, [:remove(10)], of_10_20_30)) == Summary {}
  expect list.apply_numbered(numbered(0, 3, [:add(1), :add(2)], of_10_20_30)) == Summary {}
  expect list.is_blocked(10)
  expect_third_edition(list)
}

test "a repeat shows that a list has drifted, and a plain batch repairs it" {
  var list = third_edition()
  _ = list.apply([:remove(20)])
  batch = numbered(2, 3, [:add(20)], of_10_20_30)
  expect list.apply_numbered(batch) fails Mismatch { checksum: of_10_30 }
  expect list.range_checksum(10, 30) == of_10_30
  expect list.range_checksum(11, 29) == Checksum { count: 0, sum: 0 }
  expect list.range_checksum(30, 10) fails ReversedRange { first: 30, last: 10 }

  _ = list.apply([:add(20)])
  expect list.apply_numbered(batch) == Summary {}
  expect_third_edition(list)
}

test "each refusal of a numbered batch reads as a sentence" {
  expect "{BadEditions { from: 3, to: 2 }}"
    == "the batch goes from edition 3 to 2, which isn't a later one"
  expect "{Old { edition: 3 }}" == "the batch is older than the list, which is at edition 3"
  expect "{Gap { edition: 3 }}" == "the batch doesn't start from the list's edition, which is 3"
  expect "{Mismatch { checksum: Checksum { count: 2, sum: 7 } }}"
    == "the list would be left with the checksum (2, 7), which isn't the issuer's"
}

test "a repair for the list's own edition is applied, and can be sent again" {
  var list = third_edition()
  repair = repair_for(3, [:remove(20), :add(25), :add(40)], of_10_25_30_40)
  expect list.apply_repair(repair) == Summary { added: 2, removed: 1, moved: 0 }
  expect list.tokens() == [10, 25, 30, 40] and list.edition == 3
  expect list.apply_repair(repair) == Summary {}
  expect list.tokens() == [10, 25, 30, 40] and list.edition == 3
}

test "a repair that has lost a change is a mismatch" {
  var list = third_edition()
  expect list.apply_repair(repair_for(9, [:remove(20), :add(25)], of_10_25_30_40)) fails Mismatch {
    checksum: Checksum { count: 3, sum: 6016293871138501793 },
  }

  expect_third_edition(list)
}

test "a repair closes a gap, so that the next night's batch is applied" {
  var list = third_edition()
  tonight = numbered(9, 10, [:add(40)], model.checksum_of([5, 10, 30, 40]))
  expect list.apply_numbered(tonight) fails Gap { edition: 3 }

  repair = repair_for(9, [:add(5), :remove_range(15, 25)], model.checksum_of([5, 10, 30]))
  expect list.apply_repair(repair) == Summary { added: 1, removed: 1, moved: 1 }
  _ = list.apply_numbered(tonight)
  expect list.tokens() == [5, 10, 30, 40] and list.edition == 10
}

test "a repair with no changes sets just the edition, if the checksum is right" {
  var list = third_edition()
  last = u64.max_value()
  expect list.apply_repair(repair_for(last, [], of_10_30)) fails Mismatch { checksum: of_10_20_30 }
  expect_third_edition(list)

  expect list.apply_repair(repair_for(last, [], of_10_20_30)) == Summary {}
  expect list.tokens() == [10, 20, 30] and list.checksum() == of_10_20_30
  expect list.edition == 18446744073709551615
}

test "a repair that's malformed or wouldn't fit is refused as a plain batch is" {
  var list = third_edition()
  backward = repair_for(4, [:remove(20), :remove(10)], of_10_20_30)
  expect list.apply_repair(backward) fails :out_of_order(1)
  too_large = repair_for(4, [:add(40), :add(50)], of_10_20_30)
  expect list.apply_repair(too_large) fails WouldNotFit { needed: 5, capacity: 4 }
  expect_third_edition(list)
}

test "a repair that comes late can't unblock a card, or take the edition back" {
  var list = third_edition()
  repair = repair_for(3, [:remove(20)], of_10_30)
  _ = list.apply_repair(repair)
  _ = list.apply_numbered(numbered(3, 4, [:add(20)], of_10_20_30))
  expect list.apply_repair(repair) fails Old { edition: 4 }
  expect list.apply_repair(repair_for(0, [], of_10_20_30)) fails Old { edition: 4 }
  expect list.is_blocked(20) and list.edition == 4 and list.checksum() == of_10_20_30
}

test "a repair is only refused as old if nothing else is wrong with it" {
  var list = third_edition()
  expect list.apply_repair(repair_for(2, [:add(5), :add(5)], of_10_30)) fails :out_of_order(1)
  expect list.apply_repair(repair_for(2, [:add(5), :add(6)], of_10_30)) fails WouldNotFit { .. }
  expect list.apply_repair(repair_for(2, [], of_10_30)) fails Mismatch { checksum: of_10_20_30 }
  expect_third_edition(list)
}

// The package can't tell these messages from true ones, so README.md has the caller check them.
test "a repair whose edition is damaged downward lets a late batch unblock a card" {
  late = numbered(4, 5, [:remove(20)], of_10_30)
  var list = Blocklist.restore([10, 30, 0, 0], 2, 2, of_10_30), misled = copy list
  _ = list.apply_repair(repair_for(6, [:add(20)], of_10_20_30))
  expect list.apply_numbered(late) fails Old { edition: 6 }
  expect list.is_blocked(20)

  _ = misled.apply_repair(repair_for(4, [:add(20)], of_10_20_30))
  _ = misled.apply_numbered(late)
  expect not misled.is_blocked(20) and misled.edition == 5
}

test "a forged repair can unblock cards, and keep the issuer's checksum" {
  var list = third_edition()
  changes: List<Change> = [:remove(20), :remove(30), :add(31), :add(10606894272655397098)]
  expect list.apply_repair(repair_for(3, changes, of_10_20_30))
    == Summary { added: 2, removed: 2, moved: 0 }
  expect list.tokens() == [10, 31, 10606894272655397098] and list.checksum() == of_10_20_30
}

test "a wrong edition shuts out the next night, until it's corrected" {
  var list = third_edition()
  _ = list.apply_repair(repair_for(1099511627780, [], of_10_20_30))
  tonight = numbered(4, 5, [:add(40)], of_10_20_30_40)
  expect list.apply_numbered(tonight) fails Old { edition: 1099511627780 }

  list.correct_edition(4)
  expect list.apply_numbered(tonight) == Summary { added: 1, removed: 0, moved: 0 }
  expect list.is_blocked(40) and list.edition == 5
}

test "correcting an edition changes nothing else, whether it goes up or down" {
  var list = third_edition()
  edition = each(Edition(0), 3, 18446744073709551615)
  list.correct_edition(edition)
  expect list.edition == edition and list.slots.tokens == [10, 20, 30, 0]
  expect list.tokens() == [10, 20, 30] and list.checksum() == of_10_20_30 and list.is_blocked(20)
}

test "a list with no slots can have its edition corrected" {
  var list = Blocklist.new(0)
  list.correct_edition(7)
  expect list.edition == 7 and list.size == 0 and list.capacity() == 0
  expect list.checksum() == Checksum { count: 0, sum: 0 }
}

test "a repair is judged by the corrected edition" {
  var list = third_edition()
  repair = repair_for(8, [], of_10_20_30)
  list.correct_edition(9)
  expect list.apply_repair(repair) fails Old { edition: 9 }

  list.correct_edition(2)
  expect list.apply_repair(repair) == Summary {} and list.edition == 8
}

test "correcting an edition needs no room for a second copy" {
  size = 100_000
  edition = tasks.isolated(tasks.Limits { memory: 8 * size + 8 * size / 4 }, () => {
    var list = Blocklist.from_storage(tens_from_0(size), size)
    list.correct_edition(4)
    list.edition
  })

  expect edition == 4
}
