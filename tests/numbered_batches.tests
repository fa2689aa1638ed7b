// Numbered batches. messages.tests has what they share with repairs.

import blocklist {
  BadEditions, Blocklist, Change, Checksum, Edition, Gap, Mismatch, Old, ReversedRange, Summary,
  Token, WouldNotFit,
}
import ../model
import ../samples { expect_third_edition, numbered, of_10_20_30, of_10_30, third_edition }

test "a numbered batch can be repeated, but an old one can't unblock a card" {
  var list = Blocklist.new(4)
  first = numbered(0, 1, [:add(10), :add(20), :add(30)], of_10_20_30)
  expect list.apply_numbered(first) == Summary { added: 3 }
  expect list.apply_numbered(first) == Summary {}

  second = numbered(1, 2, [:remove(20)], of_10_30)
  _ = list.apply_numbered(second)
  expect list.edition == 2 and not list.is_blocked(20)
  _ = list.apply_numbered(numbered(2, 3, [:add(20)], of_10_20_30))
  expect list.apply_numbered(second) fails Old { edition: 3 }
  expect list.is_blocked(20)
  expect_third_edition(list)
}

test "a batch has to start from the list's edition, and may cover several nights or no changes" {
  var list = third_edition()
  changes: List<Change> = [:add(5), :remove_range(15, 25), :add(30), :remove(35)]
  after = Checksum { count: 3, sum: 1475110598572507378 }
  expect list.apply_numbered(numbered(each(4, 2), 5, changes, after)) fails Gap { edition: 3 }
  expect_third_edition(list)

  expect list.apply_numbered(numbered(3, 5, changes, after))
    == Summary { added: 1, removed: 1, moved: 1 }
  expect list.tokens() == [5, 10, 30] and list.edition == 5

  expect list.apply_numbered(numbered(5, u64.max_value(), [], after)) == Summary {}
  expect list.tokens() == [5, 10, 30] and list.checksum() == after
  expect list.edition == 18446744073709551615
}

test "a numbered batch can empty a list, and the next one blocks only what it adds" {
  var list = third_edition()
  of_nothing = Checksum { count: 0, sum: 0 }
  emptying = numbered(3, 4, [:remove_range(0, u64.max_value())], of_nothing)
  expect list.apply_numbered(emptying) == Summary { added: 0, removed: 3, moved: 0 }
  expect not [Token(0), 10, 20, 30].any(token => list.is_blocked(token))
  expect list.capacity() == 4 and list.range_checksum(0, u64.max_value()) == of_nothing

  next = numbered(4, 5, [:add(20)], Checksum { count: 1, sum: 3900778703475868044 })
  expect list.apply_numbered(next) == Summary { added: 1, removed: 0, moved: 0 }
  expect list.is_blocked(20) and not list.is_blocked(10) and not list.is_blocked(30)
}

test "a list and its copy don't see each other's batches" {
  var original = third_edition(), duplicate = copy original
  _ = original.apply_numbered(numbered(3, 4, [:remove(20)], of_10_30))
  expect duplicate.is_blocked(20) and duplicate.capacity() == 4
  expect_third_edition(duplicate)

  _ = duplicate.apply([:add(40)])
  expect duplicate.is_blocked(40)
  expect original.tokens() == [10, 30] and original.edition == 4 and not original.is_blocked(40)
}

test "a batch that wouldn't give the issuer's checksum is a mismatch, unless it wouldn't fit" {
  batch = numbered(3, 4, [:add(41)], model.checksum_of([10, 20, 30, 40]))
  var list = third_edition()
  expect list.apply_numbered(batch) fails Mismatch {
    checksum: Checksum { count: 4, sum: 17953116371761793133 },
  }

  expect_third_edition(list)

  var full = Blocklist.restore([10, 20, 30], 3, 3, of_10_20_30)
  expect full.apply_numbered(batch) fails WouldNotFit { needed: 4, capacity: 3 }
  expect_third_edition(full)
}

test "a token whose scramble is 0 is noticed by the count" {
  var list = third_edition()
  expect list.apply_numbered(
    numbered(3, 4, [:add(7046029254386353131)], of_10_20_30)
  ) fails Mismatch { checksum: Checksum { count: 4, sum: 16688022215603568420 } }

  expect_third_edition(list)
}

test "a checksum whose count no list could have is just a mismatch" {
  var list = third_edition()
  wrong = Checksum { ..of_10_20_30, count: each(5, -1, Int.min_value(), Int.max_value()) }
  (from, to) = each((Edition(2), Edition(3)), (3, 4))
  expect list.apply_numbered(numbered(from, to, [], wrong)) fails Mismatch { checksum: of_10_20_30 }
  expect_third_edition(list)
}

test "a batch's own editions are checked first, then its changes, and then the list's edition" {
  var list = third_edition()
  changes: List<Change> = [:remove(20), :remove(10)]
  expect list.apply_numbered(numbered(3, 3, changes, of_10_20_30)) fails BadEditions {
    from: 3,
    to: 3,
  }

  expect list.apply_numbered(numbered(3, 2, changes, of_10_20_30)) fails BadEditions {
    from: 3,
    to: 2,
  }

  for from in Edition(1)..5 {
    expect list.apply_numbered(numbered(from, from + 1, changes, of_10_20_30)) fails :out_of_order(
      1
    )
  }

  expect_third_edition(list)
}

test "a repeat's changes aren't applied, and needn't fit" {
  var list = third_edition()
  expect list.apply_numbered(numbered(2, 3, [:remove(10)], of_10_20_30)) == Summary {}
  expect list.apply_numbered(numbered(0, 3, [:add(1), :add(2)], of_10_20_30)) == Summary {}
  expect list.is_blocked(10)
  expect_third_edition(list)
}

test "a repeat shows that a list has drifted, and a plain batch repairs it" {
  var list = third_edition()
  _ = list.apply([:remove(20)])
  batch = numbered(2, 3, [:add(20)], of_10_20_30)
  expect list.apply_numbered(batch) fails Mismatch { checksum: of_10_30 }
  expect list.range_checksum(10, 30) == of_10_30
  expect list.range_checksum(11, 29) == Checksum { count: 0, sum: 0 }
  expect list.range_checksum(30, 10) fails ReversedRange { first: 30, last: 10 }

  _ = list.apply([:add(20)])
  expect list.apply_numbered(batch) == Summary {}
  expect_third_edition(list)
}

test "each refusal of a numbered batch reads as a sentence" {
  expect "{BadEditions { from: 3, to: 2 }}"
    == "the batch goes from edition 3 to 2, which isn't a later one"
  expect "{Old { edition: 3 }}" == "the batch is older than the list, which is at edition 3"
  expect "{Gap { edition: 3 }}" == "the batch doesn't start from the list's edition, which is 3"
  expect "{Mismatch { checksum: Checksum { count: 2, sum: 7 } }}"
    == "the list would be left with the checksum (2, 7), which isn't the issuer's"
}
