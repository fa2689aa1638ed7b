import tasks
import ./model
import ./samples {
  expect_third_edition, numbered, of_10_20_30, of_10_20_30_40, of_10_25_30_40, of_10_30, repair_for,
  tens_from_0, third_edition,
}
import ./slots { directory_stride, spoil_outside }

// Lets other files of tests see the spare slots too.
pub fn all_slots(list: Blocklist) -> [Token] { list.slots.tokens }

test "a check needs only the directory, and the tokens in or beside the card's page" {
  var list = Blocklist.from_storage(tens_from_0(1_000_000), 1_000_000)
  expect list.is_blocked(5_000_000) and not list.is_blocked(5_000_001)
  check_page_alone(edit list, each(0, 123_456, 500_000, 999_999))
}

// Here the guesses miss, both of the page and of the place in it.
test "a check on bunched-up tokens needs only the directory, and those in or beside its page" {
  tokens = List.filled_by(100_000, n => Token(1000 * (n / 100).pow(2) + 10 * (n % 100)))
  var list = Blocklist.from_storage(tokens, 100_000)
  check_page_alone(edit list, each(0, 12_345, 50_000, 99_999))
}

// Spoils all of a list but the page that has this slot, and the pages beside it. Then checks each
// token of that page, and the card above it, which mustn't be listed.
fn check_page_alone(edit list: Blocklist, slot: Size) {
  start = slot - slot % directory_stride
  page = copy list.tokens()[start..min(start + directory_stride, list.size)]
  (low, high) = (max(start - directory_stride, 0), min(start + 2 * directory_stride, list.size))
  spoil_outside(edit list.slots, low, high)
  for token in page {
    expect list.is_blocked(token) and not list.is_blocked(token + 1)
  }
}

test "a numbered batch can be repeated, but an old one can't unblock a card" {
  var list = Blocklist.new(4)
  first = numbered(0, 1, [:add(10), :add(20), :add(30)], of_10_20_30)
  expect list.apply_numbered(first) == Summary { added: 3 }
  expect list.apply_numbered(first) == Summary {}

  second = numbered(1, 2, [:remove(20)], of_10_30)
  _ = list.apply_numbered(second)
  expect list.edition == 2 and not list.is_blocked(20)
  _ = list.apply_numbered(numbered(2, 3, [:add(20)], of_10_20_30))
  expect list.apply_numbered(second) fails Old { edition: 3 }
  expect list.is_blocked(20)
  expect_third_edition(list)
}

test "a batch has to start from the list's edition, and may cover several nights or no changes" {
  var list = third_edition()
  changes: List<Change> = [:add(5), :remove_range(15, 25), :add(30), :remove(35)]
  after = Checksum { count: 3, sum: 1475110598572507378 }
  expect list.apply_numbered(numbered(each(4, 2), 5, changes, after)) fails Gap { edition: 3 }
  expect_third_edition(list)

  expect list.apply_numbered(numbered(3, 5, changes, after))
    == Summary { added: 1, removed: 1, moved: 1 }
  expect list.tokens() == [5, 10, 30] and list.edition == 5

  expect list.apply_numbered(numbered(5, u64.max_value(), [], after)) == Summary {}
  expect list.tokens() == [5, 10, 30] and list.checksum() == after
  expect list.edition == 18446744073709551615
}

test "a batch that wouldn't give the issuer's checksum is a mismatch, unless it wouldn't fit" {
  batch = numbered(3, 4, [:add(41)], model.checksum_of([10, 20, 30, 40]))
  var list = third_edition()
  expect list.apply_numbered(batch) fails Mismatch {
    checksum: Checksum { count: 4, sum: 17953116371761793133 },
  }

  expect_third_edition(list)

  var full = Blocklist.restore([10, 20, 30], 3, 3, of_10_20_30)
  expect full.apply_numbered(batch) fails WouldNotFit { needed: 4, capacity: 3 }
  expect_third_edition(full)
}

test "a token whose scramble is 0 is noticed by the count" {
  var list = third_edition()
  expect list.apply_numbered(
    numbered(3, 4, [:add(7046029254386353131)], of_10_20_30)
  ) fails Mismatch { checksum: Checksum { count: 4, sum: 16688022215603568420 } }

  expect_third_edition(list)
}

test "a checksum whose count no list could have is just a mismatch" {
  var list = third_edition()
  wrong = Checksum { ..of_10_20_30, count: each(5, -1, Int.min_value(), Int.max_value()) }
  (from, to) = each((Edition(2), Edition(3)), (3, 4))
  expect list.apply_numbered(numbered(from, to, [], wrong)) fails Mismatch { checksum: of_10_20_30 }
  expect_third_edition(list)
}

test "a batch's own editions are checked first, then its changes, and then the list's edition" {
  var list = third_edition()
  changes: List<Change> = [:remove(20), :remove(10)]
  expect list.apply_numbered(numbered(3, 3, changes, of_10_20_30)) fails BadEditions {
    from: 3,
    to: 3,
  }

  expect list.apply_numbered(numbered(3, 2, changes, of_10_20_30)) fails BadEditions {
    from: 3,
    to: 2,
  }

  for from in Edition(1)..5 {
    expect list.apply_numbered(numbered(from, from + 1, changes, of_10_20_30)) fails :out_of_order(
      1
    )
  }

  expect_third_edition(list)
}

test "a repeat's changes aren't applied, and needn't fit" {
  var list = third_edition()
  expect list.apply_numbered(numbered(2, 3, [:remove(10)], of_10_20_30)) == Summary {}
  expect list.apply_numbered(numbered(0, 3, [:add(1), :add(2)], of_10_20_30)) == Summary {}
  expect list.is_blocked(10)
  expect_third_edition(list)
}

test "a repeat shows that a list has drifted, and a plain batch repairs it" {
  var list = third_edition()
  _ = list.apply([:remove(20)])
  batch = numbered(2, 3, [:add(20)], of_10_20_30)
  expect list.apply_numbered(batch) fails Mismatch { checksum: of_10_30 }
  expect list.range_checksum(10, 30) == of_10_30
  expect list.range_checksum(11, 29) == Checksum { count: 0, sum: 0 }
  expect list.range_checksum(30, 10) fails ReversedRange { first: 30, last: 10 }

  _ = list.apply([:add(20)])
  expect list.apply_numbered(batch) == Summary {}
  expect_third_edition(list)
}

test "each refusal of a numbered batch reads as a sentence" {
  expect "{BadEditions { from: 3, to: 2 }}"
    == "the batch goes from edition 3 to 2, which isn't a later one"
  expect "{Old { edition: 3 }}" == "the batch is older than the list, which is at edition 3"
  expect "{Gap { edition: 3 }}" == "the batch doesn't start from the list's edition, which is 3"
  expect "{Mismatch { checksum: Checksum { count: 2, sum: 7 } }}"
    == "the list would be left with the checksum (2, 7), which isn't the issuer's"
}

test "a repair for the list's own edition is applied, and can be sent again" {
  var list = third_edition()
  repair = repair_for(3, [:remove(20), :add(25), :add(40)], of_10_25_30_40)
  expect list.apply_repair(repair) == Summary { added: 2, removed: 1, moved: 0 }
  expect list.tokens() == [10, 25, 30, 40] and list.edition == 3
  expect list.apply_repair(repair) == Summary {}
  expect list.tokens() == [10, 25, 30, 40] and list.edition == 3
}

test "a repair that has lost a change is a mismatch" {
  var list = third_edition()
  expect list.apply_repair(repair_for(9, [:remove(20), :add(25)], of_10_25_30_40)) fails Mismatch {
    checksum: Checksum { count: 3, sum: 6016293871138501793 },
  }

  expect_third_edition(list)
}

test "a repair closes a gap, so that the next night's batch is applied" {
  var list = third_edition()
  tonight = numbered(9, 10, [:add(40)], model.checksum_of([5, 10, 30, 40]))
  expect list.apply_numbered(tonight) fails Gap { edition: 3 }

  repair = repair_for(9, [:add(5), :remove_range(15, 25)], model.checksum_of([5, 10, 30]))
  expect list.apply_repair(repair) == Summary { added: 1, removed: 1, moved: 1 }
  _ = list.apply_numbered(tonight)
  expect list.tokens() == [5, 10, 30, 40] and list.edition == 10
}

test "a repair with no changes sets just the edition, if the checksum is right" {
  var list = third_edition()
  last = u64.max_value()
  expect list.apply_repair(repair_for(last, [], of_10_30)) fails Mismatch { checksum: of_10_20_30 }
  expect_third_edition(list)

  expect list.apply_repair(repair_for(last, [], of_10_20_30)) == Summary {}
  expect list.tokens() == [10, 20, 30] and list.checksum() == of_10_20_30
  expect list.edition == 18446744073709551615
}

test "a repair that's malformed or wouldn't fit is refused as a plain batch is" {
  var list = third_edition()
  backward = repair_for(4, [:remove(20), :remove(10)], of_10_20_30)
  expect list.apply_repair(backward) fails :out_of_order(1)
  too_large = repair_for(4, [:add(40), :add(50)], of_10_20_30)
  expect list.apply_repair(too_large) fails WouldNotFit { needed: 5, capacity: 4 }
  expect_third_edition(list)
}

test "a repair that comes late can't unblock a card, or take the edition back" {
  var list = third_edition()
  repair = repair_for(3, [:remove(20)], of_10_30)
  _ = list.apply_repair(repair)
  _ = list.apply_numbered(numbered(3, 4, [:add(20)], of_10_20_30))
  expect list.apply_repair(repair) fails Old { edition: 4 }
  expect list.apply_repair(repair_for(0, [], of_10_20_30)) fails Old { edition: 4 }
  expect list.is_blocked(20) and list.edition == 4 and list.checksum() == of_10_20_30
}

test "a repair is only refused as old if nothing else is wrong with it" {
  var list = third_edition()
  expect list.apply_repair(repair_for(2, [:add(5), :add(5)], of_10_30)) fails :out_of_order(1)
  expect list.apply_repair(repair_for(2, [:add(5), :add(6)], of_10_30)) fails WouldNotFit { .. }
  expect list.apply_repair(repair_for(2, [], of_10_30)) fails Mismatch { checksum: of_10_20_30 }
  expect_third_edition(list)
}

// The package can't tell these messages from true ones, so README.md has the caller check them.
test "a repair whose edition is damaged downward lets a late batch unblock a card" {
  late = numbered(4, 5, [:remove(20)], of_10_30)
  var list = Blocklist.restore([10, 30, 0, 0], 2, 2, of_10_30), misled = copy list
  _ = list.apply_repair(repair_for(6, [:add(20)], of_10_20_30))
  expect list.apply_numbered(late) fails Old { edition: 6 }
  expect list.is_blocked(20)

  _ = misled.apply_repair(repair_for(4, [:add(20)], of_10_20_30))
  _ = misled.apply_numbered(late)
  expect not misled.is_blocked(20) and misled.edition == 5
}

test "a forged repair can unblock cards, and keep the issuer's checksum" {
  var list = third_edition()
  changes: List<Change> = [:remove(20), :remove(30), :add(31), :add(10606894272655397098)]
  expect list.apply_repair(repair_for(3, changes, of_10_20_30))
    == Summary { added: 2, removed: 2, moved: 0 }
  expect list.tokens() == [10, 31, 10606894272655397098] and list.checksum() == of_10_20_30
}

test "a wrong edition shuts out the next night, until it's corrected" {
  var list = third_edition()
  _ = list.apply_repair(repair_for(1099511627780, [], of_10_20_30))
  tonight = numbered(4, 5, [:add(40)], of_10_20_30_40)
  expect list.apply_numbered(tonight) fails Old { edition: 1099511627780 }

  list.correct_edition(4)
  expect list.apply_numbered(tonight) == Summary { added: 1, removed: 0, moved: 0 }
  expect list.is_blocked(40) and list.edition == 5
}

test "correcting an edition changes nothing else, whether it goes up or down" {
  var list = third_edition()
  edition = each(Edition(0), 3, 18446744073709551615)
  list.correct_edition(edition)
  expect list.edition == edition and list.slots.tokens == [10, 20, 30, 0]
  expect list.tokens() == [10, 20, 30] and list.checksum() == of_10_20_30 and list.is_blocked(20)
}

test "a list with no slots can have its edition corrected" {
  var list = Blocklist.new(0)
  list.correct_edition(7)
  expect list.edition == 7 and list.size == 0 and list.capacity() == 0
  expect list.checksum() == Checksum { count: 0, sum: 0 }
}

test "a repair is judged by the corrected edition" {
  var list = third_edition()
  repair = repair_for(8, [], of_10_20_30)
  list.correct_edition(9)
  expect list.apply_repair(repair) fails Old { edition: 9 }

  list.correct_edition(2)
  expect list.apply_repair(repair) == Summary {} and list.edition == 8
}

test "correcting an edition needs no room for a second copy" {
  size = 100_000
  edition = tasks.isolated(tasks.Limits { memory: 8 * size + 8 * size / 4 }, () => {
    var list = Blocklist.from_storage(tens_from_0(size), size)
    list.correct_edition(4)
    list.edition
  })

  expect edition == 4
}
