// Repairs. messages.tests has what they share with numbered batches.

import blocklist { Blocklist, Change, Checksum, Gap, Mismatch, Old, Summary, WouldNotFit }
import ../model
import ../samples {
  expect_third_edition, numbered, of_10_20_30, of_10_25_30_40, of_10_30, repair_for, third_edition,
}

test "a repair for the list's own edition is applied, and can be sent again" {
  var list = third_edition()
  repair = repair_for(3, [:remove(20), :add(25), :add(40)], of_10_25_30_40)
  expect list.apply_repair(repair) == Summary { added: 2, removed: 1, moved: 0 }
  expect list.tokens() == [10, 25, 30, 40] and list.edition == 3
  expect list.apply_repair(repair) == Summary {}
  expect list.tokens() == [10, 25, 30, 40] and list.edition == 3
}

test "a repair that has lost a change is a mismatch" {
  var list = third_edition()
  expect list.apply_repair(repair_for(9, [:remove(20), :add(25)], of_10_25_30_40)) fails Mismatch {
    checksum: Checksum { count: 3, sum: 6016293871138501793 },
  }

  expect_third_edition(list)
}

test "a repair closes a gap, so that the next night's batch is applied" {
  var list = third_edition()
  tonight = numbered(9, 10, [:add(40)], model.checksum_of([5, 10, 30, 40]))
  expect list.apply_numbered(tonight) fails Gap { edition: 3 }

  repair = repair_for(9, [:add(5), :remove_range(15, 25)], model.checksum_of([5, 10, 30]))
  expect list.apply_repair(repair) == Summary { added: 1, removed: 1, moved: 1 }
  _ = list.apply_numbered(tonight)
  expect list.tokens() == [5, 10, 30, 40] and list.edition == 10
}

test "a repair with no changes sets just the edition, if the checksum is right" {
  var list = third_edition()
  last = u64.max_value()
  expect list.apply_repair(repair_for(last, [], of_10_30)) fails Mismatch { checksum: of_10_20_30 }
  expect_third_edition(list)

  expect list.apply_repair(repair_for(last, [], of_10_20_30)) == Summary {}
  expect list.tokens() == [10, 20, 30] and list.checksum() == of_10_20_30
  expect list.edition == 18446744073709551615
}

test "a repair that's malformed or wouldn't fit is refused as a plain batch is" {
  var list = third_edition()
  backward = repair_for(4, [:remove(20), :remove(10)], of_10_20_30)
  expect list.apply_repair(backward) fails :out_of_order(1)
  too_large = repair_for(4, [:add(40), :add(50)], of_10_20_30)
  expect list.apply_repair(too_large) fails WouldNotFit { needed: 5, capacity: 4 }
  expect_third_edition(list)
}

test "a repair that comes late can't unblock a card, or take the edition back" {
  var list = third_edition()
  repair = repair_for(3, [:remove(20)], of_10_30)
  _ = list.apply_repair(repair)
  _ = list.apply_numbered(numbered(3, 4, [:add(20)], of_10_20_30))
  expect list.apply_repair(repair) fails Old { edition: 4 }
  expect list.apply_repair(repair_for(0, [], of_10_20_30)) fails Old { edition: 4 }
  expect list.is_blocked(20) and list.edition == 4 and list.checksum() == of_10_20_30
}

test "a repair is only refused as old if nothing else is wrong with it" {
  var list = third_edition()
  expect list.apply_repair(repair_for(2, [:add(5), :add(5)], of_10_30)) fails :out_of_order(1)
  expect list.apply_repair(repair_for(2, [:add(5), :add(6)], of_10_30)) fails WouldNotFit { .. }
  expect list.apply_repair(repair_for(2, [], of_10_30)) fails Mismatch { checksum: of_10_20_30 }
  expect_third_edition(list)
}

// The package can't tell these messages from true ones, so README.md has the caller check them.
test "a repair whose edition is damaged downward lets a late batch unblock a card" {
  late = numbered(4, 5, [:remove(20)], of_10_30)
  var list = Blocklist.restore([10, 30, 0, 0], 2, 2, of_10_30), misled = copy list
  _ = list.apply_repair(repair_for(6, [:add(20)], of_10_20_30))
  expect list.apply_numbered(late) fails Old { edition: 6 }
  expect list.is_blocked(20)

  _ = misled.apply_repair(repair_for(4, [:add(20)], of_10_20_30))
  _ = misled.apply_numbered(late)
  expect not misled.is_blocked(20) and misled.edition == 5
}

test "a forged repair can unblock cards, and keep the issuer's checksum" {
  var list = third_edition()
  changes: List<Change> = [:remove(20), :remove(30), :add(31), :add(10606894272655397098)]
  expect list.apply_repair(repair_for(3, changes, of_10_20_30))
    == Summary { added: 2, removed: 2, moved: 0 }
  expect list.tokens() == [10, 31, 10606894272655397098] and list.checksum() == of_10_20_30
}
