// Starting up by README.md's recipe, which keeps tokens that are damaged.

import blocklist { BadCount, Checksum, Gap, Repair, Summary, Token, Unsorted }
import tasks
import ../model
import ../recipes/startup { start_up }
import ../samples {
  expect_third_edition, numbered, of_10_20_30, of_10_20_30_40, of_10_30, repair_for, tens_from_0,
}

test "tokens that have the saved checksum start up at the saved edition" {
  list = start_up([10, 20, 30, 0], 3, 3, of_10_20_30)
  expect list.tokens() == [10, 20, 30] and list.checksum() == of_10_20_30
  expect list.edition == 3 and list.capacity() == 4
}

test "damaged tokens are kept at edition 0, and a small repair mends them" {
  var list = start_up([10, 21, 30, 0], 3, 3, of_10_20_30)
  expect list.checksum() == Checksum { count: 3, sum: 13276458659802669919 }
  expect list.tokens() == [10, 21, 30] and list.edition == 0 and list.capacity() == 4

  repair = Repair { edition: 3, changes: [:add(20), :remove(21)], checksum: of_10_20_30 }
  expect list.apply_repair(repair) == Summary { added: 1, removed: 1, moved: 0 }
  expect list.tokens() == [10, 20, 30] and list.checksum() == of_10_20_30
  expect list.edition == 3 and list.capacity() == 4
}

test "a list that starts up damaged answers from its tokens, and takes a repair but no later night" {
  var list = start_up([10, 21, 30, 0], 3, 3, of_10_20_30)
  expect list.is_blocked(21) and not list.is_blocked(20)
  expect list.apply_numbered(numbered(3, 4, [:add(40)], of_10_20_30_40)) fails Gap { edition: 0 }

  repair = repair_for(1, [:remove(21)], of_10_30)
  expect list.apply_repair(repair) == Summary { added: 0, removed: 1, moved: 1 }
  expect list.tokens() == [10, 30] and list.edition == 1
}

test "right tokens with a damaged checksum are kept at edition 0, until a repair with no changes" {
  var list = start_up([10, 20, 30, 0], 3, 3, Checksum { count: 3, sum: 16688022215603568421 })
  expect list.tokens() == [10, 20, 30] and list.edition == 0
  expect list.checksum() == Checksum { count: 3, sum: 16688022215603568420 }

  expect list.apply_repair(repair_for(3, [], of_10_20_30)) == Summary {}
  expect list.capacity() == 4
  expect_third_edition(list)
}

test "a wrong count is refused at startup, or else found as damage" {
  expect start_up([10, 20, 30, 0], 5, 3, of_10_20_30) fails BadCount { count: 5, storage_size: 4 }
  expect start_up([10, 20, 30, 0], 4, 3, of_10_20_30) fails Unsorted { index: 3 }

  list = start_up([10, 20, 30, 0], 2, 3, of_10_20_30)
  expect list.checksum() == Checksum { count: 2, sum: 4515259187209351510 }
  expect list.tokens() == [10, 20] and list.edition == 0 and list.capacity() == 4
}

test "starting up needs no room for a second copy, however it ends" {
  (size, capacity) = (100_000, 100_000 + each(0, 200, 100_000))
  saved = model.checksum_of(tens_from_0(size))
  cases: List<(Int, Token, Text)> = [
    (size, 50, "edition 4"),
    (size, 51, "edition 0"),
    (size - 1, 50, "edition 0"),
    (size, 60, "unsorted"),
    (-1, 50, "bad count"),
  ]

  (count, sixth, expected) = each(cases)
  outcome = tasks.isolated(tasks.Limits { memory: 8 * capacity + 8 * size / 4 }, () => {
    var storage = tens_from_0(capacity)
    storage[5] = sixth
    list = start_up(storage, count, 4, saved) catch refusal {
      return if refusal is Unsorted(_) { "unsorted" } else { "bad count" }
    }

    "edition {list.edition}"
  })

  expect outcome == expected
}
