// Recovering from a wrong edition.

import blocklist { Blocklist, Checksum, Edition, Gap, Mismatch, Old, Summary, all_slots }
import tasks
import ../samples {
  numbered, of_10_20_30, of_10_20_30_40, of_10_30, repair_for, tens_from_0, third_edition,
}

test "a wrong edition shuts out the next night, until it's corrected" {
  var list = third_edition()
  _ = list.apply_repair(repair_for(1099511627780, [], of_10_20_30))
  tonight = numbered(4, 5, [:add(40)], of_10_20_30_40)
  expect list.apply_numbered(tonight) fails Old { edition: 1099511627780 }

  list.correct_edition(4)
  expect list.apply_numbered(tonight) == Summary { added: 1, removed: 0, moved: 0 }
  expect list.is_blocked(40) and list.edition == 5
}

test "correcting an edition changes nothing else, whether it goes up or down" {
  var list = third_edition()
  edition = each(Edition(0), 3, 18446744073709551615)
  list.correct_edition(edition)
  expect list.edition == edition and all_slots(list) == [10, 20, 30, 0]
  expect list.tokens() == [10, 20, 30] and list.checksum() == of_10_20_30 and list.is_blocked(20)
}

test "a list with no slots can have its edition corrected" {
  var list = Blocklist.new(0)
  list.correct_edition(7)
  expect list.edition == 7 and list.size == 0 and list.capacity() == 0
  expect list.checksum() == Checksum { count: 0, sum: 0 }
}

test "a repair is judged by the corrected edition" {
  var list = third_edition()
  repair = repair_for(8, [], of_10_20_30)
  list.correct_edition(9)
  expect list.apply_repair(repair) fails Old { edition: 9 }

  list.correct_edition(2)
  expect list.apply_repair(repair) == Summary {} and list.edition == 8
}

test "a late batch is judged by the corrected edition, and gets in if that's the one it's from" {
  var list = third_edition()
  late = numbered(1, 2, [:remove(20)], of_10_30)
  list.correct_edition(0)
  expect list.apply_numbered(late) fails Gap { edition: 0 }

  list = third_edition()
  list.correct_edition(2)
  expect list.apply_numbered(late) fails Mismatch { checksum: of_10_20_30 }

  list = third_edition()
  list.correct_edition(1)
  expect list.apply_numbered(late) == Summary { added: 0, removed: 1, moved: 1 }
  expect list.tokens() == [10, 30] and list.edition == 2
}

test "correcting an edition needs no room for a second copy" {
  size = 100_000
  edition = tasks.isolated(tasks.Limits { memory: 8 * size + 8 * size / 4 }, () => {
    var list = Blocklist.from_storage(tens_from_0(size), size)
    list.correct_edition(4)
    list.edition
  })

  expect edition == 4
}
