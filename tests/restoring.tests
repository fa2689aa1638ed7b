// Making a list, and restoring one that was saved.

import blocklist { BadCount, Blocklist, Checksum, Damaged, Token, Unsorted }
import tasks
import ../model
import ../samples { expect_third_edition, of_10_20_30, tens_from_0, third_edition }

test "a new list blocks nothing, not even the token that fills its spare slots" {
  list = Blocklist.new(each(0, 1, 300))
  expect list.size == 0 and not list.is_blocked(0)
}

test "a saved list is restored, and its spare slots are ignored" {
  list = Blocklist.from_storage([0, 7, u64.max_value(), 5], 3)
  expect list.capacity() == 4 and list.tokens() == [0, 7, u64.max_value()]
  expect list.is_blocked(0) and list.is_blocked(u64.max_value()) and not list.is_blocked(5)
}

test "a saved list that isn't in order is refused" {
  expect Blocklist.from_storage([1, 3, 2], 3) fails Unsorted { index: 2 }
  expect Blocklist.from_storage([4, 4], 2) fails Unsorted { index: 1 }
  expect "{Unsorted { index: 1 }}" == "the token at index 1 isn't above the one before it"
}

test "a saved count that's more than the storage's size is refused" {
  expect Blocklist.from_storage([10, 20, 30], 4) fails BadCount { count: 4, storage_size: 3 }
  expect "{BadCount { count: 4, storage_size: 3 }}"
    == "the saved count is 4, and it has to be from 0 to the storage's size of 3"

  full = Blocklist.from_storage([10, 20, 30], 3)
  expect full.tokens() == [10, 20, 30] and full.capacity() == 3
}

test "a saved count that's far too large, or negative, is refused" {
  count = each(4_294_967_295, Int.max_value(), -1, Int.min_value())
  expect Blocklist.from_storage([10, 20, 30], count) fails BadCount { count, storage_size: 3 }
}

test "a bad count is reported before tokens that are out of order" {
  expect Blocklist.from_storage([10, 30, 20], 4) fails BadCount { count: 4, storage_size: 3 }
  expect Blocklist.from_storage([10, 30, 20], 3) fails Unsorted { index: 2 }
  list = Blocklist.from_storage([10, 30, 20], 2)
  expect list.tokens() == [10, 30] and list.capacity() == 3
}

test "empty storage holds just the empty list" {
  list = Blocklist.from_storage([], 0)
  expect list.size == 0 and list.capacity() == 0
  expect Blocklist.from_storage([], 1) fails BadCount { count: 1, storage_size: 0 }
}

test "restoring gives exactly the saved list, or refuses" (storage: List<Token>, count: Int) {
  saved = storage.slice(0, count) else {
    expect Blocklist.from_storage(storage, count) fails BadCount {
      count,
      storage_size: storage.size,
    }

    return
  }

  if saved == Set.of(saved).keys().sorted() {
    list = Blocklist.from_storage(storage, count)
    expect list.tokens() == saved and list.capacity() == storage.size
  } else {
    expect Blocklist.from_storage(storage, count) fails Unsorted { .. }
  }
}

test "a list starts at edition 0, unless it's restored with another" {
  expect Blocklist.new(4).edition == 0
  expect Blocklist.from_storage([10, 20, 30, 0], 3).edition == 0
  expect_third_edition(third_edition())
  expect third_edition().capacity() == 4 and third_edition().is_blocked(20)
}

test "saved tokens that don't have their checksum are refused as damaged" {
  expect Blocklist.restore([10, 20, 30, 0], 2, 3, of_10_20_30) fails Damaged {
    checksum: Checksum { count: 2, sum: 4515259187209351510 },
  }

  expect Blocklist.restore([10, 21, 30, 0], 3, 3, of_10_20_30) fails Damaged {
    checksum: Checksum { count: 3, sum: 13276458659802669919 },
  }

  expect "{Damaged { checksum: Checksum { count: 2, sum: 7 } }}"
    == "the saved tokens are damaged, as their checksum of (2, 7) isn't the one that was saved"
}

test "saved tokens are refused as damaged if their checksum has the right sum and a wrong count" {
  saved = Checksum { ..of_10_20_30, count: each(2, 4, -1, Int.min_value(), Int.max_value()) }
  expect Blocklist.restore([10, 20, 30, 0], 3, 3, saved) fails Damaged { checksum: of_10_20_30 }
}

test "the count and order are checked before the checksum" {
  expect Blocklist.restore([10, 20, 30, 0], 4, 3, of_10_20_30) fails Unsorted { index: 3 }
  count = each(5, -1)
  expect Blocklist.restore([10, 20, 30, 0], count, 3, of_10_20_30) fails BadCount {
    count,
    storage_size: 4,
  }
}

test "making or restoring a list needs no room for a second copy" {
  size = 100_000
  limits = tasks.Limits { memory: 8 * size + 8 * size / 4 }
  expect tasks.isolated(limits, () => Blocklist.new(size).capacity()) == size
  expect tasks.isolated(limits, () => Blocklist.from_storage(tens_from_0(size), size).size) == size
  saved = model.checksum_of(tens_from_0(size))
  expect tasks.isolated(limits, () => Blocklist.restore(tens_from_0(size), size, 1, saved).size)
    == size
}
