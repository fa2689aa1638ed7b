// Reading the checksum of a list, or of a range in it.

import blocklist { Blocklist, Change, Checksum, ReversedRange, Token }
import tasks
import ../model
import ../samples { tens_from_0 }

test "a list's checksum is that of its tokens, and not of its spare slots" {
  expect Blocklist.new(4).checksum() == Checksum { count: 0, sum: 0 }
  cases: List<(List<Token>, Checksum)> = [
    ([0], Checksum { count: 1, sum: 16294208416658607535 }),
    ([18446744073709551615], Checksum { count: 1, sum: 16490336266968443936 }),
    ([7046029254386353131], Checksum { count: 1, sum: 0 }),
    ([10, 20, 30], Checksum { count: 3, sum: 16688022215603568420 }),
    ([10, 30], Checksum { count: 2, sum: 12787243512127700376 }),
  ]

  (tokens, expected) = each(cases)
  expect model.checksum_of(tokens) == expected
  expect Blocklist.from_storage(tokens + [Token(5)], tokens.size).checksum() == expected

  var list = Blocklist.new(4)
  _ = list.apply(tokens.map(token => Change.add(token)))
  expect list.checksum() == expected
}

test "a range's checksum covers the listed tokens in it, and includes both ends" {
  list = Blocklist.from_storage([10, 30, 40], 2)
  expect list.range_checksum(10, 30) == Checksum { count: 2, sum: 12787243512127700376 }
  expect list.range_checksum(11, 29) == Checksum { count: 0, sum: 0 }
  expect list.range_checksum(30, 30) == model.checksum_of([30])
  expect list.range_checksum(0, u64.max_value()) == list.checksum()
}

test "a reversed range has no checksum" {
  list = Blocklist.from_storage([10, 30], each(0, 2))
  expect list.range_checksum(30, 10) fails ReversedRange { first: 30, last: 10 }
  expect "{ReversedRange { first: 30, last: 10 }}"
    == "the range from 30 to 10 ends before it starts"
}

test "every range agrees with the plain version, up to the lowest and highest tokens" {
  highest = u64.max_value()
  ends: List<Token> = [0, 1, 2, 1 << 63, highest - 1, highest]
  members = each(0..64)
  tokens = ends.filter(token => ends.find(token) is some(n) and (members >> n) & 1 == 1)
  list = Blocklist.from_storage(tokens, tokens.size)
  for at, first in ends {
    for last in ends[at..] {
      inside = tokens.filter(token => first <= token <= last)
      expect list.range_checksum(first, last) == model.checksum_of(inside)
    }
  }
}

// Going over the list each time would take far longer than this allows.
test "reading a checksum does little work, however long the list is" {
  size = 1_000_000
  first = Token(10 * each(0, size / 2, size - 3))
  counted = tasks.isolated(tasks.Limits { cpu: :total(5s) }, () => {
    list = Blocklist.from_storage(tens_from_0(size), size)
    var total = 0
    for _ in 0..100_000 {
      total += list.checksum().count + list.range_checksum(first, first + 20).count
    }

    total
  })

  expect counted == 100_000 * (size + 3)
}
