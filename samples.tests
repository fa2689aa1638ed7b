// Lists, batches and checksums that several files of tests use.

import ./blocklist { Blocklist, Change, Checksum, Edition, NumberedBatch, Repair, Token }

// Each is the checksum of the tokens in its name.
pub const of_10_30 = Checksum { count: 2, sum: 12787243512127700376 }
pub const of_10_20_30 = Checksum { count: 3, sum: 16688022215603568420 }
pub const of_10_20_30_40 = Checksum { count: 4, sum: 2177052628742197302 }
pub const of_10_25_30_40 = Checksum { count: 4, sum: 9952068357986682291 }

// [10, 20, 30] at edition 3, with one slot to spare.
pub fn third_edition() -> Blocklist { Blocklist.restore([10, 20, 30, 0], 3, 3, of_10_20_30) }

pub fn expect_third_edition(list: Blocklist) {
  expect list.tokens() == [10, 20, 30] and list.edition == 3 and list.checksum() == of_10_20_30
}

pub fn tens_from_0(count: Size) -> List<Token> { List.filled_by(count, n => Token(10 * n)) }

// 200,000 changes to a million tens. Each pair removes one token and adds another just above the
// next, so it moves one token and needs no spare slot.
pub fn swaps_in_a_million() -> List<Change> {
  var changes = List<Change>()
  for k in 0..100_000 {
    changes.extend([:remove(Token(100 * k)), :add(Token(100 * k + 15))])
  }

  changes
}

pub fn numbered(
  from: Edition,
  to: Edition,
  changes: [Change],
  checksum: Checksum,
) -> NumberedBatch {
  NumberedBatch { from, to, changes, checksum }
}

pub fn repair_for(edition: Edition, changes: [Change], checksum: Checksum) -> Repair {
  Repair { edition, changes, checksum }
}
