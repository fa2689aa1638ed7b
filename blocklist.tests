// The tests that have to see inside a list. Those that use only its public calls are in tests/,
// with a file for each subject.

import ./samples { tens_from_0 }
import ./slots { directory_stride, spoil_outside }

// Lets other files of tests see the spare slots too.
pub fn all_slots(list: Blocklist) -> [Token] { list.slots.tokens }

test "a check needs only the directory, and the tokens in or beside the card's page" {
  var list = Blocklist.from_storage(tens_from_0(1_000_000), 1_000_000)
  expect list.is_blocked(5_000_000) and not list.is_blocked(5_000_001)
  check_page_alone(edit list, each(0, 123_456, 500_000, 999_999))
}

// Here the guesses miss, both of the page and of the place in it.
test "a check on bunched-up tokens needs only the directory, and those in or beside its page" {
  tokens = List.filled_by(100_000, n => Token(1000 * (n / 100).pow(2) + 10 * (n % 100)))
  var list = Blocklist.from_storage(tokens, 100_000)
  check_page_alone(edit list, each(0, 12_345, 50_000, 99_999))
}

// Spoils all of a list but the page that has this slot, and the pages beside it. Then checks each
// token of that page, and the card above it, which mustn't be listed.
fn check_page_alone(edit list: Blocklist, slot: Size) {
  start = slot - slot % directory_stride
  page = copy list.tokens()[start..min(start + directory_stride, list.size)]
  (low, high) = (max(start - directory_stride, 0), min(start + 2 * directory_stride, list.size))
  spoil_outside(edit list.slots, low, high)
  for token in page {
    expect list.is_blocked(token) and not list.is_blocked(token + 1)
  }
}
