// The way to start up that README.md gives callers to copy. It isn't one of the package's calls.
//
// This is the copy that's proved (proved.stet) and tested (tests/starting_up.tests and
// test/recovery.stet), and test/readme.sh checks that README.md's is the same.

import blocklist { Blocklist, Checksum, Edition, Token }

pub fn start_up(
  take storage: List<Token>,
  count: Int,
  edition: Edition,
  saved: Checksum,
) -> Blocklist {
  var list = Blocklist.from_storage(storage, count)
  if list.checksum() == saved { list.correct_edition(edition) }
  list
}
