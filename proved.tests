import tasks
import ./model

// This is how a terminal has to start up, if it wants to keep damaged tokens.
fn start_up(take storage: List<Token>, count: Int, edition: Edition, saved: Checksum) -> Blocklist {
  Blocklist.restore(storage, count, edition, saved) catch _ {
    Blocklist.from_storage(storage, count)
  }
}

test "starting up needs no room for a second copy, whether or not the tokens are damaged" {
  size = 100_000
  saved = model.checksum_of(List.filled_by(size, n => Token(10 * n)))
  (sixth, expected) = each((Token(50), Edition(4)), (51, 0))
  edition = tasks.isolated(tasks.Limits { memory: 8 * size + 8 * size / 4 }, () => {
    var storage = List.filled_by(size, n => Token(10 * n))
    storage[5] = sixth
    start_up(storage, size, 4, saved).edition
  })

  expect edition == expected
}
