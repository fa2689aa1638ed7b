import tasks
import ./model

test "starting up needs no room for a second copy, whether or not the tokens are damaged" {
  size = 100_000
  saved = model.checksum_of(List.filled_by(size, n => Token(10 * n)))
  (sixth, expected) = each((Token(50), Edition(4)), (51, 0))
  edition = tasks.isolated(tasks.Limits { memory: 8 * size + 8 * size / 4 }, () => {
    var storage = List.filled_by(size, n => Token(10 * n))
    storage[5] = sixth
    start_up(storage, size, 4, saved).edition
  })

  expect edition == expected
}
