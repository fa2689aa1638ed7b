// Runs both of README.md's recoveries on ten million tokens, as a program that imports the package,
// with too little memory for a second list.

import blocklist { Blocklist, Checksum, Edition, Summary, Token }
import tasks
import ../recipes/startup { start_up }

const list_size = 10_000_000
const capacity = 10_020_000

const saved = Checksum { count: list_size, sum: 18374094990374253299 }
const wrong_edition = Edition(1099511627780)

// The storage and its directory take 80.5 MB.
const limits = tasks.Limits { memory: 82_000_000 }

data Terminal { name: Text, list: Blocklist }

fn load() -> List<Token> {
  List.filled_by(capacity, slot => if slot < list_size { Token(10 * slot) } else { 0 })
}

fn check(holds: Bool, what: Str) {
  if not holds { panic("wrong at full size: {what}") }
}

// Adding 5 needs a spare slot, and moves all but one of the tokens.
fn check_recovered(edit list: Blocklist, edition: Edition, checksum: Checksum) {
  check(list.edition == edition and list.checksum() == checksum, "the edition and checksum")
  check(list.capacity() == capacity, "the capacity")
  check(list.apply([:add(5)]) == Summary { added: 1, moved: 9_999_999 }, "the next batch")
}

fn correct_in_variable() {
  var list = Blocklist.restore(load(), list_size, wrong_edition, saved)
  list.correct_edition(4)
  check_recovered(edit list, 4, saved)
}

fn correct_in_field() {
  list = Blocklist.restore(load(), list_size, wrong_edition, saved)
  var terminal = Terminal { name: "front counter", list }
  terminal.list.correct_edition(4)
  check_recovered(edit terminal.list, 4, saved)
}

// `sixth` is what has become of the token 50.
fn start_up_with(sixth: Token, expected_edition: Edition, expected_checksum: Checksum) {
  var storage = load()
  storage[5] = sixth
  var list = start_up(storage, list_size, 4, saved)
  check_recovered(edit list, expected_edition, expected_checksum)
}

fn main() {
  tasks.isolated(limits, () => correct_in_variable())
  tasks.isolated(limits, () => correct_in_field())
  tasks.isolated(limits, () => start_up_with(50, 4, saved))
  damaged = Checksum { count: list_size, sum: 11660025603997736592 }
  tasks.isolated(limits, () => start_up_with(51, 0, damaged))
}
