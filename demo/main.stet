// A terminal with room for six tokens receives four nightly batches.

import blocklist { Blocklist, Change }

fn receive(edit list: Blocklist, night: Str, batch: [Change]) {
  summary = list.apply(batch) catch refusal {
    Console.print("{night}: refused, since {refusal}")
    return
  }

  Console.print("{night}: {summary.added} added, {summary.removed} removed, {summary.moved} moved")
}

fn main() {
  var list = Blocklist.new(6)
  receive(edit list, "Monday", [:add(100), :add(200), :add(210), :add(220), :add(300), :add(400)])

  // The list is full, but this batch makes its own room. It arrives twice.
  tuesday: List<Change> = [:add(50), :remove_range(200, 299), :add(310), :add(320)]
  receive(edit list, "Tuesday", tuesday)
  receive(edit list, "Tuesday again", tuesday)

  receive(edit list, "Wednesday", [:add(500)])
  receive(edit list, "Thursday", [:remove(400), :remove(100)])

  Console.print("The list is {list.tokens()}")
  for card in [u64(210), 310] {
    Console.print("Card {card} is {if list.is_blocked(card) { "blocked" } else { "accepted" }}")
  }
}
