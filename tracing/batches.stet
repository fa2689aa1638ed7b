// Applies batches while test/stores.sh traces its memory. The lines that it prints land in the same
// stream as the trace, and tell check.stet what to look for.

import blocklist { Blocklist, Change, Checksum, NumberedBatch, Repair, Token }
import random
import ../tests/message { Message }
import ./check { reads_of_first, reads_of_second }

// The line has to be short, or it may be written in pieces with some of the trace between them.
fn announce(line: Str) {
  Console.print(line)
  _ = Stdout.flush()
}

// Stet doesn't give out addresses, so this shows where the slots are by how often it reads two.
fn point_out(slots: [Token], capacity: Size) {
  announce("find {capacity}")
  var sum = Token(0)
  for n in 0..reads_of_first + reads_of_second { sum +%= slots[Int(n >= reads_of_first)] }
  announce("found {sum}")
}

// If the compiler came to drop a store like this, the trace would miss the slip that it's for.
// The slots are the caller's, since freeing them here would store in the first one.
fn store_one_back(edit slots: [Token]) {
  point_out(slots, slots.size)
  announce("start a token stored back")
  slots[2] = slots[2]
  announce("expect 2..3")
  announce("check")
}

// The slots that should be stored in are just those that end up with a different token.
fn expect_stores(before: [Token], after: [Token]) {
  var start = 0
  for at in 0..=after.size {
    if at == after.size or before.get(at) == after[at] {
      if start < at { announce("expect {start}..{at}") }
      start = at + 1
    }
  }

  announce("check")
}

fn watch_batch(name: Str, edit list: Blocklist, batch: [Change]) {
  before = copy list.tokens()
  announce("start {name}")
  _ = list.apply(batch) catch _ {}
  expect_stores(before, list.tokens())
}

// A message that's refused should store nothing, whatever it leaves in the list.
fn watch_message(name: Str, edit list: Blocklist, message: Message, is_accepted: Bool) {
  before = copy list.tokens()
  announce("start {name}")
  var was_accepted = true
  _ = message.send_to(edit list) catch _ { was_accepted = false }
  if was_accepted != is_accepted { panic("{name} had the wrong outcome") }
  expect_stores(before, if is_accepted { list.tokens() } else { before })
}

// Removes every tenth token, and adds one just above the token after it, which then has to move.
fn swaps(size: Size) -> List<Change> {
  var changes = List<Change>()
  for k in 1..size / 10 {
    changes.extend([:remove(Token(100 * k)), :add(Token(100 * k + 15))])
  }

  changes
}

// A full list at edition 7, and the checksum that these changes should leave it with.
fn seventh_edition(size: Size, changes: [Change]) -> (Blocklist, Checksum) {
  var issuers = Blocklist.from_storage(tens_from_10(size), size)
  list = Blocklist.restore(tens_from_10(size), size, 7, issuers.checksum())
  _ = issuers.apply(changes)
  (list, issuers.checksum())
}

// The swaps as a numbered batch, and each way of turning it down.
fn watch_numbered_night(size: Size) {
  changes = swaps(size)
  var (list, checksum) = seventh_edition(size, changes)
  batch = NumberedBatch { from: 7, to: 8, changes, checksum }
  point_out(list.tokens(), list.capacity())
  for (name, sent, is_accepted) in [
    ("bad editions", NumberedBatch { ..batch, to: 7 }, false),
    ("an old batch", NumberedBatch { ..batch, from: 5, to: 6 }, false),
    ("a gap", NumberedBatch { ..batch, from: 6 }, false),
    ("a wrong repeat", NumberedBatch { ..batch, from: 6, to: 7 }, false),
    ("a lost removal", NumberedBatch { ..batch, changes: changes[1..] }, false),
    ("a lost addition", NumberedBatch { ..batch, changes: changes[..changes.size - 1] }, false),
    ("a numbered batch", batch, true),
    ("its repeat", batch, true),
    ("no changes", NumberedBatch { ..batch, from: 8, to: 9, changes: [] }, true),
  ] {
    watch_message(name, edit list, :numbered(sent), is_accepted)
  }
}

// The swaps as a repair, and each way of turning it down.
fn watch_repairs(size: Size) {
  changes = swaps(size)
  backward = changes.reversed()
  var (list, checksum) = seventh_edition(size, changes)
  repair = Repair { edition: 7, changes, checksum }
  point_out(list.tokens(), list.capacity())
  for (name, sent, is_accepted) in [
    ("a malformed repair", Repair { ..repair, changes: backward }, false),
    ("a repair too large", Repair { ..repair, changes: changes[1..] }, false),
    ("a repair cut short", Repair { ..repair, changes: changes[..changes.size - 1] }, false),
    ("an old repair", Repair { ..repair, edition: 6 }, false),
    ("a repair", repair, true),
    ("the repair again", repair, true),
  ] {
    watch_message(name, edit list, :repair(sent), is_accepted)
  }
}

fn watch_twice(name: Str, size: Size, spare: Size, batch: [Change]) {
  var list = Blocklist.from_storage(tens_from_10(size + spare), size)
  point_out(list.tokens(), list.capacity())
  watch_batch(name, edit list, batch)
  watch_batch("{name}, repeated", edit list, batch)
}

fn tens_from_10(count: Size) -> List<Token> { List.filled_by(count, n => Token(10 * (n + 1))) }

// Adds and removes equally often, so that the shift keeps coming back to nothing.
fn random_batch(edit rng: random.Rng, size: Size) -> List<Change> {
  max_step = 1 << rng.below(7)
  var batch = List<Change>(), at = rng.below(max_step)
  while at <= size {
    token = Token(10 * at)
    batch.push(match rng.below(8) {
      0..=2 => :add(token + 5)
      3..=4 => :remove(token)
      5 => :remove_range(token, token + 9)
      6 => :add(token)
      else => :remove(token + 5)
    })

    at += 1 + rng.below(max_step)
  }

  batch
}

fn main() {
  var slots = tens_from_10(4)
  store_one_back(edit slots)
  watch_twice("removing 20 from [10, 20, 30, 40]", 4, 0, [:remove(20)])
  watch_twice("a batch that wouldn't fit", 4, 0, [:add(5), :remove(20), :add(45)])
  watch_twice("a malformed batch", 4, 0, [:remove(20), :add(5)])

  // These are long enough to read ahead.
  watch_twice("a long block to the left", 2500, 0, [:remove_range(100, 120), :add(24_005)])
  watch_twice("a long block to the right", 2500, 0, [:add(105), :remove(24_000)])

  watch_numbered_night(300)
  watch_repairs(300)

  var rng = random.new(1)
  for n in 0..40 {
    size = rng.between(2, 300)
    watch_twice("random batch {n}", size, rng.below(50), random_batch(edit rng, size))
  }

  announce("end")
}
