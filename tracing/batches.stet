// Applies batches while test/stores.sh traces its memory. The lines that it prints land in the same
// stream as the trace, and tell check.stet what to look for.

import blocklist { Blocklist, Change, NumberedBatch, Repair, Token }
import random
import ./check { reads_of_first, reads_of_second }

// The line has to be short, or it may be written in pieces with some of the trace between them.
fn announce(line: Str) {
  Console.print(line)
  _ = Stdout.flush()
}

// Stet doesn't give out addresses, so this shows where the slots are by how often it reads two.
fn point_out(slots: [Token], capacity: Size) {
  announce("find {capacity}")
  var sum = Token(0)
  for n in 0..reads_of_first + reads_of_second { sum +%= slots[Int(n >= reads_of_first)] }
  announce("found {sum}")
}

// If the compiler came to drop a store like this, the trace would miss the slip that it's for.
// The slots are the caller's, since freeing them here would store in the first one.
fn store_one_back(edit slots: [Token]) {
  point_out(slots, slots.size)
  announce("start a token stored back")
  slots[2] = slots[2]
  announce("expect 2..3")
  announce("check")
}

// The slots that should be stored in are just those that end up with a different token.
fn expect_stores(before: [Token], after: [Token]) {
  var start = 0
  for at in 0..=after.size {
    if at == after.size or before.get(at) == after[at] {
      if start < at { announce("expect {start}..{at}") }
      start = at + 1
    }
  }

  announce("check")
}

fn watch_batch(name: Str, edit list: Blocklist, batch: [Change]) {
  before = copy list.tokens()
  announce("start {name}")
  _ = list.apply(batch) catch _ {}
  expect_stores(before, list.tokens())
}

fn watch_numbered(name: Str, edit list: Blocklist, batch: NumberedBatch, is_accepted: Bool) {
  before = copy list.tokens()
  announce("start {name}")
  var was_accepted = true
  _ = list.apply_numbered(batch) catch _ { was_accepted = false }
  if was_accepted != is_accepted { panic("{name} had the wrong outcome") }
  expect_stores(before, if is_accepted { list.tokens() } else { before })
}

// The ticket's changes for a million tokens, on a shorter list.
fn swaps(size: Size) -> List<Change> {
  var changes = List<Change>()
  for k in 1..size / 10 {
    changes.extend([:remove(Token(100 * k)), :add(Token(100 * k + 15))])
  }

  changes
}

// Those as a numbered batch, and each way of turning it down.
fn watch_numbered_night(size: Size) {
  changes = swaps(size)
  var issuers = Blocklist.from_storage(tens_from_10(size), size)
  var list = Blocklist.restore(tens_from_10(size), size, 7, issuers.checksum())
  _ = issuers.apply(changes)
  batch = NumberedBatch { from: 7, to: 8, changes, checksum: issuers.checksum() }

  point_out(list.tokens(), list.capacity())
  watch_numbered("bad editions", edit list, NumberedBatch { ..batch, to: 7 }, false)
  watch_numbered("an old batch", edit list, NumberedBatch { ..batch, from: 5, to: 6 }, false)
  watch_numbered("a gap", edit list, NumberedBatch { ..batch, from: 6 }, false)
  watch_numbered("a wrong repeat", edit list, NumberedBatch { ..batch, from: 6, to: 7 }, false)
  watch_numbered(
    "a lost removal",
    edit list,
    NumberedBatch { ..batch, changes: changes[1..] },
    false,
  )
  cut_short = NumberedBatch { ..batch, changes: changes[..changes.size - 1] }
  watch_numbered("a lost addition", edit list, cut_short, false)
  watch_numbered("a numbered batch", edit list, batch, true)
  watch_numbered("its repeat", edit list, batch, true)
  watch_numbered(
    "no changes",
    edit list,
    NumberedBatch { ..batch, from: 8, to: 9, changes: [] },
    true,
  )
}

fn watch_repair(name: Str, edit list: Blocklist, repair: Repair, is_accepted: Bool) {
  before = copy list.tokens()
  announce("start {name}")
  var was_accepted = true
  _ = list.apply_repair(repair) catch _ { was_accepted = false }
  if was_accepted != is_accepted { panic("{name} had the wrong outcome") }
  expect_stores(before, if is_accepted { list.tokens() } else { before })
}

// The same changes as a repair, and each way of turning that down.
fn watch_repairs(size: Size) {
  changes = swaps(size)
  var issuers = Blocklist.from_storage(tens_from_10(size), size)
  var list = Blocklist.restore(tens_from_10(size), size, 7, issuers.checksum())
  _ = issuers.apply(changes)
  repair = Repair { edition: 7, changes, checksum: issuers.checksum() }

  point_out(list.tokens(), list.capacity())
  backward = changes.reversed()
  watch_repair("a malformed repair", edit list, Repair { ..repair, changes: backward }, false)
  watch_repair("a repair too large", edit list, Repair { ..repair, changes: changes[1..] }, false)
  cut_short = Repair { ..repair, changes: changes[..changes.size - 1] }
  watch_repair("a repair cut short", edit list, cut_short, false)
  watch_repair("an old repair", edit list, Repair { ..repair, edition: 6 }, false)
  watch_repair("a repair", edit list, repair, true)
  watch_repair("the repair again", edit list, repair, true)
}

fn watch_twice(name: Str, size: Size, spare: Size, batch: [Change]) {
  var list = Blocklist.from_storage(tens_from_10(size + spare), size)
  point_out(list.tokens(), list.capacity())
  watch_batch(name, edit list, batch)
  watch_batch("{name}, repeated", edit list, batch)
}

fn tens_from_10(count: Size) -> List<Token> { List.filled_by(count, n => Token(10 * (n + 1))) }

// Adds and removes equally often, so that the shift keeps coming back to nothing.
fn random_batch(edit rng: random.Rng, size: Size) -> List<Change> {
  max_step = 1 << rng.below(7)
  var batch = List<Change>(), at = rng.below(max_step)
  while at <= size {
    token = Token(10 * at)
    batch.push(match rng.below(8) {
      0..=2 => :add(token + 5)
      3..=4 => :remove(token)
      5 => :remove_range(token, token + 9)
      6 => :add(token)
      else => :remove(token + 5)
    })

    at += 1 + rng.below(max_step)
  }

  batch
}

fn main() {
  var slots = tens_from_10(4)
  store_one_back(edit slots)
  watch_twice("removing 20 from [10, 20, 30, 40]", 4, 0, [:remove(20)])
  watch_twice("a batch that wouldn't fit", 4, 0, [:add(5), :remove(20), :add(45)])
  watch_twice("a malformed batch", 4, 0, [:remove(20), :add(5)])

  // These are long enough to read ahead.
  watch_twice("a long block to the left", 2500, 0, [:remove_range(100, 120), :add(24_005)])
  watch_twice("a long block to the right", 2500, 0, [:add(105), :remove(24_000)])

  watch_numbered_night(300)
  watch_repairs(300)

  var rng = random.new(1)
  for n in 0..40 {
    size = rng.between(2, 300)
    watch_twice("random batch {n}", size, rng.below(50), random_batch(edit rng, size))
  }

  announce("end")
}
