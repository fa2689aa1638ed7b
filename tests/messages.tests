// What numbered batches and repairs have in common, and a plain version of the rules for each.

import blocklist {
  BadEditions, Blocklist, Change, Checksum, Edition, Gap, Mismatch, NumberedBatch, Old, Repair,
  Summary, Token, WouldNotFit, all_slots,
}
import random
import tasks
import ../model
import ../samples {
  expect_third_edition, numbered, of_10_20_30, of_10_30, repair_for, swaps_in_a_million,
  tens_from_0, third_edition,
}
import ./message { Message }

type Outcome = refused(Text) | repeat | applied

// README.md's table for a numbered batch, for a list that's kept the plain way.
fn numbered_outcome(
  tokens: [Token],
  edition: Edition,
  capacity: Size,
  batch: NumberedBatch,
) -> Outcome {
  if not (batch.to > batch.from) {
    return :refused("{BadEditions { from: batch.from, to: batch.to }}")
  }

  if model.first_problem(batch.changes) is some(problem) { return :refused("{problem}") }
  if batch.to < edition { return :refused("{Old { edition }}") }
  if batch.to == edition {
    now = model.checksum_of(tokens)
    return if batch.checksum == now { :repeat } else { :refused("{Mismatch { checksum: now }}") }
  }

  if batch.from != edition { return :refused("{Gap { edition }}") }
  changes_outcome(tokens, capacity, batch.changes, batch.checksum)
}

// README.md's table for a repair, which is never a gap or a repeat, and whose edition comes last.
fn repair_outcome(tokens: [Token], edition: Edition, capacity: Size, repair: Repair) -> Outcome {
  if model.first_problem(repair.changes) is some(problem) { return :refused("{problem}") }
  outcome = changes_outcome(tokens, capacity, repair.changes, repair.checksum)
  if outcome is :applied and repair.edition < edition { return :refused("{Old { edition }}") }
  outcome
}

// The two rows that are in both tables: the list has to fit, and then have the issuer's checksum.
fn changes_outcome(
  tokens: [Token],
  capacity: Size,
  changes: [Change],
  issuers: Checksum,
) -> Outcome {
  after = model.updated(tokens, changes)
  if after.size > capacity {
    return :refused("{WouldNotFit { needed: after.size, capacity }}")
  }

  then = model.checksum_of(after)
  if issuers == then { :applied } else { :refused("{Mismatch { checksum: then }}") }
}

// Sends a list a message, and checks all that comes of it against the plain version.
fn check_message(edit list: Blocklist, message: Message) {
  var plain = copy list, edition = list.edition
  outcome = match message {
    :numbered(batch) => numbered_outcome(list.tokens(), edition, list.capacity(), batch)
    :repair(repair) => repair_outcome(list.tokens(), edition, list.capacity(), repair)
  }

  match outcome {
    :refused(why) => {
      var said = ""
      _ = message.send_to(edit list) catch refusal { said = "{refusal}" }
      expect said == why
    }
    :repeat => expect message.send_to(edit list) == Summary {}
    :applied => {
      after = model.updated(list.tokens(), message.changes())
      expect message.send_to(edit list) == plain.apply(message.changes())
      expect list.tokens() == after and after.all(token => list.is_blocked(token))
      edition = message.edition()
    }
  }

  expect all_slots(list) == all_slots(plain) and list.size == plain.size
  expect list.edition == edition and list.checksum() == model.checksum_of(list.tokens())
}

const editions: List<Edition> = [0, 2, 3, 4, 1 << 63, u64.max_value()]

test "a numbered batch agrees with the plain version, for every mix of faults" {
  batches: List<List<Change>> = [[], [:add(40)], [:add(40), :add(50)], [:add(50), :add(40)]]
  (edition, changes) = (each(editions), each(batches))
  right = model.checksum_of(model.updated([10, 20, 30], changes))
  for from in editions {
    for to in editions {
      for checksum in [of_10_20_30, of_10_30, right] {
        var list = Blocklist.restore([10, 20, 30, 0], 3, edition, of_10_20_30)
        check_message(edit list, :numbered(numbered(from, to, changes, checksum)))
      }
    }
  }
}

test "a repair agrees with the plain version, for every mix of faults" {
  batches: List<List<Change>> = [
    [],
    [:add(40)],
    [:add(7046029254386353131)],  // Its scramble is 0.
    [:remove_range(0, u64.max_value())],
    [:add(40), :add(50)],
    [:add(50), :add(40)],
    [:remove_range(30, 10)],
  ]

  (edition, changes) = (each(editions), each(batches))
  right = model.checksum_of(model.updated([10, 20, 30], changes))
  for to in editions {
    for checksum in [right, of_10_20_30, of_10_30, Checksum { ..right, count: Int.min_value() }] {
      var list = Blocklist.restore([10, 20, 30, 0], 3, edition, of_10_20_30)
      check_message(edit list, :repair(repair_for(to, changes, checksum)))
    }
  }
}

type Kind = numbered | repair

test "numbered batches agree with the plain version, though some lose a change on the way" (
  seed: u64,
) {
  set_time_limit(120s)
  check_random_messages(seed, :numbered)
}

test "repairs agree with the plain version, though some lose a change or come late" (seed: u64) {
  set_time_limit(120s)
  check_random_messages(seed, :repair)
}

// Sends a random list four random messages, each of them twice.
fn check_random_messages(seed: u64, kind: Kind) {
  var rng = random.new(seed)
  (limit, percent) = (1 << rng.between(3, 9), rng.below(101))
  tokens = model.random_tokens(edit rng, limit, percent)
  var list = Blocklist.from_storage(tokens + List.filled(rng.below(limit), Token(0)), tokens.size)
  for night in 0..4 {
    var changes = model.random_batch(edit rng, limit)
    issuers = model.checksum_of(model.updated(list.tokens(), changes))
    if changes.size > 0 and rng.below(3) == 0 { _ = changes.remove(rng.below(changes.size)) }
    from = list.edition
    message: Message = match kind {
      :numbered => :numbered(numbered(from, from + Edition(rng.between(1, 3)), changes, issuers))
      :repair => :repair(repair_for(Edition(night + rng.below(4)), changes, issuers))
    }

    check_message(edit list, message)
    check_message(edit list, message)
  }
}

// The earliest message that can change a list at this edition. A numbered batch has to go to the
// next edition, whereas a repair can be for the same one.
fn earliest(kind: Kind, edition: Edition, changes: [Change], checksum: Checksum) -> Message {
  match kind {
    :numbered => :numbered(numbered(edition, edition + 1, changes, checksum))
    :repair => :repair(repair_for(edition, changes, checksum))
  }
}

test "every kind of batch refuses a range that's both reversed and out of order as reversed" {
  var list = third_edition()
  changes: List<Change> = [:add(25), :remove_range(15, 5)]
  expect list.apply(changes) fails :reversed_range(1)
  expect_third_edition(list)

  message = earliest(each(Kind.all), 3, changes, of_10_20_30)
  expect message.send_to(edit list) fails :reversed_range(1)
  expect_third_edition(list)
}

test "a full list of a million notices that a numbered batch or a repair has lost its last change" {
  (kind, edition_after) = each((Kind.numbered, Edition(8)), (:repair, 7))
  before = Checksum { count: 1_000_000, sum: 4049062294879146172 }
  after = Checksum { count: 1_000_000, sum: 8180135763216047780 }
  var list = Blocklist.restore(tens_from_0(1_000_000), 1_000_000, 7, before)
  changes = swaps_in_a_million()
  message = earliest(kind, 7, changes, after)
  expect message.cut_short().send_to(edit list) fails Mismatch {
    checksum: Checksum { count: 999_999, sum: 3079645683556910357 },
  }

  expect list.tokens() == tens_from_0(1_000_000) and list.edition == 7 and list.checksum() == before
  expect message.send_to(edit list) == Summary { added: 100_000, removed: 100_000, moved: 100_000 }
  expect list.edition == edition_after and model.checksum_of(list.tokens()) == after
}

test "a small numbered batch or repair does little work, however long the list is" {
  (kind, size) = (each(Kind.all), 1_000_000)
  token = Token(10 * each(0, size / 2, size - 2))
  moved = tasks.isolated(tasks.Limits { cpu: :total(5s) }, () => {
    var list = Blocklist.from_storage(tens_from_0(size), size), total = 0
    out = [Change.remove_range(token, token + 5), :add(token + 15)]
    back = [Change.add(token), :remove(token + 15)]
    home = list.checksum()
    _ = list.apply(out)
    away = list.checksum()
    for _ in 0..10_000 {
      total += earliest(kind, list.edition, back, home).send_to(edit list).moved
      total += earliest(kind, list.edition, out, away).send_to(edit list).moved
    }

    total
  })

  expect moved == 20_000
}
