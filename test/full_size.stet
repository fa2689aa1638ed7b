// Runs nightly batches of several shapes on ten million tokens, and checks each outcome against a
// plain merge into a second list. It prints how long both took, and how long the batch takes when
// it's numbered and when it's a repair. Then it checks plain and numbered batches on many short
// lists.
//
// As a script, this gets a development build, which keeps every guard and uses no vectors.
// vector_code.sh runs it again on the real instructions.

import blocklist {
  Blocklist, Change, Checksum, Edition, Mismatch, NumberedBatch, Repair, Summary, Token,
  WouldNotFit,
}
import random
import ../tests/message { Message }

const list_size = 10_000_000

// Listed tokens are about this far apart.
const spacing = 1000

// The token at each index is even, so that an odd one is never listed at first.
fn starting_tokens(edit rng: random.Rng) -> List<Token> {
  List.filled_by(list_size, index => Token(index * spacing + 2 * rng.below(spacing / 2)))
}

// Makes one change in each of `count` equal parts of the list. `choose` gets the part's number and
// a token that's listed in it.
fn spread(
  edit rng: random.Rng,
  tokens: [Token],
  count: Size,
  choose: fn(Int, Token) -> Change,
) -> List<Change> {
  part_size = tokens.size / count
  List.filled_by(count, part => choose(part, tokens[part * part_size + rng.below(part_size)]))
}

// Adds or removes at random, so that the shift wanders to both sides.
fn mixed(edit rng: random.Rng, tokens: [Token], count: Size) -> List<Change> {
  var is_addition = List.filled_by(count, part => part % 2 == 0)
  rng.shuffle(edit is_addition)
  spread(edit rng, tokens, count, (part, token) => one_change(is_addition[part], token))
}

fn one_change(is_addition: Bool, listed: Token) -> Change {
  if is_addition { :add(listed + 1) } else { :remove(listed) }
}

// What a terminal with twice the memory could do. `out` already has room.
fn plain_merge(tokens: [Token], batch: [Change], edit out: List<Token>) {
  out.clear()
  var at = 0
  for change in batch {
    (first, last) = match change {
      :add(token) | :remove(token) => (token, token)
      :remove_range(low, high) => (low, high)
    }

    while at < tokens.size and tokens[at] <= last {
      if tokens[at] < first { out.push(tokens[at]) }
      at += 1
    }

    if change is :add(token) { out.push(token) }
  }

  out.extend(tokens[at..])
}

// What the issuer does, one token at a time.
fn plain_checksum(tokens: [Token]) -> Checksum {
  var sum = u64(0)
  for token in tokens {
    var z = token +% 0x9E3779B97F4A7C15
    z = (z ^ (z >> 30)) *% 0xBF58476D1CE4E5B9
    z = (z ^ (z >> 27)) *% 0x94D049BB133111EB
    sum +%= z ^ (z >> 31)
  }

  Checksum { count: tokens.size, sum }
}

fn check(holds: Bool, what: Str) {
  if not holds { panic("wrong at full size: {what}") }
}

// The list starts with no slot to spare.
fn run_night(name: Str, tokens: [Token], batch: [Change]) {
  var list = Blocklist.from_storage(copy tokens, tokens.size), expected = copy tokens
  start = Clock.monotonic()
  plain_merge(tokens, batch, edit expected)
  middle = Clock.monotonic()
  summary = list.apply(batch)
  end = Clock.monotonic()

  check(list.tokens() == expected, "the list after {name}")
  check(list.apply(batch) == Summary {}, "repeating {name}")
  for at in 0..expected.size by 97 {
    check(list.is_blocked(expected[at]), "a lookup after {name}")
  }

  issuers = plain_checksum(expected)
  check(list.checksum() == issuers, "the checksum after {name}")
  check(list.range_checksum(0, u64.max_value()) == issuers, "the widest range after {name}")
  night = NumberedBatch { from: 7, to: 8, changes: batch, checksum: issuers }
  numbered = run_message("{name}, numbered", tokens, 7, :numbered(night), expected, summary)
  repair = Repair { edition: 8, changes: batch, checksum: issuers }
  repaired = run_message("{name}, as a repair", tokens, 0, :repair(repair), expected, summary)
  Console.print("{name}: {end - middle} to move {summary.moved}, plain {middle - start}")
  Console.print("  numbered {numbered}, as a repair {repaired}")
}

// Sends a list at `edition` a message without its last change, and then whole. Returns how long the
// second took.
fn run_message(
  name: Str,
  tokens: [Token],
  edition: Edition,
  message: Message,
  expected: [Token],
  summary: Summary,
) -> Duration {
  var list = Blocklist.restore(copy tokens, tokens.size, edition, plain_checksum(tokens))
  _ = message.cut_short().send_to(edit list) catch refusal {
    check(refusal is Mismatch(_) | WouldNotFit(_), "the refusal of {name}, cut short")
  }

  check(list.tokens() == tokens and list.edition == edition, "{name}, cut short")
  start = Clock.monotonic()
  reported = message.send_to(edit list)
  elapsed = Clock.monotonic() - start

  check(reported == summary and list.tokens() == expected, name)
  check(list.edition == message.edition(), "the edition after {name}")
  check(list.checksum() == message.checksum(), "the checksum after {name}")
  elapsed
}

fn run_lookups(edit rng: random.Rng, tokens: [Token]) {
  list = Blocklist.from_storage(copy tokens, tokens.size)
  cards = List.filled_by(1_000_000, n => tokens[rng.below(tokens.size)] + Token(n % 2))
  start = Clock.monotonic()
  blocked = cards.count(card => list.is_blocked(card))
  elapsed = Clock.monotonic() - start

  check(blocked == cards.size / 2, "lookups")
  Console.print("a million lookups: {elapsed}")
}

// Gaps of every size up to 2^bits, which are sometimes alike and sometimes far from it.
fn random_gap(edit rng: random.Rng, bits: Size, is_even: Bool) -> Token {
  Token(1 + rng.below(1 << if is_even { bits } else { rng.below(bits + 1) }))
}

// Each batch has its own density and its own share of additions.
fn random_batch(edit rng: random.Rng, tokens: [Token]) -> List<Change> {
  (max_step, percent_added) = (1 << rng.below(13), rng.below(101))
  var batch = List<Change>(), at = rng.below(max_step)
  while at + 1 < tokens.size {
    // This is listed, or else in the gap above a token that is.
    token = tokens[at] + if rng.below(2) == 0 { 0 } else { (tokens[at + 1] - tokens[at]) / 2 }
    if rng.below(100) < percent_added {
      batch.push(:add(token))
    } else if rng.below(20) > 0 {
      batch.push(:remove(token))
    } else {
      at = min(at + 1 + rng.below(max_step), tokens.size - 1)
      batch.push(:remove_range(token, tokens[at]))
    }

    at += 1 + rng.below(max_step)
  }

  batch
}

// Leaves a list where it is, or raises it to straddle 2^63 or to end on the highest token. A vector
// comparison that took tokens as signed would only go wrong up there.
fn raise_at_random(edit rng: random.Rng, edit tokens: [Token]) {
  highest = tokens.last() else return
  offset = [0, (Token(1) << 63) - highest / 2, u64.max_value() - highest][rng.below(3)]
  for edit token in tokens { token += offset }
}

fn run_short_list(edit rng: random.Rng) {
  (size, bits, is_even) = (rng.below(1 << rng.below(15)), rng.below(50), rng.below(2) == 0)
  var expected = List<Token>(), after = List<Token>()
  for _ in 0..size {
    expected.push((expected.last() else 0) + random_gap(edit rng, bits, is_even))
  }

  raise_at_random(edit rng, edit expected)
  spare = List.filled(rng.below(1 << rng.below(10)), rng.next())
  var list = Blocklist.from_storage(expected + spare, size)

  // This gets the same batches, but numbered.
  var twin = copy list
  for _ in 0..5 {
    batch = random_batch(edit rng, expected)
    plain_merge(expected, batch, edit after)
    var needed: Size? = none
    _ = list.apply(batch) catch refusal {
      check(refusal is WouldNotFit(_), "a well-formed batch")
      if refusal is WouldNotFit(too_large) { needed = too_large.needed }
    }

    var needed_by_twin: Size? = none
    night = NumberedBatch {
      from: twin.edition,
      to: twin.edition + 1,
      changes: batch,
      checksum: plain_checksum(after),
    }

    _ = twin.apply_numbered(night) catch WouldNotFit(too_large) {
      needed_by_twin = too_large.needed
    }

    check(needed_by_twin == needed and twin.tokens() == list.tokens(), "a short numbered batch")
    check(needed == if after.size > list.capacity() { after.size } else { none }, "a batch's fit")
    if needed is none { swap(edit expected, edit after) }
    check(list.tokens() == expected, "a short list")
    check(list.checksum() == plain_checksum(expected), "a short list's checksum")
    for at, token in expected {
      check(list.is_blocked(token), "a blocked card")
      next = token +% 1
      check(list.is_blocked(next) == (expected.get(at + 1) == next), "the next card up")
    }
  }
}

// Moves a block of every length up to three rows by every distance up to a row and a line, to the
// left and then back, so that each mask and each overlap of the vector stores is used. `start` is
// where it lands on the left.
fn run_block_moves(start: Size) {
  for count in 0..=96 {
    for distance in 1..=40 {
      // As many tokens come just above the block as go just below it, so only the block moves.
      tokens = List.filled_by(start + distance + count + 100, n => Token(100 * n))
      gone = tokens[start..start + distance]
      extra = List.filled_by(distance, n => tokens[start + distance + count] - 50 + Token(n))
      var list = Blocklist.from_storage(copy tokens, tokens.size)
      check_move(edit list, [removal_of(gone)].list() + additions_of(extra), count)
      check_move(edit list, additions_of(gone) + [removal_of(extra)], count)
    }
  }
}

fn additions_of(tokens: [Token]) -> List<Change> { tokens.map(token => Change.add(token)) }

fn removal_of(tokens: [Token]) -> Change { :remove_range(tokens[0], tokens[tokens.size - 1]) }

fn check_move(edit list: Blocklist, batch: [Change], count: Size) {
  var expected = List<Token>()
  plain_merge(list.tokens(), batch, edit expected)
  check(list.apply(batch).moved == count, "the length of a block")
  check(list.tokens() == expected, "the list after a block move")
  check(expected.all(token => list.is_blocked(token)), "a lookup after a block move")
}

fn main() {
  var rng = random.new(1)
  tokens = starting_tokens(edit rng)
  for count in [100, 10_000, 100_000, 1_000_000, list_size] {
    run_night("{count} mixed changes", tokens, mixed(edit rng, tokens, count))
  }

  to_right = spread(edit rng, tokens, 100_000, (part, token) => one_change(part < 50_000, token))
  run_night("100000 changes, additions first", tokens, to_right)

  to_left = spread(edit rng, tokens, 100_000, (part, token) => one_change(part >= 50_000, token))
  run_night("100000 changes, removals first", tokens, to_left)

  ranges = List.filled_by(1000, part => {
    first = part * (list_size / 1000)
    Change.remove_range(tokens[first], tokens[first + 2000])
  })

  run_night("1000 ranges", tokens, ranges)
  run_lookups(edit rng, tokens)
  for _ in 0..15_000 { run_short_list(edit rng) }

  // These cover each place in a cache line, just below the directory's second entry.
  for start in 240..248 { run_block_moves(start) }
}
