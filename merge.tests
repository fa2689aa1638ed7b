import random
import ./cache { row_size }
import ./model
import ./trial { checksum_after, size_over_limit }

type Write = token(Token, Size) | block(Size, Size, Size)

// Storage that records each write that isn't empty.
type Recorder { slots: List<Token>, writes: List<Write> = [] }

Recorder is Storage {
  fn contents(self) -> [Token] { @slots }

  // Only proofs read this, and they aren't about a Recorder.
  spec fn snapshot(self) -> Snapshot { Snapshot { tokens: @slots, writes: [] } }

  fn put(edit self, at: Size, token: Token, count: Size) {
    if count == 0 { return }
    @slots[at] = token
    @writes.push(:token(token, at))
  }

  fn move_block(edit self, from: Size, to: Size, count: Size) {
    @slots.copy_items(from, to, count)
    if count > 0 { @writes.push(:block(from, to, count)) }
  }
}

// Merges a batch in storage with no slot to spare, checks the outcome and every write against the
// plain version, and returns the writes. It checks that both trial runs foresee that outcome too.
fn checked_merge(before: [Token], batch: [Change]) -> List<Write> {
  after = model.updated(before, batch)
  additions = batch.count(change => change is :add(_))
  expect size_over_limit(before, batch, additions, after.size) is none
  if after.size > 0 {
    expect size_over_limit(before, batch, additions, after.size - 1) == after.size
  }

  var storage = Recorder { slots: copy before }
  storage.slots.grow_to(after.size, 0)
  var sum = model.checksum_of(before).sum
  foreseen = checksum_after(before, sum, batch)
  summary = merge(edit storage, before.size, edit sum, batch)
  expect storage.slots[..after.size] == after
  checksum = model.checksum_of(after)
  expect sum == checksum.sum and foreseen == checksum

  var times_written = List.filled(storage.slots.size, 0), moved = 0
  for write in storage.writes {
    match write {
      :token(token, at) => {
        expect not before.has(token)
        times_written[at] += 1
      }
      :block(from, to, count) => {
        // A block goes straight from its first place to its last.
        expect before[from..from + count] == after[to..to + count]
        for at in to..to + count { times_written[at] += 1 }
        moved += count
      }
    }
  }

  // A slot is written once if it needs a different token, and otherwise never.
  for at, times in times_written {
    expect times == Int(at < after.size and before.get(at) != after[at])
  }

  survivors = Set.of(before).intersection(Set.of(after)).size
  expect summary
    == Summary { added: after.size - survivors, removed: before.size - survivors, moved }

  // The same batch again writes nothing.
  writes = storage.writes.take()
  expect merge(edit storage, after.size, edit sum, batch) == Summary {}
  expect storage.writes.is_empty() and sum == checksum.sum
  writes
}

test "stretches that shift left move from the bottom up" {
  writes = checked_merge([10, 20, 30, 40, 50, 60], [:remove(10), :remove(40)])
  expect writes == [:block(1, 0, 2), :block(4, 2, 2)]
}

test "stretches that shift right move from the top down" {
  writes = checked_merge([10, 20, 30, 40], [:add(5), :add(25)])
  expect writes == [:block(2, 4, 2), :token(25, 3), :block(0, 1, 2), :token(5, 0)]
}

test "a stretch whose shifts cancel out stays where it is" {
  writes = checked_merge([10, 20, 30, 40, 50, 60], [:add(5), :remove(20), :remove(50), :add(70)])
  expect writes == [:block(0, 1, 1), :token(5, 0), :block(5, 4, 1), :token(70, 5)]
}

test "changes that do nothing don't split a block" {
  idle: List<Change> = [:add(30), :remove(35), :remove_range(41, 49)]
  tokens: List<Token> = [10, 20, 30, 40, 50]
  expect checked_merge(tokens, [Change.remove(10)].list() + idle) == [:block(1, 0, 4)]
  expect checked_merge(tokens, [Change.add(5)].list() + idle) == [:block(0, 1, 5), :token(5, 0)]
}

test "one range can turn a shift to the right into a shift to the left" {
  writes = checked_merge([10, 20, 30, 40, 50], [:add(5), :remove_range(20, 40)])
  expect writes == [:block(0, 1, 1), :token(5, 0), :block(4, 2, 1)]
}

test "the lowest and highest tokens are like any others" {
  highest = u64.max_value()
  _ = checked_merge([5], [:add(0), :add(highest)])
  _ = checked_merge([0, 5, highest], [:remove(0), :remove(highest)])
  _ = checked_merge([0, 5, highest], [:remove_range(0, highest)])
  _ = checked_merge([5, highest], [:add(0), :add(1), :add(2), :remove_range(6, highest)])
}

// Every well-formed batch over the tokens in from..limit.
fn all_batches(from: Token, limit: Token) -> List<List<Change>> {
  if from == limit { return [[]] }
  var batches = all_batches(from + 1, limit), heads: List<Change> = [:add(from), :remove(from)]
  for last in from..limit { heads.push(:remove_range(from, last)) }
  for head in heads {
    for rest in all_batches(head.last() + 1, limit) { batches.push([head].list() + rest) }
  }

  batches
}

test "every batch on every list, in a world of five tokens" {
  set_time_limit(120s)
  batches = all_batches(0, 5)
  for members in 0..32 {
    tokens = [Token(0), 1, 2, 3, 4].filter(token => ((members >> Int(token)) & 1) == 1)
    for batch in batches { _ = checked_merge(tokens, batch) }
  }
}

// A search only takes its strides where it has a row or more to go through. So here the world has a
// row above it and more than one below, where it straddles the edge of a line or of a stride. With
// a gap, its tokens have others between them, which only a range can remove.
test "every batch on every list, in a world of five tokens inside a long list" {
  set_time_limit(120s)
  (below, gap) = each((row_size + 6, 0), (3 * row_size - 2, 0), (row_size, row_size / 2))
  world = List.filled_by(5, n => Token(below + n * (gap + 1)))
  all = List.filled_by(Int(world[4]) + 1 + row_size, n => Token(n))
  batches = all_batches(0, 5).map(batch => batch.map(change => renamed(change, world)))
  members = each(0..32)
  tokens =
    all.filter(token => if world.find(token) is some(n) { (members >> n) & 1 == 1 } else { true })
  for batch in batches { _ = checked_merge(tokens, batch) }
}

fn renamed(change: Change, world: [Token]) -> Change {
  match change {
    :add(n) => :add(world[Int(n)])
    :remove(n) => :remove(world[Int(n)])
    :remove_range(first, last) => :remove_range(world[Int(first)], world[Int(last)])
  }
}

test "random batches on longer lists" (seed: u64) {
  var rng = random.new(seed)
  percent = rng.below(101)
  tokens = model.random_tokens(edit rng, 400, percent)
  _ = checked_merge(tokens, model.random_batch(edit rng, 400))
}
