// A packed, sorted list of blocked card tokens, for a terminal whose memory it nearly fills.

pub module

part refusals

// A panic partway through a batch would stop the terminal with its list half merged.
must not panic

import ./batch { adds, is_first_problem, is_well_formed, removes, validate }
import ./checksum { exact_sum, sum_scrambles, wrapped }
import ./lookup { Ruler, is_listed }
import ./merge { merge }
import ./order { is_rising, range_is_slice }
import ./slots { Slots }
import ./trial { checksum_after, size_over_limit }
import ./update { is_update, needs_write, updated }

pub type Token = batch.Token

// `:add(token)`, `:remove(token)` or `:remove_range(first, last)`, which includes both ends.
pub type Change = batch.Change

// `:reversed_range(index)` or `:out_of_order(index)`, for the first bad change in a batch.
pub type Malformed = batch.Malformed

// How many tokens a batch `added` and `removed`, and how many survivors it `moved`.
pub type Summary = merge.Summary

// The `count` of some tokens, and the `sum` of their scrambles.
pub type Checksum = checksum.Checksum

// The issuer's number for a version of its list.
pub type Edition = u64

// The changes that take the issuer's list from one edition to a later one, and the checksum that it
// has afterward. The changes are borrowed, and not copied.
pub data NumberedBatch { from: Edition, to: Edition, changes: [Change], checksum: Checksum }

// The changes that take this terminal's tokens to the issuer's list, and that list's edition and
// checksum. The changes are borrowed, and not copied.
pub data Repair { edition: Edition, changes: [Change], checksum: Checksum }

// The first `size` slots hold the list, and the rest are spare. `sum` is that of its scrambles.
pub type Blocklist {
  slots: Slots,
  ruler: Ruler,
  pub readonly size: Size,
  sum: u64,
  pub readonly edition: Edition,
} where size <= slots.tokens.size
  claim every method except [correct_edition] { @edition >= old @edition }
  claim is_rising(@slots.tokens[..@size])
  claim @sum == wrapped(exact_sum(@slots.tokens[..@size]))
  // A stale ruler would give the right answers, but slowly, so no other claim would notice it.
  claim @ruler == Ruler.new(@slots.keys(@size))

// Makes an empty list. All the memory that it will ever use is reserved here, but a system that
// overcommits may not supply it until a batch first writes there.
pub fn Blocklist.new(capacity: Size) -> Blocklist {
  claim result.size == 0 and result.capacity() == capacity and result.edition == 0

  Blocklist {
    slots: Slots.new(List.filled(capacity, Token(0))),
    ruler: Ruler.flat(),
    size: 0,
    sum: 0,
    edition: 0,
  }
}

// Takes over storage whose first `size` slots hold a list, such as one that was saved. The other
// slots become its room to grow. `size` may come from a damaged file, so it can be any Int. The
// list is at edition 0.
pub fn Blocklist.from_storage(take storage: List<Token>, size: Int) -> Blocklist
    fails BadCount | Unsorted {
  spec loaded = old storage
  spec is_good_count = 0 <= size <= loaded.size
  claim (fails BadCount) == not is_good_count
  claim (fails Unsorted) == (is_good_count and not is_rising(loaded[..size]))
  claim succeeds == (is_good_count and is_rising(loaded[..size]))
  claim if fails BadCount(refusal) { refusal.describes(loaded, size) }
  claim if fails Unsorted(refusal) { refusal.describes(loaded, size) }
  claim if succeeds { result.is_made_from(loaded, size) and result.edition == 0 }

  if size < 0 or size > storage.size { fail BadCount { count: size, storage_size: storage.size } }
  for index in 1..size {
    if storage[index - 1] >= storage[index] { fail Unsorted { index } }
  }

  sum = sum_scrambles(storage[..size])
  slots = Slots.new(storage)
  ruler = Ruler.new(slots.keys(size))
  Blocklist { slots, ruler, size, sum, edition: 0 }
}

// Takes over storage that was saved with its edition and checksum. It's checked as `from_storage`
// checks it, and then the tokens have to have that checksum. A refusal doesn't give the storage
// back, so to keep damaged tokens, start up as recipes/startup.stet does.
pub fn Blocklist.restore(
  take storage: List<Token>,
  size: Int,
  edition: Edition,
  saved: Checksum,
) -> Blocklist fails BadCount | Unsorted | Damaged {
  spec loaded = old storage
  spec is_good_count = 0 <= size <= loaded.size
  claim (fails BadCount) == not is_good_count
  claim (fails Unsorted) == (is_good_count and not is_rising(loaded[..size]))
  claim succeeds == (is_good_count and is_rising(loaded[..size]) and saved.is_of(loaded[..size]))
  claim if fails BadCount(refusal) { refusal.describes(loaded, size) }
  claim if fails Unsorted(refusal) { refusal.describes(loaded, size) }
  claim if fails Damaged { checksum: found } { is_good_count and found.is_of(loaded[..size]) }
  claim if succeeds {
    result.is_made_from(loaded, size) and result.edition == edition
  }

  var list = Blocklist.from_storage(storage, size)
  if list.checksum() != saved { fail Damaged { checksum: list.checksum() } }
  list.edition = edition
  list
}

pub fn Blocklist.capacity(self) -> Size { @slots.tokens.size }

// The blocked tokens in rising order, without a copy.
pub fn Blocklist.tokens(self) -> [Token] { @slots.tokens[..@size] }

// The checksum of the listed tokens. This doesn't go over them.
pub fn Blocklist.checksum(self) -> Checksum {
  claim result.is_of(@tokens())

  Checksum { count: @size, sum: @sum }
}

// The checksum of just the listed tokens from `first` to `last`, which includes both ends. It finds
// them by binary search, and then reads only those.
pub fn Blocklist.range_checksum(self, first: Token, last: Token) -> Checksum fails ReversedRange {
  claim fails == (first > last)
  claim if fails problem { problem == ReversedRange { first, last } }
  claim if succeeds {
    result.is_of(@tokens().filter(token => first <= token <= last))
  }

  claim before sum_scrambles(summed) {
    every token in summed { first <= token <= last }
  }

  claim never panics
  claim never allocates

  if first > last { fail ReversedRange { first, last } }
  start = @tokens().partition_point(token => token < first)
  end = @tokens().partition_point(token => token <= last)
  proof range_is_slice(@tokens(), first, last, start, end)
  Checksum { count: end - start, sum: sum_scrambles(@tokens()[start..end]) }
}

// How many times each slot has been written, by a block move or with an added token.
pub spec fn Blocklist.writes(self) -> [Int] { @slots.snapshot().writes }

// The check at the counter.
pub fn Blocklist.is_blocked(self, token: Token) -> Bool {
  claim result == @tokens().has(token)
  claim never panics
  claim never allocates

  is_listed(@slots, @size, @ruler, token)
}

// Applies a whole batch, or none of it. Each change has to lie wholly above the one before it. Only
// the final size has to fit, so a full list can take additions that the same batch makes room for.
pub fn Blocklist.apply(edit self, changes: [Change]) -> Summary fails Malformed | WouldNotFit {
  spec before = (old self).tokens()
  spec after = updated(before, changes)

  // A batch is refused just if it's malformed or wouldn't fit, and the refusal says how.
  claim (fails Malformed) == not is_well_formed(changes)
  claim if fails Malformed(problem) { is_first_problem(changes, problem) }
  claim (fails WouldNotFit) == (is_well_formed(changes) and after.size > @capacity())
  claim if fails WouldNotFit { needed, capacity } {
    needed == after.size and capacity == @capacity()
  }

  claim if fails { identical(self, old self) }
  claim if succeeds { @is_result_of(before, changes, result) }
  claim if succeeds { @has_only_needed_writes(old self) }
  claim @capacity() == (old self).capacity() and @edition == old @edition

  // No card is unblocked by accident, none is blocked by accident, and no addition is lost. This
  // also says that every listed card that the batch removes is unblocked, which `is_update`
  // doesn't, since it would let an addition of the same card win. The rest is said again without
  // `is_update`, so that a slip there can't hide these harms.
  claim if succeeds {
    (every token in before { @tokens().has(token) != removes(changes, token) })
      and (every token in @tokens() { before.has(token) or adds(changes, token) })
      and every change in changes {
        if change is :add(token) { @tokens().has(token) }
      }
  }

  claim never panics
  claim never allocates
  claim terminates

  additions = validate(changes)
  if size_over_limit(@tokens(), changes, additions, @capacity()) is some(needed) {
    fail WouldNotFit { needed, capacity: @capacity() }
  }

  @merge_in(changes)
}

// Takes the list to the batch's edition, or changes nothing. A batch that goes to the edition that
// the list is already at is a repeat, and only its checksum is compared.
pub fn Blocklist.apply_numbered(edit self, batch: NumberedBatch) -> Summary
    fails BadEditions | Malformed | Old | Gap | WouldNotFit | Mismatch {
  spec before = (old self).tokens()
  spec after = updated(before, batch.changes)
  spec edition = old @edition
  spec is_sound = batch.from < batch.to and is_well_formed(batch.changes)
  spec is_repeat = is_sound and batch.to == edition
  spec is_next = is_sound and batch.from == edition
  spec fits = after.size <= (old self).capacity()

  // The first rule that applies decides.
  claim (fails BadEditions) == (batch.to <= batch.from)
  claim (fails Malformed) == (batch.from < batch.to and not is_well_formed(batch.changes))
  claim (fails Old) == (is_sound and batch.to < edition)
  claim (fails Gap) == (is_sound and batch.to > edition and batch.from != edition)
  claim (fails WouldNotFit) == (is_next and not fits)
  claim succeeds
    == ((is_repeat and batch.checksum.is_of(before))
      or (is_next and fits and batch.checksum.is_of(after)))

  // Each refusal says what the terminal needs to know. Any that the rules above leave is a
  // mismatch.
  claim if fails BadEditions { from, to } { from == batch.from and to == batch.to }
  claim if fails Malformed(problem) { is_first_problem(batch.changes, problem) }
  claim if fails Old { edition: given } { given == edition }
  claim if fails Gap { edition: given } { given == edition }
  claim if fails WouldNotFit { needed, capacity } {
    needed == after.size and capacity == @capacity()
  }

  claim if fails Mismatch { checksum: given } {
    given.is_of(if is_repeat { before } else { after })
  }

  // The list changes only from the edition that the batch was made for, and a batch that's accepted
  // leaves it with the issuer's edition and checksum.
  claim if fails or batch.from != edition { identical(self, old self) }
  claim if succeeds { @edition == batch.to and batch.checksum.is_of(@tokens()) }
  claim if succeeds and is_repeat { result == Summary {} }

  // One that's applied does just what a plain batch would.
  claim if succeeds and is_next { @is_result_of(before, batch.changes, result) }
  claim if succeeds { @has_only_needed_writes(old self) }
  claim @capacity() == (old self).capacity()
  claim never panics
  claim never allocates
  claim terminates

  if batch.to <= batch.from { fail BadEditions { from: batch.from, to: batch.to } }
  _ = validate(batch.changes)
  if batch.to < @edition { fail Old { edition: @edition } }
  if batch.to == @edition {
    if batch.checksum != @checksum() { fail Mismatch { checksum: @checksum() } }
    return Summary {}
  }

  if batch.from != @edition { fail Gap { edition: @edition } }
  @check_outcome(batch.changes, batch.checksum)

  @edition = batch.to
  @merge_in(batch.changes)
}

// Takes the list to the issuer's, or changes nothing. Its changes are applied even if the list is
// already at its edition.
pub fn Blocklist.apply_repair(edit self, repair: Repair) -> Summary
    fails Malformed | WouldNotFit | Mismatch | Old {
  spec before = (old self).tokens()
  spec after = updated(before, repair.changes)
  spec edition = old @edition
  spec is_malformed = not is_well_formed(repair.changes)
  spec fits = after.size <= (old self).capacity()
  spec is_right = not is_malformed and fits and repair.checksum.is_of(after)

  // The first rule that applies decides.
  claim (fails Malformed) == is_malformed
  claim (fails WouldNotFit) == (not is_malformed and not fits)
  claim (fails Mismatch) == (not is_malformed and fits and not repair.checksum.is_of(after))
  claim succeeds == (is_right and repair.edition >= edition)

  // Each refusal says what the terminal needs to know. Any that the rules above leave is old.
  claim if fails Malformed(problem) { is_first_problem(repair.changes, problem) }
  claim if fails WouldNotFit { needed, capacity } {
    needed == after.size and capacity == @capacity()
  }

  claim if fails Mismatch { checksum: given } { given.is_of(after) }
  claim if fails Old { edition: given } { given == edition }

  // The list either stays as it was, or has the issuer's edition and checksum.
  claim if fails { identical(self, old self) }
  claim if succeeds {
    @edition == repair.edition and repair.checksum.is_of(@tokens())
  }

  // One that's applied does just what a plain batch would.
  claim if succeeds { @is_result_of(before, repair.changes, result) }
  claim if succeeds { @has_only_needed_writes(old self) }
  claim @capacity() == (old self).capacity()
  claim never panics
  claim never allocates
  claim terminates

  _ = validate(repair.changes)
  @check_outcome(repair.changes, repair.checksum)

  // A repair that comes late could unblock a card that was stolen since.
  if repair.edition < @edition { fail Old { edition: @edition } }

  @edition = repair.edition
  @merge_in(repair.changes)
}

// Puts the list at any edition, and changes nothing else. This is the only way that an edition goes
// down, and one that's too low lets late batches in again.
pub fn Blocklist.correct_edition(edit self, edition: Edition) {
  claim identical(self, Blocklist { ..old self, edition })
  claim never panics
  claim never allocates

  @edition = edition
}

// Fails unless the list that the changes would leave fits, and has the issuer's checksum.
fn Blocklist.check_outcome(self, changes: [Change], issuers: Checksum)
    fails WouldNotFit | Mismatch {
  proved require is_well_formed(changes)

  foreseen = checksum_after(@tokens(), @sum, changes)
  if foreseen.count > @capacity() {
    fail WouldNotFit { needed: foreseen.count, capacity: @capacity() }
  }

  if foreseen != issuers { fail Mismatch { checksum: foreseen } }
}

// Applies changes that have passed their checks.
fn Blocklist.merge_in(edit self, changes: [Change]) -> Summary {
  proved require is_well_formed(changes), updated(@tokens(), changes).size <= @capacity()

  summary = merge(edit @slots, @size, edit @sum, changes)
  @size += summary.added - summary.removed
  @ruler = Ruler.new(@slots.keys(@size))
  summary
}

// The list has the storage's first `size` tokens, and all of its slots.
spec fn Blocklist.is_made_from(self, storage: [Token], size: Int) -> Bool {
  0 <= size <= storage.size and @tokens() == storage[..size] and @capacity() == storage.size
}

// The list is what these changes make of the tokens `before`, and the summary's counts are right.
spec fn Blocklist.is_result_of(self, before: [Token], changes: [Change], summary: Summary) -> Bool {
  @tokens() == updated(before, changes)
    and is_update(before, changes, @tokens())
    and summary.describes(before, @tokens())
}

// Since `earlier`, a slot has been written once if it needed a different token, and otherwise
// never. That one write leaves its final token there, so no survivor has moved twice.
spec fn Blocklist.has_only_needed_writes(self, earlier: Blocklist) -> Bool {
  @capacity() == earlier.capacity() and every slot in 0..@capacity() {
    @writes()[slot] == earlier.writes()[slot] + Int(needs_write(earlier.tokens(), @tokens(), slot))
  }
}
