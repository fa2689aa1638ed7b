// Lines up a list with what a batch should make of it, for the proof of the merge. None of this is
// built.
//
// A change has a place in the old list and a place in the new one. Between one change and the next,
// the two lists hold the same tokens, and that's the stretch that the merge has to move.

import ./batch { Change, Token, count_additions, is_well_formed }
import ./checksum { exact_sum, scramble, sum_splits }
import ./order { is_rising, place }
import ./search { can_locate }
import ./update { count_added, count_unmoved, is_update, needs_write, updated }

pub spec data Plan { before: List<Token>, batch: List<Change>, after: List<Token> }

pub spec fn Plan.is_valid(self) -> Bool {
  opaque

  is_rising(@before) and is_well_formed(@batch) and is_update(@before, @batch, @after)
}

pub spec fn plan_for(tokens: [Token], batch: [Change]) -> Plan {
  claim if is_rising(tokens) and is_well_formed(batch) { result.is_valid() }

  Plan { before: tokens, batch, after: updated(tokens, batch) }
}

// The lowest token of the change at `index`. Past the last change, it's above every token.
pub spec fn Plan.bound(self, index: Int) -> Int {
  if 0 <= index < @batch.size { @batch[index].first() } else { 1 << 64 }
}

pub spec fn Plan.source(self, index: Int) -> Int { place(@before, @bound(index)) }

pub spec fn Plan.target(self, index: Int) -> Int { place(@after, @bound(index)) }

// The old list's tokens in from..from + count are the new list's at `to`.
pub spec fn Plan.has_stretch(self, from: Int, to: Int, count: Int) -> Bool {
  0 <= min(from, to)
    and 0 <= count
    and from + count <= @before.size
    and to + count <= @after.size
    and every i in to..to + count { @after[i] == @before[i - to + from] }
}

pub spec fn Plan.added(self, end: Int) -> Int { count_added(@before, @after, end) }

pub spec fn Plan.unmoved(self, end: Int) -> Int { count_unmoved(@before, @after, end) }

// The sum of the list's scrambles once the changes before `index` have been made.
pub spec fn Plan.sum(self, index: Int) -> Int {
  opaque

  exact_sum(@after[..@target(index)]) + exact_sum(@before[@source(index)..])
}

// What each slot of the storage holds, and how many times it has been written.
pub spec data Snapshot { tokens: List<Token>, writes: List<Int> }

// The slots in start..end now have their final tokens, and each was written once if it needed that.
// The rest haven't been touched since `earlier`.
pub spec fn Plan.has_filled(self, now: Snapshot, earlier: Snapshot, start: Int, end: Int) -> Bool {
  spec size = earlier.tokens.size
  now.tokens.size == size
    and now.writes.size == size
    and earlier.writes.size == size
    and 0 <= start <= end <= @after.size <= size
    and (every i in 0..size {
      now.tokens[i] == if start <= i < end { @after[i] } else { earlier.tokens[i] }
    })
    and every i in 0..size {
      now.writes[i] == earlier.writes[i] + Int(start <= i < end and needs_write(@before, @after, i))
    }
}

// The stretch before the change at `start` stays, and each one from there to `end` shifts right.
pub spec fn Plan.is_run(self, start: Int, end: Int) -> Bool {
  0 <= start < end <= @batch.size
    and @source(start) == @target(start)
    and every index in start + 1..end + 1 { @source(index) < @target(index) }
}

proof fn next_place(tokens: [Token], token: Token) {
  require is_rising(tokens)
  claim place(tokens, token + 1) == place(tokens, token) + Int(tokens.has(token))
  claim if tokens.has(token) { tokens[place(tokens, token)] == token }
}

// Where two sorted lists have the same members, they have them in the same order.
proof fn same_between(plan: Plan, low: Int, high: Int) {
  require is_rising(plan.before), is_rising(plan.after), 0 <= low <= high <= 1 << 64
  require every token: Token {
    if low <= token < high { plan.before.has(token) == plan.after.has(token) }
  }

  decreases high - low

  spec count = place(plan.before, high) - place(plan.before, low)
  claim count == place(plan.after, high) - place(plan.after, low)
  claim plan.has_stretch(place(plan.before, low), place(plan.after, low), count)

  if low < high {
    same_between(plan, low, high - 1)
    next_place(plan.before, Token(high - 1))
    next_place(plan.after, Token(high - 1))
  }
}

// Below the first change, the lists are the same, and they both end after the last stretch.
pub proof fn plan_ends(plan: Plan) {
  require plan.is_valid()
  claim is_rising(plan.before), is_rising(plan.after)
  claim plan.source(0) == plan.target(0), plan.has_stretch(0, 0, plan.source(0))
  claim plan.source(plan.batch.size) == plan.before.size
  claim plan.target(plan.batch.size) == plan.after.size

  same_between(plan, 0, plan.bound(0))
}

// A change leaves just its own token, if it's an addition, and a stretch runs from it to the next.
pub proof fn plan_step(plan: Plan, index: Int) {
  require plan.is_valid(), 0 <= index < plan.batch.size

  spec change = plan.batch[index]
  spec from = place(plan.before, change.last() + 1)
  spec to = place(plan.after, change.last() + 1)
  claim change.first() <= change.last() < plan.bound(index + 1)
  claim plan.source(index) <= from
  claim to == plan.target(index) + Int(change is :add(_))
  claim if change is :add(token) { plan.after[plan.target(index)] == token }
  claim plan.source(index + 1) - from == plan.target(index + 1) - to
  claim plan.has_stretch(from, to, plan.source(index + 1) - from)

  same_between(plan, change.last() + 1, plan.bound(index + 1))
  next_place(plan.after, change.first())
}

// From any change on, the list grows by no more than the additions that are left.
pub proof fn growth_is_limited(plan: Plan, index: Int) {
  require plan.is_valid(), 0 <= index <= plan.batch.size
  decreases plan.batch.size - index
  claim plan.after.size - plan.target(index)
    <= plan.before.size - plan.source(index) + count_additions(plan.batch[index..])

  if index < plan.batch.size {
    plan_step(plan, index)
    growth_is_limited(plan, index + 1)
  }
}

// The sum starts as the old list's, and ends as the new one's.
pub proof fn sum_ends(plan: Plan) {
  require plan.is_valid()
  claim plan.sum(0) == exact_sum(plan.before), plan.sum(plan.batch.size) == exact_sum(plan.after)

  plan_ends(plan)
  prove plan.after[..plan.target(0)] == plan.before[..plan.source(0)]
}

// A change takes out the scrambles of the listed tokens that it names, and an addition puts its own
// in. The stretch that follows it is the same in both lists.
pub proof fn sum_step(plan: Plan, index: Int) {
  require plan.is_valid(), 0 <= index < plan.batch.size

  spec change = plan.batch[index]
  spec from = place(plan.before, change.last() + 1)
  spec to = place(plan.after, change.last() + 1)
  claim plan.source(index) <= from
  claim plan.sum(index + 1)
    == plan.sum(index)
      - exact_sum(plan.before[plan.source(index)..from])
      + if change is :add(token) { Int(scramble(token)) } else { 0 }

  plan_step(plan, index)
  prove plan.after[to..plan.target(index + 1)] == plan.before[from..plan.source(index + 1)]
  prove exact_sum(plan.after[plan.target(index)..to])
    == if change is :add(token) { Int(scramble(token)) } else { 0 }
  sum_splits(plan.after, plan.target(index), to)
  sum_splits(plan.after, to, plan.target(index + 1))
  sum_splits(plan.before, plan.source(index), from)
  sum_splits(plan.before, from, plan.source(index + 1))
}

// A search for a change isn't misled by slots that already have their final tokens, so long as
// they're clear of its places in both lists.
pub proof fn search_is_safe(plan: Plan, index: Int, slots: [Token]) {
  require plan.is_valid(), 0 <= index < plan.batch.size

  spec change = plan.batch[index]
  spec from = place(plan.before, change.last() + 1)
  spec to = place(plan.after, change.last() + 1)

  require from <= slots.size <= plan.before.size
  require every i in 0..slots.size {
    slots[i] == plan.before[i]
      or (i < plan.after.size
        and slots[i] == plan.after[i]
        and (i < min(plan.source(index), plan.target(index)) or i >= max(from, to)))
  }

  claim can_locate(slots, change)
  claim place(slots, change.first()) == plan.source(index), place(slots, change.last() + 1) == from

  next_place(plan.before, change.first())

  // Each slot is on the same side of the change as it was in the old list.
  prove every i in 0..slots.size { (slots[i] < change.first()) == (i < plan.source(index)) }
}

// A stretch has no new tokens. Either all of its tokens stay where they are, or none does.
pub proof fn count_stretch(plan: Plan, from: Int, to: Int, count: Int) {
  require is_rising(plan.before), plan.has_stretch(from, to, count)
  decreases count
  claim plan.added(to + count) == plan.added(to)
  claim plan.unmoved(to + count) == plan.unmoved(to) + if from == to { count } else { 0 }

  if count > 0 { count_stretch(plan, from, to, count - 1) }
}

// An addition that isn't listed yet is one new token.
pub proof fn count_insertion(plan: Plan, index: Int) {
  require plan.is_valid(), 0 <= index < plan.batch.size

  spec at = plan.target(index)
  claim if plan.batch[index] is :add(token)
      and place(plan.before, token + 1) == plan.source(index) {
    plan.added(at + 1) == plan.added(at) + 1 and plan.unmoved(at + 1) == plan.unmoved(at)
  }

  plan_step(plan, index)
}
