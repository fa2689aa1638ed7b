// Lines up a list with what a batch should make of it, for the proof of the merge. None of this is
// built.
//
// A change has a place in the old list and a place in the new one. Between one change and the next,
// the two lists hold the same tokens, and that's the stretch that the merge has to move.

import ./batch { Change, Token, count_additions, is_well_formed }
import ./order { is_rising, place }
import ./update { is_update, updated }

pub spec data Plan { before: List<Token>, batch: List<Change>, after: List<Token> }

pub spec fn Plan.is_valid(self) -> Bool {
  opaque

  is_rising(@before) and is_well_formed(@batch) and is_update(@before, @batch, @after)
}

pub spec fn plan_for(tokens: [Token], batch: [Change]) -> Plan {
  claim if is_rising(tokens) and is_well_formed(batch) { result.is_valid() }

  Plan { before: tokens, batch, after: updated(tokens, batch) }
}

// The lowest token of the change at `index`. Past the last change, it's above every token.
pub spec fn Plan.bound(self, index: Int) -> Int {
  if 0 <= index < @batch.size { @batch[index].first() } else { 1 << 64 }
}

pub spec fn Plan.source(self, index: Int) -> Int { place(@before, @bound(index)) }

pub spec fn Plan.target(self, index: Int) -> Int { place(@after, @bound(index)) }

// The old list's tokens in from..from + count are the new list's at `to`.
pub spec fn Plan.has_stretch(self, from: Int, to: Int, count: Int) -> Bool {
  0 <= min(from, to)
    and 0 <= count
    and from + count <= @before.size
    and to + count <= @after.size
    and every i in to..to + count { @after[i] == @before[i - to + from] }
}

pub proof fn next_place(tokens: [Token], token: Token) {
  require is_rising(tokens)
  claim place(tokens, token + 1) == place(tokens, token) + Int(tokens.has(token))
  claim if tokens.has(token) { tokens[place(tokens, token)] == token }
}

// Where two sorted lists have the same members, they have them in the same order.
proof fn same_between(plan: Plan, low: Int, high: Int) {
  require is_rising(plan.before), is_rising(plan.after), 0 <= low <= high <= 1 << 64
  require every token: Token {
    if low <= token < high { plan.before.has(token) == plan.after.has(token) }
  }

  decreases high - low

  spec count = place(plan.before, high) - place(plan.before, low)
  claim count == place(plan.after, high) - place(plan.after, low)
  claim plan.has_stretch(place(plan.before, low), place(plan.after, low), count)

  if low < high {
    same_between(plan, low, high - 1)
    next_place(plan.before, Token(high - 1))
    next_place(plan.after, Token(high - 1))
  }
}

// Below the first change, the lists are the same, and they both end after the last stretch.
pub proof fn plan_ends(plan: Plan) {
  require plan.is_valid()
  claim is_rising(plan.before), is_rising(plan.after)
  claim plan.source(0) == plan.target(0), plan.has_stretch(0, 0, plan.source(0))
  claim plan.source(plan.batch.size) == plan.before.size
  claim plan.target(plan.batch.size) == plan.after.size

  same_between(plan, 0, plan.bound(0))
}

// A change leaves just its own token, if it's an addition, and a stretch runs from it to the next.
pub proof fn plan_step(plan: Plan, index: Int) {
  require plan.is_valid(), 0 <= index < plan.batch.size

  spec change = plan.batch[index]
  spec from = place(plan.before, change.last() + 1)
  spec to = place(plan.after, change.last() + 1)
  claim change.first() <= change.last() < plan.bound(index + 1)
  claim plan.source(index) <= from
  claim to == plan.target(index) + Int(change is :add(_))
  claim if change is :add(token) { plan.after[plan.target(index)] == token }
  claim plan.source(index + 1) - from == plan.target(index + 1) - to
  claim plan.has_stretch(from, to, plan.source(index + 1) - from)

  same_between(plan, change.last() + 1, plan.bound(index + 1))
  next_place(plan.before, change.first())
  next_place(plan.after, change.first())
}

// From any change on, the list grows by no more than the additions that are left.
pub proof fn growth_is_limited(plan: Plan, index: Int) {
  require plan.is_valid(), 0 <= index <= plan.batch.size
  decreases plan.batch.size - index
  claim plan.after.size - plan.target(index)
    <= plan.before.size - plan.source(index) + count_additions(plan.batch[index..])

  plan_ends(plan)
  if index < plan.batch.size {
    plan_step(plan, index)
    growth_is_limited(plan, index + 1)
  }
}
