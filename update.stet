// What a batch should do to a list, in the terms that the claims use. None of this is built.

import ./batch { Change, Token, adds, is_well_formed, removes }
import ./order { is_rising, place }

// A card is blocked exactly if the batch added it, or it was blocked before and the batch didn't
// remove it. The list is sorted, with no token twice.
pub spec fn is_update(before: [Token], batch: [Change], after: [Token]) -> Bool {
  is_rising(after) and every token: Token {
    after.has(token) == (adds(batch, token) or (before.has(token) and not removes(batch, token)))
  }
}

// The list that a batch should leave, given all the room that it needs.
pub spec fn updated(tokens: [Token], batch: [Change]) -> [Token] {
  opaque

  claim if is_rising(tokens) and is_well_formed(batch) { is_update(tokens, batch, result) }

  change = batch.last() else return tokens
  changed(updated(tokens, batch[..batch.size - 1]), change)
}

spec fn changed(tokens: [Token], change: Change) -> [Token] {
  opaque

  claim if is_rising(tokens) and change.first() <= change.last() {
    is_update(tokens, [change], result)
  }

  below = tokens[..place(tokens, change.first())]
  above = tokens[place(tokens, change.last() + 1)..]
  if change is :add(token) { below + [token] + above } else { below + above }
}

// The slot is part of the new list, and the old list didn't have the right token in it.
pub spec fn needs_write(before: [Token], after: [Token], slot: Int) -> Bool {
  0 <= slot < after.size and (slot >= before.size or before[slot] != after[slot])
}

// How many of the new list's first `end` tokens weren't in the old one.
pub spec fn count_added(before: [Token], after: [Token], end: Int) -> Int {
  range_list(0, end).count(slot => after.get(slot) is some(token) and not before.has(token))
}

// How many of the new list's first `end` tokens are in the slot that they were in before.
pub spec fn count_unmoved(before: [Token], after: [Token], end: Int) -> Int {
  range_list(0, end).count(slot => not needs_write(before, after, slot))
}

// A list that a batch has been applied to is already what the batch asks for.
pub proof fn repeat_changes_nothing(tokens: [Token], batch: [Change]) {
  require is_rising(tokens), is_well_formed(batch)
  claim updated(updated(tokens, batch), batch) == updated(tokens, batch)

  once = updated(tokens, batch)
  same_members_sorted(updated(once, batch), once, (a, b) => a < b)
}
