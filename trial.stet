// Two trial runs of a batch, which find what a merge would leave without writing anything. A batch
// is refused by these, so that a merge never has to be undone.
//
// A numbered batch or a repair needs `checksum_after`, which has to go through every change and
// read every token that's removed. Its count would also show whether a plain batch fits, but speed
// needs both: `size_over_limit` scrambles nothing, and stops as soon as it's sure of the fit, often
// before its first search.

import ./batch { Change, Token, change_after, count_additions, is_well_formed }
import ./checksum { Checksum, exact_sum, wrapped }
import ./merge { sum_gained }
import ./order { is_rising }
import ./plan { growth_is_limited, plan_ends, plan_for, plan_step, sum_ends, sum_step }
import ./search { goes_on_up, locate_forward }
import ./update { updated }

// The size that a list would have after a well-formed batch, if that's more than `limit`.
internal simd fn size_over_limit(
  tokens: [Token],
  batch: [Change],
  additions: Size,
  limit: Size,
) -> Size? {
  proved require is_rising(tokens), is_well_formed(batch), additions == count_additions(batch)
  spec needed = updated(tokens, batch).size
  claim if needed > limit { result is some(size) and size == needed } else { result is none }
  claim before locate_forward(_, from, _) { goes_on_up(from) }
  claim never panics

  spec plan = plan_for(tokens, batch)
  proof plan_ends(plan)

  // This starts as if every addition were new and nothing were removed, and each search can only
  // lower it. So they stop as soon as it's low enough, which may be before the first.
  var size = tokens.size + additions
  if size <= limit { return none }
  if batch.is_empty() { return size }
  var change = batch[0], searched = 0
  for index in 0..batch.size {
    invariant if index < batch.size { change == batch[index] }
    invariant 0 <= searched <= plan.source(index) and size > limit
    invariant size
      == tokens.size + plan.target(index) - plan.source(index) + count_additions(batch[index..])

    proof plan_step(plan, index)
    proof growth_is_limited(plan, index + 1)
    splice = locate_forward(tokens, searched, change)
    searched = splice.resume
    size += splice.growth() - Int(change is :add(_))
    prove count_additions(batch[index..])
      == Int(change is :add(_)) + count_additions(batch[index + 1..])

    // This is why it's safe to stop early.
    prove size >= needed
    if size <= limit { return none }
    change = change_after(batch, index)
  }

  size
}

// The checksum that a list would have after a well-formed batch, given the `sum` that it has now.
internal simd fn checksum_after(tokens: [Token], sum: u64, batch: [Change]) -> Checksum {
  proved require is_rising(tokens), is_well_formed(batch), sum == wrapped(exact_sum(tokens))
  claim result.is_of(updated(tokens, batch))
  claim before locate_forward(_, from, _) { goes_on_up(from) }
  claim never panics

  spec plan = plan_for(tokens, batch)
  proof plan_ends(plan)
  proof sum_ends(plan)

  var after = Checksum { count: tokens.size, sum }
  if batch.is_empty() { return after }
  var change = batch[0], searched = 0
  for index in 0..batch.size {
    invariant if index < batch.size { change == batch[index] }
    invariant 0 <= searched <= plan.source(index)
    invariant goes_on_up(searched)
    invariant after.count == tokens.size + plan.target(index) - plan.source(index)
    invariant after.count <= tokens.size + index
    invariant after.sum == wrapped(plan.sum(index))

    proof plan_step(plan, index)
    proof sum_step(plan, index)
    splice = locate_forward(tokens, searched, change)
    searched = splice.resume
    after.count += splice.growth()
    after.sum +%= sum_gained(tokens, change, splice)
    change = change_after(batch, index)
  }

  after
}
