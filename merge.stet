// Merges a batch into a sorted list in place, with no scratch memory.
//
// The changes cut the surviving tokens into stretches. A stretch shifts by the number of tokens
// added before it, less the number removed:
//
//   before   a b X c d e f g h        X is removed, and 1, 2 and 3 are added.
//   after    a b c d 1 2 e f 3 g h    ab stays, cd shifts left, and ef and gh shift right.
//
// The merge walks up the list. A stretch that shifts left lands on slots that have been read, so it
// moves at once, and one that doesn't shift is skipped. One that shifts right would land on slots
// that haven't been read, so it waits, along with those that follow it, until removals cancel the
// shift or the list ends. That run of stretches is then moved from its top down.
//
// A merge can't fail. Whether a batch should be merged at all is settled first, in trial.stet.

import ./batch { Change, Token, change_after, change_before, is_well_formed }
import ./checksum { exact_sum, scramble, sum_scrambles, wrapped }
import ./order { is_rising, place }
import ./plan {
  Plan, Snapshot, count_insertion, count_stretch, plan_ends, plan_for, plan_step, search_is_safe,
  sum_ends, sum_step,
}
import ./search { Splice, can_locate, goes_on_down, goes_on_up, locate_backward, locate_forward }
import ./update { count_added, count_unmoved, updated }

// Every write of a merge goes through this, so that tests can watch each one and proofs can count
// them.
internal trait Storage {
  contents(self) -> [Token]
  spec snapshot(self) -> Snapshot

  // Writes the token if `count` is 1, and nothing if it's 0.
  put(edit self, at: Size, token: Token, count: Size)
    proved require count <= 1, at + count <= @contents().size

  // The block's old and new places may overlap.
  move_block(edit self, from: Size, to: Size, count: Size)
    proved require max(from, to) + count <= @contents().size
}

// How many tokens a batch added and removed, and how many survivors it had to move.
pub data Summary { added: Size = 0, removed: Size = 0, moved: Size = 0 }

// Each token of the new list was added, was moved or stayed, and the old list's others were
// removed.
pub spec fn Summary.describes(self, before: [Token], after: [Token]) -> Bool {
  @added == count_added(before, after, after.size)
    and @moved == after.size - @added - count_unmoved(before, after, after.size)
    and @removed == before.size - (after.size - @added)
}

// What a splice adds to the sum of a list's scrambles, modulo 2^64. It reads the tokens that a
// range removes, and doesn't branch on whether any other change adds or removes.
internal inline fn sum_gained(tokens: [Token], change: Change, splice: Splice) -> u64 {
  proved require can_locate(tokens, change), splice.is_for(tokens, change)
  spec named = tokens[splice.start..place(tokens, change.last() + 1)]
  claim result
    == wrapped((if change is :add(token) { Int(scramble(token)) } else { 0 }) - exact_sum(named))

  if change is :remove_range(_, _) { return 0 -% sum_scrambles(tokens[splice.start..splice.end]) }
  scramble(change.first()) *% u64.wrap(splice.growth())
}

// The batch has to be well formed, and the merged list has to fit in the storage. `sum` is that of
// the list's scrambles, and is kept up to date.
internal simd fn merge<S: Storage>(
  edit storage: S,
  size: Size,
  edit sum: u64,
  batch: [Change],
) -> Summary {
  require size <= storage.contents().size
  spec plan = plan_for((old storage).contents()[..size], batch)
  proved require is_rising(storage.contents()[..size]), is_well_formed(batch)
  proved require updated(storage.contents()[..size], batch).size <= storage.contents().size
  proved require sum == wrapped(exact_sum(storage.contents()[..size]))
  claim plan.has_filled(storage.snapshot(), (old storage).snapshot(), 0, plan.after.size)
  claim result.describes(plan.before, plan.after)
  claim sum == wrapped(exact_sum(plan.after))
  claim before locate_forward(_, from, _) { goes_on_up(from) }
  claim never panics

  proof plan_ends(plan)
  proof sum_ends(plan)
  if batch.is_empty() { return Summary {} }

  // The current stretch starts at `source`, and belongs at `target`.
  var source = 0, target = 0, searched = 0

  // While target > source, a run is waiting, which began at this change.
  var run_start = 0

  var change = batch[0], added = 0, unmoved = 0
  for index in 0..batch.size {
    invariant if index < batch.size { change == batch[index] }
    invariant 0 <= searched <= plan.source(index)
    invariant goes_on_up(searched)
    invariant target - source == plan.target(index) - plan.source(index)
    invariant plan.has_stretch(source, target, plan.source(index) - source)
    invariant if target > source {
      plan.is_run(run_start, index) and plan.source(run_start) <= source
    }

    invariant plan.has_filled(
      storage.snapshot(),
      (old storage).snapshot(),
      0,
      if target > source { plan.target(run_start) } else { target },
    )
    invariant 0 <= added <= index and 0 <= unmoved <= target - added <= source
    invariant added == plan.added(target) and unmoved == plan.unmoved(target)
    invariant sum == wrapped(plan.sum(index))

    proof plan_step(plan, index)
    proof sum_step(plan, index)
    proof count_stretch(plan, source, target, plan.source(index) - source)
    proof count_insertion(plan, index)
    proof search_is_safe(plan, index, storage.contents()[..size])
    splice = locate_forward(storage.contents()[..size], searched, change)
    searched = splice.resume
    if not splice.does_nothing() {
      // This comes first, since a move may land on the tokens that are removed.
      sum +%= sum_gained(storage.contents()[..size], change, splice)

      length = splice.start - source
      if target < source {
        storage.move_block(source, target, length)
        storage.put(target + length, change.first(), splice.inserted)
      } else if target == source {
        // This stretch stays. If the change is an addition, a run begins with it.
        unmoved += length
        run_start = index
      } else if target + length <= splice.end {
        // This removal cancels the waiting run's shift.
        shift_right(
          edit storage,
          batch[run_start..index],
          splice.start,
          target + length,
          proof_only(plan),
          proof_only(run_start),
        )
      }

      added += splice.inserted
      target += length + splice.inserted
      source = splice.end
    }

    change = change_after(batch, index)
  }

  length = size - source
  proof count_stretch(plan, source, target, length)
  if target < source { storage.move_block(source, target, length) }
  if target == source { unmoved += length }
  if target > source {
    shift_right(
      edit storage,
      batch[run_start..],
      size,
      target + length,
      proof_only(plan),
      proof_only(run_start),
    )
  }

  survivors = target + length - added
  Summary { added, removed: size - survivors, moved: survivors - unmoved }
}

// Applies a run's changes to the tokens below `end`, from the top down, so that they end at
// `target_end`. Their places are found again, since there's no memory to keep them in.
simd fn shift_right<S: Storage>(
  edit storage: S,
  run: [Change],
  end: Size,
  target_end: Size,
  plan: ProofOnly<Plan>,
  first: ProofOnly<Int>,
) {
  proved require plan.is_valid(), plan.is_run(first, first + run.size)
  proved require run == plan.batch[first..first + run.size]
  proved require end == plan.source(first + run.size), target_end == plan.target(first + run.size)
  proved require max(plan.before.size, plan.after.size) <= storage.contents().size
  proved require every i in 0..end {
    storage.contents()[i] == if i < plan.target(first) { plan.after[i] } else { plan.before[i] }
  }

  claim plan.has_filled(
    storage.snapshot(),
    (old storage).snapshot(),
    plan.target(first),
    target_end,
  )
  claim before locate_backward(_, from, _) { goes_on_down(from) }
  claim never panics

  // The current stretch ends at `source`, and should end at `target`.
  var source = end, target = target_end, searched = end
  var change = run[run.size - 1]
  for index in reverse 0..run.size {
    invariant if index > 0 { change == run[index - 1] }
    invariant plan.source(first + index) <= searched <= end and source <= end
    invariant target - source == plan.target(first + index) - plan.source(first + index)
    invariant plan.has_stretch(
      plan.source(first + index),
      plan.target(first + index),
      source - plan.source(first + index),
    )
    invariant plan.has_filled(storage.snapshot(), (old storage).snapshot(), target, target_end)

    proof plan_step(plan, first + index)
    proof search_is_safe(plan, first + index, storage.contents()[..end])
    splice = locate_backward(storage.contents()[..end], searched, change)
    searched = splice.resume
    if not splice.does_nothing() {
      length = source - splice.end
      storage.move_block(splice.end, target - length, length)
      source = splice.start
      target -= length + splice.inserted
      storage.put(target, change.first(), splice.inserted)
    }

    change = change_before(run, index)
  }
}
