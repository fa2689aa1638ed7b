// Merges a batch into a sorted list in place, with no scratch memory.
//
// The changes cut the surviving tokens into stretches. A stretch shifts by the number of tokens
// added before it, less the number removed:
//
//   before   a b X c d e f g h        X is removed, and 1, 2 and 3 are added.
//   after    a b c d 1 2 e f 3 g h    ab stays, cd shifts left, and ef and gh shift right.
//
// The merge walks up the list. A stretch that shifts left lands on slots that have been read, so it
// moves at once, and one that doesn't shift is skipped. One that shifts right would land on slots
// that haven't been read, so it waits, along with those that follow it, until removals cancel the
// shift or the list ends. That run of stretches is then moved from its top down.

import ./batch { Change, Token }
import ./search { locate_backward, locate_forward }

// Every write of a merge goes through this, so that tests can watch each one.
pub trait Storage {
  contents(self) -> [Token]
  put(edit self, at: Size, token: Token)

  // The block's old and new places may overlap.
  move_block(edit self, from: Size, to: Size, count: Size)
}

// How many tokens a batch added and removed, and how many survivors it had to move.
pub data Summary { added: Size = 0, removed: Size = 0, moved: Size = 0 }

// The size that a list would have after a well-formed batch.
pub fn merged_size(tokens: [Token], batch: [Change]) -> Size {
  var size = tokens.size, searched = 0
  for change in batch {
    splice = locate_forward(tokens, searched, change)
    searched = splice.end
    size += Int(splice.inserted is not none) - (splice.end - splice.start)
  }

  size
}

// The batch has to be well formed, and the merged list has to fit in the storage.
pub fn merge<S: Storage>(edit storage: S, size: Size, batch: [Change]) -> Summary {
  var summary = Summary {}

  // The current stretch starts at `source`, and belongs at `target`.
  var source = 0, target = 0, searched = 0

  // While target > source, a run is waiting, which began at this change and this slot.
  var run_change = 0, run_slot = 0

  for index, change in batch {
    splice = locate_forward(storage.contents()[..size], searched, change)
    searched = splice.end
    if splice.does_nothing() { continue }

    length = splice.start - source
    is_waiting = target > source
    if target != source { summary.moved += length }
    if target < source { storage.move_block(source, target, length) }
    target += length
    source = splice.end
    summary.removed += splice.end - splice.start

    if splice.inserted is some(token) {
      if target < source { storage.put(target, token) }
      if target == source { (run_change, run_slot) = (index, source) }
      target += 1
      summary.added += 1
    } else if is_waiting and target <= source {
      shift_right(edit storage, batch[run_change..index], run_slot, splice.start, target)
    }
  }

  length = size - source
  if target != source { summary.moved += length }
  if target < source { storage.move_block(source, target, length) }
  if target > source {
    shift_right(edit storage, batch[run_change..], run_slot, size, target + length)
  }

  summary
}

// Applies a run's changes to the tokens in start..end, from the top down, so that they end at
// `target_end`. Their places are found again, since there's no memory to keep them in.
fn shift_right<S: Storage>(
  edit storage: S,
  run: [Change],
  start: Size,
  end: Size,
  target_end: Size,
) {
  // The current stretch ends at `source`, and should end at `target`.
  var source = end, target = target_end, searched = end
  for change in reverse run {
    splice = locate_backward(storage.contents()[..searched], start, change)
    searched = splice.start
    if splice.does_nothing() { continue }

    length = source - splice.end
    target -= length
    storage.move_block(splice.end, target, length)
    source = splice.start
    if splice.inserted is some(token) {
      target -= 1
      storage.put(target, token)
    }
  }
}
