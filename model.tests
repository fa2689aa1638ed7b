// A plain version of an update, written from the spec's words, and ways to make up its inputs.

import random
import ./batch { Change, Malformed, Token }
import ./checksum { Checksum }

// Applies the changes one at a time, to a copy.
pub fn updated(tokens: [Token], batch: [Change]) -> List<Token> {
  var blocked = Set.of(tokens)
  for change in batch {
    match change {
      :add(token) => _ = blocked.add(token)
      :remove(token) => _ = blocked.swap_remove(token)
      :remove_range(first, last) => blocked.retain(token => token < first or token > last)
    }
  }

  blocked.keys().sorted()
}

// What's wrong with the first bad change, if the batch has one.
pub fn first_problem(batch: [Change]) -> Malformed? {
  for index, change in batch {
    if change is :remove_range(first, last) and first > last { return :reversed_range(index) }
    if index > 0 and change.first() <= batch[index - 1].last() { return :out_of_order(index) }
  }

  none
}

// Goes over all of the tokens, and scrambles each by the issuer's recipe.
pub fn checksum_of(tokens: [Token]) -> Checksum {
  var sum = u64(0)
  for t in tokens {
    first = t +% 0x9E3779B97F4A7C15
    second = (first ^ (first >> 30)) *% 0xBF58476D1CE4E5B9
    third = (second ^ (second >> 27)) *% 0x94D049BB133111EB
    sum +%= third ^ (third >> 31)
  }

  Checksum { count: tokens.size, sum }
}

// About `percent` in 100 of the tokens below `limit`.
pub fn random_tokens(edit rng: random.Rng, limit: Size, percent: Int) -> List<Token> {
  List.filled_by(limit, n => Token(n)).filter(_ => rng.below(100) < percent)
}

// A well-formed batch over the tokens below `limit`. Batches differ in how close their changes are
// and in how many are additions, so that some shift far to the left and some far to the right.
pub fn random_batch(edit rng: random.Rng, limit: Size) -> List<Change> {
  max_gap = 1 << rng.below(9)
  max_range = 1 << rng.below(10)
  percent_added = rng.below(101)
  var batch = List<Change>(), next = rng.below(max_gap)
  while next < limit {
    first = Token(next)
    if rng.below(100) < percent_added {
      batch.push(:add(first))
    } else if rng.below(8) > 0 {
      batch.push(:remove(first))
    } else {
      next += rng.below(max_range)
      batch.push(:remove_range(first, Token(next)))
    }

    next += 1 + rng.below(max_gap)
  }

  batch
}
