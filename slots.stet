// The list's storage, and the directory that speeds up a lookup in it.
//
// The fields are private and there are only two ways to write a slot, each of which refreshes the
// directory entries that it covers. So a batch pays only for the entries that it affects, and
// usually while their slots are still in the cache.

import ./batch { Token }
import ./cache { is_moved, is_same_outside, move_tokens, put_token }
import ./merge { Storage }
import ./plan { Snapshot }

// The directory has the first token of each page, which is this many slots. So it takes 1/256 of
// the storage's size, and narrows a lookup to 2 KB of it.
pub const directory_stride = 256

// The directory covers the spare slots too, so it needs no care when the list grows or shrinks.
pub type Slots { pub readonly tokens: List<Token>, directory: List<Token>, tally: ProofOnly<Tally> }
  claim @directory.size == entries_for(@tokens.size)
  claim every entry, key in @directory { key == @tokens[entry * directory_stride] }
  claim @tally.writes.size == @tokens.size
  // No slot changes without being counted.
  claim every method {
    @tokens.size == old @tokens.size and every i, token in @tokens {
      token == (old @tokens)[i] or @tally.writes[i] > (old @tally).writes[i]
    }
  }

// How many times each slot has been written. Only proofs keep this.
spec data Tally { writes: List<Int> }

spec fn Tally.with_write(self, at: Int, count: Int) -> Tally {
  opaque

  claim result.writes.size == @writes.size
  claim every i, times in result.writes { times == @writes[i] + Int(at <= i < at + count) }

  Tally {
    writes: range_list(0, @writes.size)
      .map(i => (@writes.get(i) else 0) + Int(at <= i < at + count)),
  }
}

// The number of directory entries that refer to the first `count` slots.
fn entries_for(count: Size) -> Size { (count + directory_stride - 1) / directory_stride }

pub fn Slots.new(take tokens: List<Token>) -> Slots {
  claim result.tokens == old tokens

  directory = List.filled_by(entries_for(tokens.size), entry => tokens[entry * directory_stride])
  spec unwritten = Tally { writes: tokens.map(_ => 0) }
  Slots { tokens, directory, tally: proof_only(unwritten) }
}

pub Slots is Storage {
  fn contents(self) -> [Token] { @tokens }

  spec fn snapshot(self) -> Snapshot { Snapshot { tokens: @tokens, writes: @tally.writes } }

  inline fn put(edit self, at: Size, token: Token, count: Size) {
    claim is_same_outside(@tokens, old @tokens, at, at + count)
    claim if count == 1 { @tokens[at] == token }
    claim @tally == (old @tally).with_write(at, count)

    @tally = proof_only(@tally.with_write(at, count))
    put_token(edit @tokens, at, token, count)
    if at % directory_stride == 0 and count > 0 { @directory[at / directory_stride] = token }
  }

  inline fn move_block(edit self, from: Size, to: Size, count: Size) {
    claim is_moved(@tokens, old @tokens, from, to, count)
    claim @tally == (old @tally).with_write(to, count)

    @tally = proof_only(@tally.with_write(to, count))
    move_tokens(edit @tokens, from, to, count)
    var entry = entries_for(to)
    while entry * directory_stride < to + count {
      // Only the entries that are still to come can be stale.
      invariant every other, key in @directory {
        entry <= other < entries_for(to + count) or key == @tokens[other * directory_stride]
      }

      @directory[entry] = @tokens[entry * directory_stride]
      entry += 1
    }
  }
}

// The first token of each page of a list that has `size` tokens.
pub inline fn Slots.keys(self, size: Size) -> [Token] {
  require size <= @tokens.size

  @directory[..entries_for(size)]
}
