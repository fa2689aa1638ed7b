// The list's storage, and the directory that speeds up a lookup in it.
//
// The fields are private and there are only two ways to write a slot, each of which refreshes the
// directory entries that it covers. So a batch pays only for the entries that it affects, and
// usually while their slots are still in the cache.

import ./batch { Token }
import ./cache { is_moved, is_same_outside, move_tokens, put_token }
import ./merge { Storage }

// The directory takes 1/256 of the storage's size, and narrows a lookup to 2 KB of it.
pub const directory_stride = 256

// The directory covers the spare slots too, so it needs no care when the list grows or shrinks.
pub type Slots { pub readonly tokens: List<Token>, directory: List<Token> }
  claim @directory.size == entries_for(@tokens.size)
  claim every entry, key in @directory { key == @tokens[entry * directory_stride] }

// The number of directory entries that refer to the first `count` slots.
fn entries_for(count: Size) -> Size { (count + directory_stride - 1) / directory_stride }

pub fn Slots.new(take tokens: List<Token>) -> Slots {
  claim result.tokens == old tokens

  directory = List.filled_by(entries_for(tokens.size), entry => tokens[entry * directory_stride])
  Slots { tokens, directory }
}

pub Slots is Storage {
  fn contents(self) -> [Token] { @tokens }

  inline fn put(edit self, at: Size, token: Token, count: Size) {
    claim is_same_outside(@tokens, old @tokens, at, at + count)
    claim if count == 1 { @tokens[at] == token }

    put_token(edit @tokens, at, token, count)
    if at % directory_stride == 0 and count > 0 { @directory[at / directory_stride] = token }
  }

  inline fn move_block(edit self, from: Size, to: Size, count: Size) {
    claim is_moved(@tokens, old @tokens, from, to, count)

    move_tokens(edit @tokens, from, to, count)
    var entry = entries_for(to)
    while entry * directory_stride < to + count {
      invariant entries_for(to) <= entry and @directory.size == entries_for(@tokens.size)
      invariant every other, key in @directory {
        entry <= other < entries_for(to + count) or key == @tokens[other * directory_stride]
      }

      @directory[entry] = @tokens[entry * directory_stride]
      entry += 1
    }
  }
}

// The first token of each page of a list that has `size` tokens.
pub inline fn Slots.keys(self, size: Size) -> [Token] {
  require size <= @tokens.size

  @directory[..entries_for(size)]
}
