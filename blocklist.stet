// A packed, sorted list of blocked card tokens, for a terminal whose memory it nearly fills.

pub module

import ./batch
import ./slots { Slots, is_rising }

pub type Token = batch.Token

// The first `size` slots hold the list, and the rest are spare.
pub type Blocklist { slots: Slots, pub readonly size: Size } where size <= slots.tokens.size

// The token at this index isn't above the one before it.
pub data Unsorted { index: Int }

pub Unsorted is Shown {
  fn text(self) -> Text { "the token at index {@index} isn't above the one before it" }
}

// Makes an empty list. All the memory that it will ever use is allocated here.
pub fn Blocklist.new(capacity: Size) -> Blocklist {
  claim result.size == 0 and result.capacity() == capacity

  Blocklist { slots: Slots.new(List.filled(capacity, Token(0))), size: 0 }
}

// Takes over storage whose first `size` slots hold a list, such as one that was saved. The other
// slots become its room to grow.
pub fn Blocklist.from_storage(take storage: List<Token>, size: Size) -> Blocklist fails Unsorted {
  require size <= storage.size
  claim succeeds == is_rising((old storage)[..size])
  claim if succeeds {
    result.tokens() == (old storage)[..size] and result.capacity() == (old storage).size
  }

  for index in 1..size {
    if storage[index - 1] >= storage[index] { fail Unsorted { index } }
  }

  Blocklist { slots: Slots.new(storage), size }
}

pub fn Blocklist.capacity(self) -> Size { @slots.tokens.size }

// The blocked tokens in rising order, without a copy.
pub fn Blocklist.tokens(self) -> [Token] { @slots.tokens[..@size] }

// The check at the counter.
pub fn Blocklist.is_blocked(self, token: Token) -> Bool {
  claim if is_rising(@tokens()) { result == @tokens().has(token) }
  claim never panics
  claim never allocates

  @slots.has(@size, token)
}
