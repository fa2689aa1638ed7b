// The ways that a call can be refused, and the sentence that each prints as. `Malformed` is in
// batch.stet, beside the check that gives it.

part of blocklist

// The saved count is more than the storage's size, or is negative.
pub data BadCount { count: Int, storage_size: Size }

pub BadCount is Shown {
  fn text(self) -> Text {
    "the saved count is {@count}, and it has to be from 0 to the storage's size of {@storage_size}"
  }
}

spec fn BadCount.describes(self, storage: [Token], count: Int) -> Bool {
  @count == count and @storage_size == storage.size
}

// The token at this index isn't above the one before it.
pub data Unsorted { index: Int }

pub Unsorted is Shown {
  fn text(self) -> Text { "the token at index {@index} isn't above the one before it" }
}

// It names the first token that's out of order, among the storage's first `count`.
spec fn Unsorted.describes(self, storage: [Token], count: Int) -> Bool {
  0 < @index < count <= storage.size
    and is_rising(storage[..@index])
    and not is_rising(storage[..=@index])
}

// The saved tokens have this checksum, and not the one that was saved with them.
pub data Damaged { checksum: Checksum }

pub Damaged is Shown {
  fn text(self) -> Text {
    "the saved tokens are damaged, as their checksum of {@checksum} isn't the one that was saved"
  }
}

// After the batch, the list would have had `needed` tokens.
pub data WouldNotFit { needed: Size, capacity: Size }

pub WouldNotFit is Shown {
  fn text(self) -> Text {
    "the list would need {@needed} slots, and it has {@capacity}"
  }
}

// A numbered batch's `to` isn't above its `from`.
pub data BadEditions { from: Edition, to: Edition }

pub BadEditions is Shown {
  fn text(self) -> Text {
    "the batch goes from edition {@from} to {@to}, which isn't a later one"
  }
}

// The list is at this edition, which is past the one that the batch or repair goes to.
pub data Old { edition: Edition }

pub Old is Shown {
  fn text(self) -> Text {
    "the batch is older than the list, which is at edition {@edition}"
  }
}

// The list is at this edition, and the batch was made for another.
pub data Gap { edition: Edition }

pub Gap is Shown {
  fn text(self) -> Text {
    "the batch doesn't start from the list's edition, which is {@edition}"
  }
}

// The list would be left with this checksum, which isn't the issuer's. For a repeat, it's the one
// that the list has now.
pub data Mismatch { checksum: Checksum }

pub Mismatch is Shown {
  fn text(self) -> Text {
    "the list would be left with the checksum {@checksum}, which isn't the issuer's"
  }
}

// A range that was asked about has its `first` above its `last`.
pub data ReversedRange { first: Token, last: Token }

pub ReversedRange is Shown {
  fn text(self) -> Text { "the range from {@first} to {@last} ends before it starts" }
}
