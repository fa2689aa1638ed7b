// The changes that a batch is made of, and what makes a batch well formed.

pub type Token = u64

// A range includes both of its ends, so that it can reach the highest token.
pub type Change = add(Token) | remove(Token) | remove_range(Token, Token)

// The lowest token that the change names.
pub fn Change.first(self) -> Token {
  match self {
    :add(token) | :remove(token) | :remove_range(token, _) => token
  }
}

// The highest token that the change names.
pub fn Change.last(self) -> Token {
  match self {
    :add(token) | :remove(token) | :remove_range(_, token) => token
  }
}

// The change that follows the one at `index`, or the last one again.
//
// A hot loop keeps its change in a variable, and ends each pass by calling this. `first()` is then
// free, whereas on a change that's still in the batch it compiles to a branch that can't be
// predicted.
pub inline fn change_after(batch: [Change], index: Size) -> Change {
  require index < batch.size

  batch[min(index + 1, batch.size - 1)]
}

// The same, for a loop that goes backward.
pub inline fn change_before(batch: [Change], index: Size) -> Change {
  require index < batch.size

  batch[max(index - 1, 0)]
}

// Each case holds the index of the first bad change in the batch.
pub type Malformed = reversed_range(Int) | out_of_order(Int)

pub Malformed is Shown {
  fn text(self) -> Text {
    match self {
      :reversed_range(index) => "the range at index {index} ends before it starts"
      :out_of_order(index) => "the change at index {index} isn't above the one before it"
    }
  }
}

// Fails unless every change lies wholly above the one before it. Returns how many are additions.
pub fn validate(batch: [Change]) -> Size fails Malformed {
  claim succeeds == is_well_formed(batch)
  claim if fails problem { is_first_problem(batch, problem) }
  claim if succeeds { result == count_additions(batch) }

  // No batch that's accepted can both block a card and unblock it.
  claim if succeeds {
    every token: Token { not (adds(batch, token) and removes(batch, token)) }
  }

  if batch.is_empty() { return 0 }
  var change = batch[0], highest = Token(0), additions = 0
  for index in 0..batch.size {
    invariant if index < batch.size { change == batch[index] }
    invariant if index > 0 { highest == batch[index - 1].last() }

    if change.first() > change.last() { fail :reversed_range(index) }
    if change.first() <= highest and index > 0 { fail :out_of_order(index) }
    highest = change.last()
    additions += Int(change is :add(_))
    change = change_after(batch, index)
  }

  additions
}

// Both the code and the claims go by `first` and `last`, so this ties them to what a change does.
pub proof fn ends_span_the_change(change: Change, token: Token) {
  claim (change.first() <= token <= change.last())
    == (adds([change], token) or removes([change], token))
}

pub spec fn is_well_formed(batch: [Change]) -> Bool {
  every i in 0..batch.size {
    batch[i].first() <= batch[i].last() and every j in 0..i { batch[j].last() < batch[i].first() }
  }
}

// The batch is well formed up to the change that's named, and that has the fault that's named.
pub spec fn is_first_problem(batch: [Change], problem: Malformed) -> Bool {
  match problem {
    :reversed_range(index) => 0 <= index < batch.size
      and is_well_formed(batch[..index])
      and batch[index] is :remove_range(first, last)
      and first > last
    :out_of_order(index) => 0 < index < batch.size
      and is_well_formed(batch[..index])
      and batch[index].first() <= batch[index - 1].last()
  }
}

pub spec fn count_additions(batch: [Change]) -> Int { batch.count(change => change is :add(_)) }

pub spec fn adds(batch: [Change], token: Token) -> Bool {
  any change in batch { change is :add(added) and added == token }
}

pub spec fn removes(batch: [Change], token: Token) -> Bool {
  any change in batch {
    match change {
      :add(_) => false
      :remove(removed) => removed == token
      :remove_range(first, last) => first <= token <= last
    }
  }
}
