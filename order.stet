// The terms in which claims talk about the order of a list. None of this is built.

import ./batch { Token }

// Sorted, with no token twice.
pub spec fn is_rising(tokens: [Token]) -> Bool {
  every i in 0..tokens.size {
    every j in 0..i { tokens[j] < tokens[i] }
  }
}

// The place of the first token that isn't below `bound`, or the list's size if they all are.
pub spec fn place(tokens: [Token], bound: Int) -> Int {
  opaque

  claim 0 <= result <= tokens.size
  claim every i in 0..result { tokens[i] < bound }
  claim result == tokens.size or tokens[result] >= bound

  tokens.find_where(token => token >= bound) else tokens.size
}

// The tokens that are below `bound` all come before the rest.
pub spec fn is_split(tokens: [Token], bound: Int) -> Bool {
  every i in place(tokens, bound)..tokens.size { tokens[i] >= bound }
}

// If just the tokens in start..end are in a range, then filtering by the range gives that slice.
pub proof fn range_is_slice(tokens: [Token], first: Token, last: Token, start: Int, end: Int) {
  require 0 <= start <= end <= tokens.size
  require every i, token in tokens { (first <= token <= last) == (start <= i < end) }
  decreases tokens.size
  claim tokens.filter(token => first <= token <= last) == tokens[start..end]

  spec rest = tokens.size - 1
  if rest >= 0 {
    range_is_slice(tokens[..rest], first, last, min(start, rest), min(end, rest))
  }
}
