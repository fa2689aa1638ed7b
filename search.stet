// Finds where a change falls in a sorted list, by searching in strides that double. A search takes
// about 2 log d probes to go d tokens, so the closer a batch's changes are, the less each costs.

import ./batch { Change, Token }

// The tokens in one 64-byte cache line.
pub const line_size = 8

// A search skips too much for the processor to see it as a scan, so each probe would wait for
// memory. Instead, a search that goes no further than this many tokens prefetches as many as it
// passed, this far ahead, for the searches that follow it.
const read_ahead = 2048

// What a change does to the list: the tokens in start..end go, and `inserted` takes their place.
pub data Splice { start: Size, end: Size, inserted: Token? }

// Adding a token that's listed does nothing, and nor does removing one that isn't.
pub fn Splice.does_nothing(self) -> Bool { @start == @end and @inserted is none }

// Locates a change that lies at or after `from`. Tokens before `from` aren't read.
pub inline fn locate_forward(tokens: [Token], from: Size, change: Change) -> Splice {
  first = change.first()
  start = from + gallop_forward(tokens[from..], token => token < first)
  if change is :remove_range(_, last) {
    end = start + gallop_forward(tokens[start..], token => token <= last)
    return Splice { start, end, inserted: none }
  }

  splice_one(tokens, start, change)
}

// Locates a change that lies at or after `from`, searching down from the end of `tokens`. Tokens
// before `from` aren't read.
pub inline fn locate_backward(tokens: [Token], from: Size, change: Change) -> Splice {
  first = change.first()
  if change is :remove_range(_, last) {
    end = from + gallop_backward(tokens[from..], token => token <= last)
    start = from + gallop_backward(tokens[from..end], token => token < first)
    return Splice { start, end, inserted: none }
  }

  splice_one(tokens, from + gallop_backward(tokens[from..], token => token < first), change)
}

// The splice for a change to a single token, whose place in the list is `at`.
inline fn splice_one(tokens: [Token], at: Size, change: Change) -> Splice {
  is_listed = at < tokens.size and tokens[at] == change.first()
  if change is :add(token) {
    Splice { start: at, end: at, inserted: if is_listed { none } else { token } }
  } else {
    Splice { start: at, end: at + Int(is_listed), inserted: none }
  }
}

// Counts the tokens at the front that pass a test, searching up from the first.
inline fn gallop_forward(tokens: [Token], is_before: fn(Token) -> Bool) -> Size {
  var low = 0, stride = 1
  while stride <= tokens.size - low and is_before(tokens[low + stride - 1]) {
    low += stride
    stride *= 2
  }

  high = min(low + stride - 1, tokens.size)
  place = low + tokens[low..high].partition_point(is_before)
  if place <= read_ahead { prefetch(tokens, read_ahead, place) }
  place
}

// Gives the same count, searching down from the last.
inline fn gallop_backward(tokens: [Token], is_before: fn(Token) -> Bool) -> Size {
  var high = tokens.size, stride = 1
  while stride <= high and not is_before(tokens[high - stride]) {
    high -= stride
    stride *= 2
  }

  low = max(high - stride + 1, 0)
  place = low + tokens[low..high].partition_point(is_before)
  passed = tokens.size - place
  if passed <= read_ahead { prefetch(tokens, place - read_ahead, passed) }
  place
}

// Starts loading `count` tokens into the cache. It's only a hint, so they may be out of range.
pub inline fn prefetch(tokens: [Token], from: Int, count: Size) {
  for offset in 0..count by line_size { tokens.prefetch(from + offset) }
}
