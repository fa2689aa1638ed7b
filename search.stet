// Finds where a change falls in a sorted list, by searching in strides that double. A search takes
// about 2 log d probes to go d tokens, so the closer a batch's changes are, the less each costs.
//
// A search doesn't need the slots to be in order. It only needs those before a change's place to
// hold lower tokens, and the rest not to, which stays true all through a merge.

import ./batch { Change, Token }
import ./cache { line_size, read_ahead_down, read_ahead_up, row_size, test_line }
import ./order { is_split, place }

// What a change does to the list: the tokens in start..end go, and `inserted` is 1 if the change's
// own token takes their place. It's a count so that a merge can add it, and needn't branch on it.
//
// The search for the next change goes on from `resume`, which is usually an edge of the line that
// `start` is in. That's known sooner, so one search can begin while the last is finishing.
pub data Splice { start: Size, end: Size, inserted: Size, resume: Size }

// Adding a token that's listed does nothing, and nor does removing one that isn't.
pub inline fn Splice.does_nothing(self) -> Bool { @end + @inserted == @start }

// How many more tokens the list has afterward, which is negative for a removal.
pub inline fn Splice.growth(self) -> Int { @inserted - (@end - @start) }

// The splice removes just the listed tokens that the change names, or inserts its token if that's
// to be added and isn't listed.
pub spec fn Splice.is_for(self, tokens: [Token], change: Change) -> Bool {
  (start, end) = (place(tokens, change.first()), place(tokens, change.last() + 1))
  @start == start
    and @end == (if change is :add(_) { start } else { end })
    and @inserted == Int(change is :add(_) and start == end)
}

// The tokens below a change come first, then any that it names, and then the rest. If it names just
// one, that isn't there twice.
pub spec fn can_locate(tokens: [Token], change: Change) -> Bool {
  change.first() <= change.last()
    and is_split(tokens, change.first())
    and is_split(tokens, change.last() + 1)
    and (change is :remove_range(_, _)
      or place(tokens, change.last() + 1) <= place(tokens, change.first()) + 1)
}

// A search from here would start at most a line behind the place that the last one found.
// Starting farther back would give the same answers, but slowly, so no other claim would notice.
pub spec fn goes_on_up(from: Int) -> Bool {
  locate_forward never called
    or (last locate_forward returned found and from >= found.start - line_size)
}

// The same, for a search that goes down.
pub spec fn goes_on_down(from: Int) -> Bool {
  locate_backward never called
    or (last locate_backward returned found and from <= found.start + line_size)
}

// Locates a change that lies at or after `from`. Tokens before `from` aren't read.
internal inline fn locate_forward(tokens: [Token], from: Size, change: Change) -> Splice {
  proved require can_locate(tokens, change), from <= place(tokens, change.first())
  claim result.is_for(tokens, change), 0 <= result.resume <= result.start
  claim result.resume >= result.start - line_size
  claim tokens.size - from < row_size or gallop_forward(tokens, from) called
  claim never panics

  token = change.first()
  if tokens.size - from < row_size {
    at = from + count_below(tokens[from..], token)
    return splice_at(tokens, at, change, resume: at)
  }

  row = gallop_forward(tokens, from, listed => listed < token)
  read_ahead_up(tokens, from, row)
  line = line_in_row(tokens, row, token)
  splice_at(tokens, place_in_line(tokens, line, token), change, resume: line)
}

// Locates a change that lies at or before `from`, searching down.
internal inline fn locate_backward(tokens: [Token], from: Size, change: Change) -> Splice {
  proved require can_locate(tokens, change), place(tokens, change.first()) <= from <= tokens.size
  claim result.is_for(tokens, change), result.start <= result.resume <= tokens.size
  claim result.resume <= result.start + line_size
  claim from < row_size or gallop_backward(tokens, from) called
  claim never panics

  token = change.first()
  if from < row_size {
    at = count_below(tokens[..from], token)
    return splice_at(tokens, at, change, resume: at)
  }

  row = gallop_backward(tokens, from, listed => listed < token)
  read_ahead_down(tokens, from, row + row_size)
  line = line_in_row(tokens, row, token)
  splice_at(tokens, place_in_line(tokens, line, token), change, resume: line + line_size)
}

// Searches up for the place where tokens stop passing a test. Returns the start of a row that has
// that place inside it or at one of its ends.
inline fn gallop_forward(tokens: [Token], from: Size, is_before: fn(Token) -> Bool) -> Size {
  require from + row_size <= tokens.size
  proved require tokens.is_partitioned(is_before), turns_in(tokens, from, tokens.size, is_before)
  claim turns_in(tokens, result, result + row_size, is_before)

  var low = from, stride = row_size
  while is_before(tokens[low + stride - 1]) {
    low += stride
    stride *= 2
    if stride > tokens.size - low {
      return min(low + tokens[low..].partition_point(is_before), tokens.size - row_size)
    }
  }

  halve(tokens, low, stride, is_before)
}

// Does the same, searching down.
inline fn gallop_backward(tokens: [Token], from: Size, is_before: fn(Token) -> Bool) -> Size {
  require row_size <= from <= tokens.size
  proved require tokens.is_partitioned(is_before), turns_in(tokens, 0, from, is_before)
  claim turns_in(tokens, result, result + row_size, is_before)

  var high = from, stride = row_size
  while not is_before(tokens[high - stride]) {
    high -= stride
    stride *= 2
    if stride > high {
      return max(tokens[..high].partition_point(is_before) - row_size, 0)
    }
  }

  halve(tokens, high - stride, stride, is_before)
}

// Narrows the last stride down to one row.
inline fn halve(tokens: [Token], from: Size, stride: Size, is_before: fn(Token) -> Bool) -> Size {
  require row_size <= stride, from + stride <= tokens.size
  proved require tokens.is_partitioned(is_before), turns_in(tokens, from, from + stride, is_before)
  proved require is_stride(stride)
  claim turns_in(tokens, result, result + row_size, is_before)

  var low = from, span = stride
  while span >= 2 * row_size {
    invariant turns_in(tokens, low, low + span, is_before) and is_stride(span)

    span >>= 1
    low += if is_before(tokens[low + span - 1]) { span } else { 0 }
  }

  low
}

// Every token before `start` passes the test, and none does from `end` on.
spec fn turns_in(tokens: [Token], start: Int, end: Int, is_before: fn(Token) -> Bool) -> Bool {
  0 <= start <= end <= tokens.size
    and (every i in 0..start { is_before(tokens[i]) })
    and every i in end..tokens.size { not is_before(tokens[i]) }
}

// A row, doubled some number of times, so that halving it never drops a slot.
spec fn is_stride(stride: Int) -> Bool {
  if stride <= row_size { stride == row_size } else { stride % 2 == 0 and is_stride(stride / 2) }
}

// The start of the line that has a token's place, in a row that has it.
inline fn line_in_row(tokens: [Token], row: Size, token: Token) -> Size {
  proved require is_split(tokens, token), row <= place(tokens, token) <= row + row_size
  proved require row + row_size <= tokens.size
  claim result <= place(tokens, token) <= result + line_size <= tokens.size

  var lines = 0
  for line in 1..row_size / line_size { lines += Int(tokens[row + line * line_size - 1] < token) }
  row + lines * line_size
}

inline fn place_in_line(tokens: [Token], line: Size, token: Token) -> Size {
  proved require is_split(tokens, token), line <= place(tokens, token) <= line + line_size
  proved require line + line_size <= tokens.size
  claim result == place(tokens, token)

  line + test_line(tokens, line, listed => listed < token).count_ones()
}

fn count_below(tokens: [Token], token: Token) -> Size {
  tokens.partition_point(listed => listed < token)
}

// The splice for a change whose place in the list is `at`.
inline fn splice_at(tokens: [Token], at: Size, change: Change, resume: Size) -> Splice {
  proved require can_locate(tokens, change), at == place(tokens, change.first())
  claim result.is_for(tokens, change), result.resume == resume

  if change is :remove_range(_, last) {
    return Splice { start: at, end: at + count_up_to(tokens[at..], last), inserted: 0, resume }
  }

  listed = Int(at < tokens.size and tokens[at] == change.first())
  addition = Int(change is :add(_))
  Splice {
    start: at,
    end: at + (listed & (1 - addition)),
    inserted: addition & (1 - listed),
    resume,
  }
}

// Counts the tokens at the front that are no higher than `last`.
fn count_up_to(tokens: [Token], last: Token) -> Size {
  proved require tokens.is_partitioned(token => token <= last)
  claim turns_in(tokens, result, result, token => token <= last)

  if tokens.size < row_size { return tokens.partition_point(token => token <= last) }
  row = gallop_forward(tokens, 0, token => token <= last)
  row + tokens[row..row + row_size].partition_point(token => token <= last)
}
