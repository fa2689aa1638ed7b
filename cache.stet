// Reads, moves and prefetches tokens by the cache line. Inside a `simd fn` on a processor that has
// AVX-512, a line is one vector.

import lanes
import ./batch { Token }

// The tokens in one 64-byte cache line.
pub const line_size = 8

// Searches and moves take four lines at a time.
pub const row_size = 4 * line_size

// The processor's own prefetcher follows each 4 KB strip of memory separately, so tokens arrive
// faster if four strips are asked for side by side. Those make a band, and reading ahead keeps one
// band ahead.
const strip_size = 512
const strips_per_band = 4
const band_size = strips_per_band * strip_size

inline fn line_at(tokens: [Token], at: Size) -> [Token; line_size] {
  require at + line_size <= tokens.size

  var line = [Token(0); line_size]
  for k in 0..line_size { line[k] = tokens[at + k] }
  line
}

// Has a bit set for each token of the line at `at` that passes a test.
pub inline fn test_line(tokens: [Token], at: Size, passes: fn(Token) -> Bool) -> u8 {
  require at + line_size <= tokens.size

  var bits: u8 = 0
  for k in 0..line_size {
    bits |= if passes(tokens[at + k]) { u8(1) << k } else { 0 }
  }

  bits
}

pub inline fn line_has(tokens: [Token], at: Size, token: Token) -> Bool {
  require at + line_size <= tokens.size
  claim result == any i in at..at + line_size { tokens[i] == token }

  test_line(tokens, at, listed => listed == token) != 0
}

// Writes a token if `count` is 1, and nothing if it's 0, without a branch.
internal inline fn put_token(edit tokens: [Token], at: Size, token: Token, count: Size) {
  require count <= 1
  proved require at + count <= tokens.size
  claim is_same_outside(tokens, old tokens, at, at + count)
  claim if count == 1 { tokens[at] == token }
  claim before lanes.store_partial(_, start, stored, _) { start == at and stored == count }

  lanes.store_partial(edit tokens, at, count, [token; line_size])
}

// Does what `copy_items` does. That branches on a block's length, which a merge's blocks make
// impossible to predict, whereas this treats every length up to a row alike.
internal inline fn move_tokens(edit tokens: [Token], from: Size, to: Size, count: Size) {
  proved require max(from, to) + count <= tokens.size
  claim is_moved(tokens, old tokens, from, to, count)

  // Nor does a vector store put the same token back in a slot beside the block.
  claim before lanes.store_partial(_, at, stored, _) {
    stored == 0 or to <= at <= to + count - stored
  }

  if max(from, to) + count + row_size > tokens.size {
    tokens.copy_items(from, to, count)
    return
  }

  // The search that found a shorter block has read ahead already.
  is_long = count > band_size
  var left = count
  if to < from {
    while left > row_size {
      invariant 0 <= left <= count and is_moved(tokens, old tokens, from, to, count - left)

      if is_long { prefetch_share(tokens, from + count - left + band_size) }
      move_row(edit tokens, from + count - left, to + count - left, row_size)
      left -= row_size
    }

    move_row(edit tokens, from + count - left, to + count - left, left)
  } else {
    while left > row_size {
      invariant is_moved(tokens, old tokens, from + left, to + left, count - left)

      left -= row_size
      if is_long { prefetch_share(tokens, from + left - band_size) }
      move_row(edit tokens, from + left, to + left, row_size)
    }

    move_row(edit tokens, from, to, left)
  }
}

// The `count` tokens that were at `from` are now at `to`, and no other slot has changed.
pub spec fn is_moved(tokens: [Token], before: [Token], from: Int, to: Int, count: Int) -> Bool {
  0 <= min(from, to)
    and max(from, to) + count <= before.size
    and is_same_outside(tokens, before, to, to + count)
    and every i in to..to + count { tokens[i] == before[i - to + from] }
}

// No slot outside start..end has changed.
pub spec fn is_same_outside(tokens: [Token], before: [Token], start: Int, end: Int) -> Bool {
  tokens.size == before.size
    and every i in 0..tokens.size { start <= i < end or tokens[i] == before[i] }
}

// Reads a whole row, and writes just its first `count` tokens. As a loop, this would go through the
// stack and branch on `count`.
inline fn move_row(edit tokens: [Token], from: Size, to: Size, count: Size) {
  require count <= row_size, from + row_size <= tokens.size, to + row_size <= tokens.size
  claim is_moved(tokens, old tokens, from, to, count)

  first = line_at(tokens, from)
  second = line_at(tokens, from + line_size)
  third = line_at(tokens, from + 2 * line_size)
  fourth = line_at(tokens, from + 3 * line_size)
  store_line(edit tokens, to, count, 0, first)
  store_line(edit tokens, to, count, line_size, second)
  store_line(edit tokens, to, count, 2 * line_size, third)
  store_line(edit tokens, to, count, 3 * line_size, fourth)
}

// Writes as much of a line as falls within a block of `count` tokens.
inline fn store_line(
  edit tokens: [Token],
  to: Size,
  count: Size,
  offset: Size,
  line: [Token; line_size],
) {
  lanes.store_partial(edit tokens, to + offset, (count - offset).clamp(0, line_size), line)
}

// A search skips too much for the processor to see it as a scan. So one that has gone up from
// `from` to `to` prefetches as many tokens as it passed, for the searches and moves that follow it.
internal inline fn read_ahead_up(tokens: [Token], from: Size, to: Size) {
  proved require max(from, to) <= tokens.size

  if to - from > band_size { return }
  var at = from
  loop {
    decreases to - at

    prefetch_share(tokens, at + band_size)
    at += row_size
    if at > to { break }
  }
}

// Does the same for a search that has gone down.
pub inline fn read_ahead_down(tokens: [Token], from: Size, to: Size) {
  if from - to > band_size { return }
  var at: Int = from
  loop {
    decreases at - to

    prefetch_share(tokens, at - band_size)
    at -= row_size
    if at < to { break }
  }
}

// Prefetches a line from each strip of the band that `at` is in. The band's rows each have their
// own four lines, so between them they load all of it.
inline fn prefetch_share(tokens: [Token], at: Int) {
  // The strips are loaded side by side, so each has to be covered just once while `at` crosses the
  // whole band. That makes the place in a strip a quarter of the place in the band.
  start = (at & ~(band_size - 1)) + (at & (band_size - 1)) / strips_per_band
  for strip in 0..strips_per_band { tokens.prefetch(start + strip * strip_size) }
}

// Starts loading all of the tokens into the cache.
pub inline fn prefetch_all(tokens: [Token]) {
  for at in 0..tokens.size by line_size { tokens.prefetch(at) }
}
