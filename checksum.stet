// The checksum by which a terminal and the issuer compare their lists. It's a sum, so a batch can
// keep it up to date from just the tokens that come and go.

import ./batch { Token }

// How many tokens there are, and the sum of their scrambles modulo 2^64. One may come from a
// damaged file or message, so its count can be any Int.
pub data Checksum { count: Int, sum: u64 }

pub Checksum is Shown {
  fn text(self) -> Text { "({@count}, {@sum})" }
}

// This has to be just what the issuer does.
pub inline fn scramble(token: Token) -> u64 {
  var z = token +% 0x9E37_79B9_7F4A_7C15
  z = (z ^ (z >> 30)) *% 0xBF58_476D_1CE4_E5B9
  z = (z ^ (z >> 27)) *% 0x94D0_49BB_1331_11EB
  z ^ (z >> 31)
}

pub simd fn sum_scrambles(tokens: [Token]) -> u64 {
  claim result == wrapped(exact_sum(tokens))

  var sum = u64(0)
  for token in tokens { sum +%= scramble(token) }
  sum
}

pub spec fn Checksum.is_of(self, tokens: [Token]) -> Bool {
  @count == tokens.size and @sum == wrapped(exact_sum(tokens))
}

pub spec fn exact_sum(tokens: [Token]) -> Int { tokens.sum(token => Int(scramble(token))) }

pub spec fn wrapped(sum: Int) -> Int { sum.floor_mod(1 << 64) }

// The sum up to a place is the sum up to an earlier one, and that of the tokens between.
pub proof fn sum_splits(tokens: [Token], start: Int, end: Int) {
  require 0 <= start <= end <= tokens.size
  claim exact_sum(tokens[..end]) == exact_sum(tokens[..start]) + exact_sum(tokens[start..end])
  claim exact_sum(tokens[start..]) == exact_sum(tokens[start..end]) + exact_sum(tokens[end..])
}
