// Why the checksum always notices a single damaged token. None of this is built.

import ./batch { Token }
import ./checksum { Checksum, scramble }

// Undoes a scramble, so no two tokens have the same one. Each factor here is the inverse of one of
// the scramble's, modulo 2^64.
spec fn unscrambled(scrambled: u64) -> Token {
  unshifted(
    unshifted(unshifted(scrambled, 31) *% 0x3196_42B2_D24D_8EC3, 27) *% 0x96DE_1B17_3F11_9089,
    30,
  ) -% 0x9E37_79B9_7F4A_7C15
}

spec fn unshifted(z: u64, shift: Int) -> u64 {
  require 27 <= shift <= 31

  z ^ (z >> shift) ^ (z >> (2 * shift))
}

proof fn shifts_are_undone(z: u64) {
  claim unshifted(z ^ (z >> 30), 30) == z by bits
  claim unshifted(z ^ (z >> 27), 27) == z by bits
  claim unshifted(z ^ (z >> 31), 31) == z by bits
}

proof fn products_are_undone(z: u64) {
  claim (z *% 0xBF58_476D_1CE4_E5B9) *% 0x96DE_1B17_3F11_9089 == z
  claim (z *% 0x94D0_49BB_1331_11EB) *% 0x3196_42B2_D24D_8EC3 == z

  inverse_undoes(z, 0xBF58_476D_1CE4_E5B9, 0x96DE_1B17_3F11_9089)
  inverse_undoes(z, 0x94D0_49BB_1331_11EB, 0x3196_42B2_D24D_8EC3)
}

proof fn inverse_undoes(z: u64, factor: u64, inverse: u64) {
  require factor *% inverse == 1
  claim (z *% factor) *% inverse == z

  spec over = (Int(z) * factor).floor_div(1 << 64)
  spec inverse_over = (Int(factor) * inverse).floor_div(1 << 64)
  prove factor * inverse == 1 + inverse_over * (1 << 64)

  // Whatever the two products wrap away is a multiple of 2^64.
  prove (z *% factor) * inverse == z + (z * inverse_over - over * inverse) * (1 << 64)
}

proof fn scramble_is_undone(token: Token) {
  claim unscrambled(scramble(token)) == token

  spec first = token +% 0x9E37_79B9_7F4A_7C15
  spec second = (first ^ (first >> 30)) *% 0xBF58_476D_1CE4_E5B9

  // These follow the scramble's steps in order.
  shifts_are_undone(first)
  products_are_undone(first ^ (first >> 30))
  shifts_are_undone(second)
  products_are_undone(second ^ (second >> 27))
  shifts_are_undone((second ^ (second >> 27)) *% 0x94D0_49BB_1331_11EB)
}

// A list in which just one token is damaged never has the checksum of the true one.
pub proof fn one_wrong_token_is_noticed(tokens: [Token], at: Int, wrong: Token, saved: Checksum) {
  require 0 <= at < tokens.size, wrong != tokens[at], saved.is_of(tokens)
  claim not saved.is_of(tokens.with_item_at(at, wrong))

  scramble_is_undone(tokens[at])
  scramble_is_undone(wrong)
}
