// Times a terminal's hundred nights and days on ten million random tokens, with plain batches and
// then with numbered ones. Only the package's calls are timed. The line with the list's size is the
// same for both, and for every version of the package.

import blocklist { Blocklist, Change, NumberedBatch, Token }
import random
import sorted
import sorted/numbers

const list_size = 10_000_000
const spare = 20_000
const checks_a_day = 50_000

fn starting_list(edit rng: random.Rng) -> Blocklist {
  var storage = List.filled_by(list_size + spare, _ => rng.next())
  numbers.sort_u64s(edit storage[..list_size])
  Blocklist.from_storage(storage, list_size)
}

fn any_listed(edit rng: random.Rng, tokens: [Token]) -> Token { tokens[rng.below(tokens.size)] }

// Half additions and half removals, with a few changes that do nothing and twenty ranges.
fn draw_batch(edit rng: random.Rng, tokens: [Token], count: Size, edit batch: List<Change>) {
  batch.clear()
  for _ in 0..20 {
    at = rng.below(tokens.size - 120)
    batch.push(:remove_range(tokens[at], tokens[at + rng.between(80, 119)]))
    batch.push(:add(any_listed(edit rng, tokens)))
    batch.push(:remove(rng.next()))
  }

  // A bit for each listed token keeps it from being drawn for removal twice.
  var is_drawn = List.filled(tokens.size / 8 + 1, u8(0))
  for _ in 0..count / 2 {
    var at = rng.below(tokens.size)
    while (is_drawn[at / 8] >> (at % 8)) & 1 == 1 { at = rng.below(tokens.size) }
    is_drawn[at / 8] |= u8(1) << (at % 8)
    batch.push(:remove(tokens[at]))
    batch.push(:add(rng.next()))
  }

  // A change that overlaps the one before it would make the batch malformed.
  sorted.sort_unstable(edit batch, (a, b) => a.first() < b.first())
  var kept = 1
  for at in 1..batch.size {
    if batch[at].first() > batch[kept - 1].last() {
      batch[kept] = batch[at]
      kept += 1
    }
  }

  batch.truncate(kept)
}

// One card in a hundred is blocked.
fn draw_cards(edit rng: random.Rng, tokens: [Token]) -> List<Token> {
  List.filled_by(checks_a_day, _ => {
    if rng.below(100) == 0 { any_listed(edit rng, tokens) } else { rng.next() }
  })
}

fn run_nights(is_numbered: Bool) {
  var rng = random.new(1), list = starting_list(edit rng), batch = List<Change>()
  var issuers = if is_numbered { copy list } else { Blocklist.new(0) }
  var ordinary = 0s, large = 0s, checking = 0s, moved = 0, blocked = 0
  batch.reserve(1_000_060)
  for night in 1..=100 {
    is_large = night % 10 == 0
    draw_batch(edit rng, list.tokens(), if is_large { 1_000_000 } else { 100_000 }, edit batch)
    if is_numbered { _ = issuers.apply(batch) }
    numbered = NumberedBatch {
      from: list.edition,
      to: u64(night),
      changes: batch,
      checksum: issuers.checksum(),
    }

    dusk = Clock.monotonic()
    summary = if is_numbered { list.apply_numbered(numbered) } else { list.apply(batch) }
    moved += summary.moved
    if is_large { large += Clock.monotonic() - dusk } else { ordinary += Clock.monotonic() - dusk }

    cards = draw_cards(edit rng, list.tokens())
    dawn = Clock.monotonic()
    blocked += cards.count(card => list.is_blocked(card))
    checking += Clock.monotonic() - dawn
  }

  // This isn't the package's checksum, and doesn't depend on the package keeping that right.
  var hash = u64(0)
  for token in list.tokens() { hash = hash *% 31 +% token }
  Console.print("{list.size} tokens, hash {hash}, {moved} moved, {blocked} blocked")
  Console.print("90 ordinary nights {ordinary.ms()} ms, 10 large nights {large.ms()} ms")
  Console.print("100 days {checking.ms()} ms, in all {(ordinary + large + checking).ms()} ms")
}

fn main() {
  Console.print("Plain batches")
  run_nights(is_numbered: false)
  Console.print("Numbered batches")
  run_nights(is_numbered: true)
}
