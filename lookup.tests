import random
import ./slots { evens }

test "a lookup finds just the listed tokens, wherever the list ends in a page" {
  slots = evens(600)
  size = each(0, 1, 255, 256, 257, 511, 512, 513, 600)
  ruler = Ruler.new(slots.keys(size))
  for n in 0..1210 {
    expect is_listed(slots, size, ruler, u64(n)) == (n % 2 == 0 and 2 <= n <= 2 * size)
  }
}

type Spread = random | consecutive | clustered | steep | both_ends

fn spread_tokens(edit rng: random.Rng, spread: Spread, count: Size) -> List<Token> {
  var tokens = List.filled_by(count, i => match spread {
    :random => rng.next()
    :consecutive => u64(1000 + i)
    :clustered => (u64(rng.below(7)) << 60) + u64(rng.below(1_000_000))
    :steep => rng.next() >> rng.below(64)
    :both_ends => if i % 2 == 0 { u64(i) } else { u64.max_value() - u64(i - 1) }
  })

  tokens.sort()
  tokens.dedup()
  tokens
}

// Looks up each token and its two neighbors.
fn check_lookups(tokens: [Token], ruler_of: fn([Token]) -> Ruler) {
  slots = Slots.new(copy tokens)
  ruler = ruler_of(slots.keys(tokens.size))
  listed = Set.of(tokens)
  for token in tokens {
    for card in [token -% 1, token, token +% 1] {
      expect is_listed(slots, tokens.size, ruler, card) == listed.has(card)
    }
  }
}

test "a lookup is exact however the tokens are spread" {
  var rng = random.new(1)
  check_lookups(spread_tokens(edit rng, each(Spread.all), 3000), keys => Ruler.new(keys))
}

test "a lookup is exact whatever its ruler says" (ruler: Ruler) {
  var rng = random.new(2)
  check_lookups(spread_tokens(edit rng, :random, 1100), _ => ruler)
}

test "the ruler is within a page of each key, if the tokens are random" {
  var rng = random.new(3)
  tokens = spread_tokens(edit rng, :random, 5000)
  slots = Slots.new(copy tokens)
  ruler = Ruler.new(slots.keys(tokens.size))
  for page, key in slots.keys(tokens.size) {
    expect (ruler.mark(key) - ruler.first_mark - page * marks_per_page).abs() < marks_per_page
  }
}
