# blocklist
A packed, sorted list of blocked card tokens, for a payment terminal whose memory it nearly fills. It merges each night's batch of additions, removals and range removals into the list's own storage, with no second copy and no scratch memory.

Add it to a program with `stet add PATH/TO/blocklist cards/blocklist`.

```stet
import cards/blocklist { Blocklist }

fn main() {
  var list = Blocklist.new(4)
  _ = list.apply([:add(100), :add(200), :add(250), :add(400)])

  // The list is full, but this batch makes its own room.
  summary = list.apply([:add(50), :remove_range(200, 299), :add(300)]) catch refusal {
    Console.print("The list is unchanged, since {refusal}")
    return
  }

  Console.print("{list.tokens()}, {summary.moved} moved")  // [50, 100, 300, 400], 1 moved
  Console.print("{list.is_blocked(250)}")  // false
}
```

demo/main.stet is a longer example, with batches that are repeated and refused.

| Call | What it does |
|-|-|
| `Blocklist.new(capacity)` | Makes an empty list. It takes 8 bytes a slot, and 1/256 as much again for the directory. |
| `Blocklist.from_storage(storage, size)` | Takes over a `List<u64>` whose first `size` slots hold a saved list. It isn't copied unless you go on using it. Fails with `Unsorted`, and panics if `size` is more than the storage's. |
| `apply(changes)` | Applies a whole batch, and returns how many tokens were `added`, `removed` and `moved`. Fails with `Malformed` or `WouldNotFit`. |
| `is_blocked(token)` | The check at the counter. It finds the token's page in a directory of every 256th token, and usually reads just 256 bytes of that page. |
| `tokens()`, `size`, `capacity()` | Read the list, as you would to save it. |

A token is any u64. A change is `:add(token)`, `:remove(token)` or `:remove_range(first, last)`, which includes both ends. Each change has to lie wholly above the one before it, so no token is named twice. Adding a listed token or removing an absent one does nothing. Only the final size has to fit.

## How it works
Each change's place is found by searching on from the last one, in strides that double (search.stet). The changes cut the survivors into stretches, and each moves as one block (merge.stet). A stretch that shifts left moves at once. Those that shift right wait until removals cancel the shift or the list ends, and then move from the top down, so nothing unread is overwritten. Each write refreshes the directory entries that it covers (slots.stet).

Searches and moves work on whole cache lines, and read ahead of themselves (cache.stet). If a batch has more additions than there are spare slots, it's searched once beforehand, until enough room is found.

A lookup reckons from the token's value which page it's in, and where in that page (lookup.stet). It checks each guess, and falls back on a binary search, so tokens that aren't evenly spread only make it slower.

## How fast it is
These times are for ten million tokens, on one core of a server's Xeon. Nothing needs memory beyond the list's 80 MB and the directory's 0.3 MB.

bench/hundred_nights.stet runs a hundred nights and days on random tokens, in 1.1 s of the package's time. To repeat it, run `stet build bench/hundred_nights.stet -o tmp/nights && tmp/nights`.

| | With AVX-512 | With AVX2 only |
|-|-:|-:|
| A night of 100,000 changes | 6 ms | 8 ms |
| A night of 1,000,000 | 22 ms | 47 ms |
| One of a day's 50,000 checks | 60 ns | 80 ns |

On tokens that are bunched in clusters, a check takes about twice as long.

test/full_size.stet times other batches on a full list, beside a plain merge that needs a second list.

| Batch | In place | Plain merge |
|-|-:|-:|
| 100 additions and removals | 5 ms | 14 ms |
| 100,000 | 14 ms | 14 ms |
| 1,000,000 | 26 ms | 30 ms |
| 10,000,000 | 290 ms | 75 ms |
| 1,000 range removals | 8 ms | 13 ms |

Those take longer than the nights above because there's no memory to keep a change's place in. It's searched for once more if the list is too full to be sure of the fit, and once more if its stretch shifts right.

## What's proved
- A batch that's refused leaves the list and its directory exactly as they were.
- A batch is refused as malformed exactly when a range is reversed or a change isn't wholly above the one before it. No batch that's accepted both adds and removes a token.
- The directory always matches the storage. On a sorted list, `is_blocked` says exactly whether the token is listed, and it never panics. That a batch keeps the list sorted is only tested.
- `from_storage` accepts exactly the lists that are sorted with no repeats, and keeps their tokens.
- `apply` never loops forever.

The compiler also checks that `apply` and `is_blocked` never allocate.

## What's only tested
The merge is compared with a plain version (model.tests), on every list and batch over five tokens and on random longer ones, in storage that records each write. Those tests and the ones for `apply` check that:
- the list ends up sorted, with just the right tokens
- a batch is refused for its size only if the final list wouldn't fit
- each survivor moves at most once, and a slot that already has the right token isn't written
- applying a batch again writes nothing.

The vector code that moves a block is compared with a plain copy. Tests run it a lane at a time, so test/full_size.stet also compares the built package with a plain merge, on thousands of random lists.

The indexes and sums in the merge that aren't proved safe are checked at run time.
