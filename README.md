# blocklist
A packed, sorted list of blocked card tokens, for a payment terminal whose memory it nearly fills. It merges each night's batch of additions, removals and range removals into the list's own storage, with no second copy and no scratch memory.

Add it to a program with `stet add PATH/TO/blocklist cards/blocklist`.

```stet
import cards/blocklist { Blocklist }

fn main() {
  var list = Blocklist.new(4)
  _ = list.apply([:add(100), :add(200), :add(250), :add(400)])

  // The list is full, but this batch makes its own room.
  summary = list.apply([:add(50), :remove_range(200, 299), :add(300)]) catch refusal {
    Console.print("The list is unchanged, since {refusal}")
    return
  }

  Console.print("{list.tokens()}, {summary.moved} moved")  // [50, 100, 300, 400], 1 moved
  Console.print("{list.is_blocked(250)}")  // false
}
```

demo/main.stet is a longer example, with batches that are repeated and refused.

| Call | What it does |
|-|-|
| `Blocklist.new(capacity)` | Makes an empty list. It takes 8 bytes a slot, and 1/256 as much again for the directory. |
| `Blocklist.from_storage(storage, size)` | Takes over a `List<u64>` whose first `size` slots hold a saved list. It isn't copied unless you go on using it. Fails with `Unsorted`, and panics if `size` is more than the storage's. |
| `apply(changes)` | Applies a whole batch, and returns how many tokens were `added`, `removed` and `moved`. Fails with `Malformed` or `WouldNotFit`. |
| `is_blocked(token)` | The check at the counter. It searches a directory of every 256th token, and then one 2 KB page of the list. |
| `tokens()`, `size`, `capacity()` | Read the list, as you would to save it. |

A token is any u64. A change is `:add(token)`, `:remove(token)` or `:remove_range(first, last)`, which includes both ends. Each change has to lie wholly above the one before it, so no token is named twice. Adding a listed token or removing an absent one does nothing. Only the final size has to fit.

## How it works
Each change's place is found by searching on from the last one, in strides that double (search.stet). The changes cut the survivors into stretches, and each moves as one block (merge.stet). A stretch that shifts left moves at once. Those that shift right wait until removals cancel the shift or the list ends, and then move from the top down, so nothing unread is overwritten. Each write refreshes the directory entries that it covers (slots.stet).

These times are from test/full_size.stet, for a full list of ten million tokens on a server's Xeon. The plain merge needs a second list.

| Batch | In place | Plain merge |
|-|-:|-:|
| 100 additions and removals | 8 ms | 17 ms |
| 100,000 | 23 ms | 19 ms |
| 1,000,000 | 79 ms | 36 ms |
| 10,000,000 | 530 ms | 95 ms |
| 1,000 range removals | 13 ms | 18 ms |

A lookup takes about 330 ns. Large batches are slower than the plain merge because there's no memory to keep a change's place in, so it's searched for up to three times.

## What's proved
- A batch that's refused leaves the list and its directory exactly as they were.
- A batch is refused as malformed exactly when a range is reversed or a change isn't wholly above the one before it. No batch that's accepted both adds and removes a token.
- The directory always matches the storage. On a sorted list, `is_blocked` says exactly whether the token is listed, and it never panics. That a batch keeps the list sorted is only tested.
- `from_storage` accepts exactly the lists that are sorted with no repeats, and keeps their tokens.
- `apply` never loops forever.

The compiler also checks that `apply` and `is_blocked` never allocate.

## What's only tested
The merge is compared with a plain version (model.tests), on every list and batch over five tokens and on random longer ones, in storage that records each write. Those tests and the ones for `apply` check that:
- the list ends up sorted, with just the right tokens
- a batch is refused for its size only if the final list wouldn't fit
- each survivor moves at most once, and a slot that already has the right token isn't written
- applying a batch again writes nothing.

The indexes and sums in the merge that aren't proved safe are checked at run time.
