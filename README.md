# blocklist
A packed, sorted list of blocked card tokens, for a payment terminal whose memory it nearly fills. It merges each night's batch of additions, removals and range removals into the list's own storage, with no second copy and no scratch memory. Numbered batches, repairs and a checksum keep it in step with the issuer's list.

Add it to a program with `stet add PATH/TO/blocklist cards/blocklist`.

```stet
import cards/blocklist { Blocklist }

fn main() {
  var list = Blocklist.new(4)
  _ = list.apply([:add(100), :add(200), :add(250), :add(400)])

  // The list is full, but this batch makes its own room.
  summary = list.apply([:add(50), :remove_range(200, 299), :add(300)]) catch refusal {
    Console.print("The list is unchanged, since {refusal}")
    return
  }

  Console.print("{list.tokens()}, {summary.moved} moved")  // [50, 100, 300, 400], 1 moved
  Console.print("{list.is_blocked(250)}")  // false
}
```

demo/main.stet is a longer example, with batches that are repeated and refused.

| Call | What it does |
|-|-|
| `Blocklist.new(capacity)` | Makes an empty list, at edition 0. It takes 8 bytes a slot, and 1/256 as much again for the directory. That memory is only reserved, so a system that overcommits may run short during a later batch, and not at startup. |
| `Blocklist.from_storage(storage, size)` | Takes over a `List<u64>` whose first `size` slots hold a saved list. It isn't copied unless you go on using it. Fails with `BadCount` if `size` is negative or more than the storage's, and otherwise with `Unsorted` if the tokens are out of order. `BadCount` gives the `count` and the `storage_size`. The list is at edition 0. |
| `Blocklist.restore(storage, size, edition, saved)` | Does the same, at a saved edition. Once the count and order have passed, it fails with `Damaged` if the tokens don't have the `saved` checksum, and gives the `checksum` that they have. The storage is then gone, so to keep damaged tokens, start up as [shown below](#keeping-damaged-tokens). |
| `apply(changes)` | Applies a whole plain batch, and returns how many tokens were `added`, `removed` and `moved`. Fails with `Malformed` or `WouldNotFit`. It keeps the checksum right, and leaves the edition alone. |
| `apply_numbered(batch)` | Applies a `NumberedBatch`, by the rules below. |
| `apply_repair(repair)` | Applies a `Repair`, by the rules below. |
| `correct_edition(edition)` | Puts the list at any edition, higher or lower, and changes nothing else. It's the only way that an edition goes down. |
| `is_blocked(token)` | The check at the counter. It finds the token's page in a directory of every 256th token, and usually reads just 256 bytes of that page. |
| `tokens()`, `size`, `capacity()`, `edition`, `checksum()` | Read the list, as you would to save it. None of them goes over the tokens. |
| `range_checksum(first, last)` | The checksum of just the listed tokens in a range, which includes both ends. Fails with `ReversedRange` if `first` is above `last`. |

A token is any u64. A change is `:add(token)`, `:remove(token)` or `:remove_range(first, last)`, which includes both ends. Each change has to lie wholly above the one before it, so a batch that names a token twice is malformed, even if it only repeats a change. Adding a listed token or removing an absent one does nothing. Only the final size has to fit.

An update takes no extra memory, and so it runs on one core. Removed tokens aren't wiped: no call returns them, but they may stay in the spare slots. So use tokens, and not card numbers.

The list lives in RAM. Saving it, and surviving a power cut, are up to you. A block move's stores may overlap, so the storage isn't suited to flash. `from_storage` only checks a saved list's count and order. To notice tokens that are missing or damaged, save the edition and checksum with them, and use `restore`.

A program that says `must not panic` can't be released if it calls `apply`, `apply_numbered` or `apply_repair`, because Stet doesn't carry the proofs of some guards over from an added package. Write `must only panic explicitly` instead, and put `claim never panics` on your functions that call the package.

## A numbered night
A numbered batch has the edition that it's `from`, the one that it goes `to`, its `changes`, and the `checksum` of the issuer's list afterward. It may cover several nights, or have no changes.

**Check that each batch or repair came whole from the issuer, editions included, before you hand it over.** Use a signature over the whole message, for example. The package can't tell a damaged edition or a forgery from a true message:
- If an edition is damaged upward, the list takes it, and refuses later nights as `Old`. Newly stolen cards stay unblocked until you [correct the edition](#correcting-an-edition).
- If it's damaged downward, the list can take that too, and then accept a late batch, which can unblock a card that was stolen since.
- A forged batch or repair can block or unblock any cards and still leave the issuer's checksum, so later nights needn't show it.

```stet
import cards/blocklist { Blocklist, Checksum, Gap, Mismatch, NumberedBatch, Old }

fn receive(edit list: Blocklist, batch: NumberedBatch) {
  _ = list.apply_numbered(batch) catch refusal {
    Console.print("Refused, since {refusal}")
    match refusal {
      Old(at) => Console.print("Ask for the batch from edition {at.edition}")
      Gap(at) => Console.print("Ask for the batch from edition {at.edition}")
      Mismatch(_) => Console.print("Ask again, and if it's the same, ask for a repair")
      else => {}
    }
  }
}

fn main() {
  // Last night's list, with the edition and checksum that were saved beside it.
  saved = Checksum { count: 3, sum: 16688022215603568420 }
  var list = Blocklist.restore([10, 20, 30, 0], size: 3, edition: 3, saved: saved)

  issuers = Checksum { count: 2, sum: 12787243512127700376 }
  tonight = NumberedBatch { from: 3, to: 4, changes: [:remove(20)], checksum: issuers }
  receive(edit list, tonight)
  receive(edit list, tonight)  // This is a repeat, and changes nothing.
  Console.print("{list.tokens()} at edition {list.edition}")  // [10, 30] at edition 4

  // The batch from 4 to 5 never came, so this is a gap.
  receive(edit list, NumberedBatch { from: 5, to: 6, changes: [], checksum: issuers })
}
```

The first of these that applies decides. Only the last changes anything.

| If | The outcome |
|-|-|
| `to` isn't above `from` | `BadEditions`, with `from` and `to` |
| The changes are malformed | `Malformed` |
| `to` is below the list's edition | `Old`, with the list's `edition` |
| `to` is the list's edition | It's a repeat. If its checksum is the list's, it's accepted and reports no changes. Otherwise `Mismatch`, with the list's `checksum` |
| `from` isn't the list's edition | `Gap`, with the list's `edition` |
| The list wouldn't fit | `WouldNotFit` |
| The list wouldn't have the batch's checksum | `Mismatch`, with the `checksum` that it would have had |
| None of those | It's applied and reported as a plain batch is, and the edition becomes `to` |

An edition is any u64. A `Checksum` has the `count` of the tokens, and the `sum` of their scrambles modulo 2^64. checksum.stet has the issuer's scramble. A count that no list could have, such as a negative one, is refused like any other wrong checksum.

**The checksum guards against accidents, and not forgery.** It has no secret, and anyone can make up other tokens that have the same one. Nor does it cover the edition, so a saved edition is taken on trust too, with the same risks if it's damaged.

## A repair
To find where a list differs from the issuer's, compare `range_checksum` over smaller and smaller ranges. The issuer then sends a repair, which has its `changes`, and the `edition` and `checksum` of the list that they lead to. It may have no changes. It has no edition that it's from, so it mends a gap too.

```stet
import cards/blocklist { Blocklist, Checksum, NumberedBatch, Repair }

fn main() {
  // This list has drifted. The issuer's edition 3 has 25 in place of 20.
  saved = Checksum { count: 3, sum: 16688022215603568420 }
  var list = Blocklist.restore([10, 20, 30, 0], size: 3, edition: 3, saved: saved)

  fourth = Checksum { count: 4, sum: 9952068357986682291 }
  tonight = NumberedBatch { from: 3, to: 4, changes: [:add(40)], checksum: fourth }
  _ = list.apply_numbered(tonight) catch refusal { Console.print("Refused, since {refusal}") }

  repair = Repair { edition: 4, changes: [:remove(20), :add(25), :add(40)], checksum: fourth }
  _ = list.apply_repair(repair) catch refusal { Console.print("Not repaired, since {refusal}") }
  Console.print("{list.tokens()} at edition {list.edition}")

  fifth = Checksum { count: 3, sum: 16226049403302016997 }
  next_night = NumberedBatch { from: 4, to: 5, changes: [:remove(30)], checksum: fifth }
  _ = list.apply_numbered(next_night) catch refusal { Console.print("Refused, since {refusal}") }
  Console.print("{list.tokens()} at edition {list.edition}")
}
```

```text
Refused, since the list would be left with the checksum (4, 2177052628742197302), which isn't the issuer's
[10, 25, 30, 40] at edition 4
[10, 25, 40] at edition 5
```

Here too the first that applies decides, and only the last changes anything.

| If | The outcome |
|-|-|
| The changes are malformed | `Malformed` |
| The list wouldn't fit | `WouldNotFit` |
| The list wouldn't have the repair's checksum | `Mismatch`, with the `checksum` that it would have had |
| The repair's edition is below the list's | `Old`, with the list's `edition`, since no repair takes an edition back |
| None of those | It's applied and reported as a plain batch is, and the list takes its edition |

A repair for the edition that the list already has is still applied. So if it's sent again, it can undo a plain batch that came in between.

## Correcting an edition
If a list's edition is too high, every later night is refused as `Old`, and so is a correct repair. Ask the issuer which edition the list should be at, and call `correct_edition`. The list keeps its tokens, checksum and capacity, no slot is written, and nothing is copied.

```stet
import cards/blocklist { Blocklist, Checksum, NumberedBatch, Repair }

fn main() {
  saved = Checksum { count: 3, sum: 16688022215603568420 }
  var list = Blocklist.restore([10, 20, 30, 0], size: 3, edition: 3, saved: saved)

  // This was sent for edition 4, but one bit flipped on the way.
  _ = list.apply_repair(Repair { edition: 1099511627780, changes: [], checksum: saved })

  fifth = Checksum { count: 4, sum: 2177052628742197302 }
  tonight = NumberedBatch { from: 4, to: 5, changes: [:add(40)], checksum: fifth }
  _ = list.apply_numbered(tonight) catch refusal { Console.print("Refused, since {refusal}") }

  // The issuer confirms that the list should be at edition 4.
  list.correct_edition(4)
  _ = list.apply_numbered(tonight)
  Console.print("{list.tokens()} at edition {list.edition}")
}
```

```text
Refused, since the batch is older than the list, which is at edition 1099511627780
[10, 20, 30, 40] at edition 5
```

Don't correct an edition just because a batch was refused as `Old`. That batch may really be late, and at a lower edition it could unblock a card that was stolen since.

**Don't restore a list from its own tokens,** as in `Blocklist.restore(list.tokens(), …)`. That takes a second copy of them, and the new list has no spare slots.

## Keeping damaged tokens
To mend damaged tokens with a small repair, and not fetch the whole list, start up with `from_storage`, and give the list its saved edition only if it has the saved checksum. That takes one load of the storage, and no second copy. A bad count or tokens out of order are still refused. Damaged tokens are kept at edition 0, with the storage's capacity.

```stet
import cards/blocklist { Blocklist, Checksum, Edition, Repair, Token }

fn start_up(
  take storage: List<Token>,
  count: Int,
  edition: Edition,
  saved: Checksum,
) -> Blocklist {
  var list = Blocklist.from_storage(storage, count)
  if list.checksum() == saved { list.correct_edition(edition) }
  list
}

fn main() {
  // [10, 20, 30] was saved at edition 3, but 20 has become 21.
  saved = Checksum { count: 3, sum: 16688022215603568420 }
  var list = start_up([10, 21, 30, 0], count: 3, edition: 3, saved: saved) catch refusal {
    Console.print("Fetch the whole list, since {refusal}")
    return
  }

  if list.checksum() != saved {
    Console.print("Damaged, with the checksum {list.checksum()}")
    Console.print("{list.tokens()} at edition {list.edition}")

    // The terminal asks for a repair, and the issuer sends this.
    _ = list.apply_repair(Repair { edition: 3, changes: [:add(20), :remove(21)], checksum: saved })
  }

  Console.print("{list.tokens()} at edition {list.edition}")
}
```

```text
Damaged, with the checksum (3, 13276458659802669919)
[10, 21, 30] at edition 0
[10, 20, 30] at edition 3
```

Until the repair comes, `is_blocked` goes by the damaged tokens, so here card 20 isn't blocked. And at edition 0 no repair is refused as `Old`, so hand over only the one that you asked for.

**Don't fall back from `restore` to `from_storage` on the same storage,** as in `Blocklist.restore(storage, …) catch _ { Blocklist.from_storage(storage, count) }`. Storage that you go on using is copied, so that takes twice the memory even when nothing is damaged.

## How it works
Each change's place is found by searching on from the last one, in strides that double (search.stet). The changes cut the survivors into stretches, and each moves as one block (merge.stet). A stretch that shifts left moves at once. Those that shift right wait until removals cancel the shift or the list ends, and then move from the top down, so nothing unread is overwritten. Each write refreshes the directory entries that it covers (slots.stet).

Searches and moves work on whole cache lines, and read ahead of themselves (cache.stet). If a batch has more additions than there are spare slots, it's searched once beforehand, until enough room is found.

The merge keeps the checksum up to date from the tokens that come and go, so it reads those that a range removes. A numbered batch or a repair is always searched once beforehand, to work out the size and checksum that it would leave, and nothing is written unless both are right.

A lookup reckons from the token's value which page it's in, and where in that page (lookup.stet). It checks each guess, and falls back on a binary search, so tokens that aren't evenly spread only make it slower.

## How fast it is
These times are for ten million tokens, on one core of a server's Xeon. The list takes 80 MB and the directory 0.3 MB. The caller also has to hold the whole batch, at 24 bytes a change.

bench/hundred_nights.stet runs a hundred nights and days on random tokens, in 1.1 s of the package's time with plain batches. To repeat it, run `stet build bench/hundred_nights.stet -o tmp/nights && tmp/nights`.

| | With AVX-512 | With AVX2 only |
|-|-:|-:|
| A night of 100,000 changes | 6 ms | 8 ms |
| A night of 1,000,000 | 22 ms | 47 ms |
| One of a day's 50,000 checks | 60 ns | 80 ns |

On tokens that are bunched in clusters, a check takes two or three times as long.

It then runs the same nights with numbered batches. These were timed later, on a slower machine, so the plain nights of the same runs are beside them.

| | With AVX-512 | With AVX2 only |
|-|-:|-:|
| A numbered night of 100,000 changes | 28 ms (plain 15 ms) | 29 ms (plain 16 ms) |
| A numbered night of 1,000,000 | 51 ms (plain 48 ms) | 86 ms (plain 83 ms) |

The difference is the search beforehand, which a large plain batch on a nearly full list mostly has to make too. A repair takes about as long as a numbered batch with the same changes, and test/full_size.stet times both.

test/full_size.stet times other batches on a full list, beside a plain merge that needs a second list.

| Batch | In place | Plain merge |
|-|-:|-:|
| 100 additions and removals | 5 ms | 14 ms |
| 100,000 | 14 ms | 14 ms |
| 1,000,000 | 26 ms | 30 ms |
| 10,000,000 | 290 ms | 75 ms |
| 1,000 range removals | 8 ms | 13 ms |

Those take longer than the nights above because there's no memory to keep a change's place in. It's searched for once more if the list is too full to be sure of the fit, and once more if its stretch shifts right. The ranges were timed before the list had a checksum. They now take about a third longer, since the two million tokens that they remove are read.

## What's proved
These hold for every list that the package can make. "A batch" here is a plain batch, a numbered one or a repair, unless the rule says which.

**Which cards are blocked**
- After a batch is applied, a card is blocked exactly if the batch added it, or it was blocked before and the batch didn't remove it. No batch that's accepted both adds and removes a token.
- The list is always sorted and packed, with no token twice.
- `is_blocked` says exactly whether the token is listed. The directory always matches the storage.
- The counts of tokens `added`, `removed` and `moved` are right.

**Refusals**
- A plain batch is refused as malformed exactly when a range is reversed or a change isn't wholly above the one before it, and the refusal names the first such change.
- Any other plain batch is refused exactly when the final list wouldn't fit, and the refusal gives the number of slots that it would need.
- A numbered batch or a repair has exactly the outcome that its table above gives, and each refusal holds what the table says.
- A batch that's refused writes no slot, and leaves the list, its directory, its edition and its checksum exactly as they were.

**Editions and repeats**
- A numbered batch changes the list only from the edition that it was made for.
- A numbered batch or a repair that's accepted leaves the list with the edition and checksum that it gives.
- No batch takes a list's edition back, and a plain batch leaves it alone.
- If a batch is accepted and then sent again at once, it's accepted again, writes nothing and reports no changes.
- A numbered batch that was accepted changes nothing if it's sent again later, whatever batches came in between, so long as the edition wasn't corrected downward. That isn't true of a plain batch, or of a repair for the list's own edition. Either can unblock a card that was blocked in between.
- A repair for an edition below the list's changes nothing.
- `correct_edition` gives the list that edition, and changes nothing else. Whatever the edition was before, a well-formed batch from the corrected one to a later one is then applied, if it fits and has the right checksum.

**Checksums and restoring**
- The checksum is always the count of the listed tokens and the sum of their scrambles. A range's is that of just the listed tokens in it, and a range is refused exactly when it's reversed.
- `from_storage` refuses a count exactly when it's negative or more than the storage's size, and gives both numbers. With any other count, it accepts exactly the lists that are sorted with no repeats, and keeps their tokens. Otherwise it names the first token that's out of order.
- `restore` makes the same checks, and then accepts exactly the tokens that have the saved checksum. Otherwise it gives the checksum that they have. A list that it accepts gets the saved edition.
- `restore` always refuses a saved list in which just one token has changed.
- The steps of `start_up` above refuse just what `from_storage` does, and otherwise keep the tokens and the storage's capacity. The list has the saved checksum exactly when the tokens do. It's then at the saved edition, and otherwise at 0. That they take no second copy is only tested.

**Moves, searches and never stopping**
- A slot gets one write, by a block move or an addition, if it needs a different token. Otherwise it gets none. So each survivor moves at most once, and no move lands on a token that's already in its final place.
- In each pass over a batch, the search for a change's place is told to start at most 8 slots behind the last change's. That it goes on from there, in strides that double, is only tested.
- No saved storage, count, edition, checksum, batch, range or card makes the package panic, and no batch makes it loop forever.

The compiler also checks that `apply`, `apply_numbered`, `apply_repair`, `correct_edition`, `range_checksum` and `is_blocked` never allocate. It checks the package's own build, and not your program's or one for JavaScript.

The claims are on `Blocklist` in blocklist.stet, apart from those on a repeated batch, a late repair, the night after a correction, starting up, a changed token and a whole run without a panic, which are in proved.stet, and those on searches, in merge.stet and search.stet. They use the terms in update.stet, order.stet, batch.stet and checksum.stet. plan.stet has the reasoning for the merge, and damage.stet for a changed token.

## Where the proofs stop
- The right checksum doesn't prove that the tokens are the issuer's. Errors in several tokens could cancel out, and a forger can make them do so.
- Every edition is taken on trust, whether it was saved, or you gave it to `correct_edition`, or a numbered batch or a repair leads to it. One that's too high shuts out later nights, and one that's too low lets late batches in.
- They're about the source. They trust the compiler and Stet's libraries, including the vector store, and suppose that memory doesn't run out.
- `new` doesn't refuse a bad capacity. One that's negative, or too large to reserve, stops the program.
- A write isn't one store by the processor. A block move's stores can overlap, and without AVX-512 they've been seen to put the same token in a slot four times. Writes to the directory aren't counted.
- A write is proved to change no other slot, but not that it never stores a token back where it already is. That's only tested.
- They say nothing about how long a call takes, or about a power cut in the middle of a batch.

Some checks that are proved never to fail are still in the built code.

## What's only tested
- **That the scramble is the issuer's.** The code and the claims share it. Tests compare it with checksums that the issuer gave, of up to a million tokens, and with a plain version.
- **The built code.** test/full_size.stet compares it with a plain merge and a plain checksum, on ten million tokens, on thousands of random lists, and on block moves of every short length and distance. test/vector_code.sh runs that on two optimized builds: the widest version that the machine has, and the one without AVX-512. Nothing runs the versions for arm64, or for an x86-64 processor without AVX2, unless the tests are run on one.
- **That a token in its final place isn't stored back there.** test/stores.sh traces every store with valgrind, for about 100 plain batches, numbered batches and repairs on short lists, and checks that just the slots that need a different token get one. It traces a development build, so it doesn't see what the optimizer or the vector instructions do. It's skipped on a machine without valgrind.
- **That it does little work.** Tests check that a search's probes grow with the log of its distance, that changes which do nothing don't split a block, that neither a small batch or repair nor reading a checksum goes over the rest of a long list, and that a lookup's first guess is close on random tokens.
- **That a check uses the directory.** Tests spoil every token outside a card's page and the two beside it, and the answers stay right. They wouldn't notice a read whose result isn't used.
- **That making or restoring a list takes no second copy of it,** and nor does starting up with damaged tokens. test/recovery.stet runs both recoveries on ten million tokens in 82 MB, as a program that imports the package.
- **The wording of the refusals.**
- **That the examples with their output below them run as shown.** test/readme.sh runs them in a program that adds the package.

As a check on the claims themselves, the merge is also compared with a plain version (model.tests), in storage that records each write. That's done for random lists, and for every list and batch over five tokens, both alone and inside a list that's long enough for the searches to take their strides. Numbered batches and repairs are compared with a plain version of their rules.
