# blocklist
This package keeps a payment terminal's list of blocked card tokens. The list is sorted, and may nearly fill the terminal's memory, so each night's batch of changes is merged into the list's own storage, with no second copy. A batch is applied whole or not at all. Editions and a checksum keep the list in step with the issuer's.

## Start up, apply a batch and check a card
Make a program with `stet new terminal tool empty`, and in its folder run `stet add PATH/TO/blocklist cards/blocklist`. Put this in src/main.stet, and run it with `stet run src/main.stet`.

```stet
import cards/blocklist { Blocklist, Checksum, NumberedBatch, Token }

fn main() {
  // Start up from last night's list, which has three tokens and one spare slot.
  saved = Checksum { count: 3, sum: 16688022215603568420 }
  var list = Blocklist.restore([10, 20, 30, 0], size: 3, edition: 3, saved: saved) catch refusal {
    Console.print("Fetch the whole list, since {refusal}")
    return
  }

  // Apply tonight's batch, once you've checked that it came whole from the issuer.
  issuers = Checksum { count: 3, sum: 16723017998975880874 }
  tonight = NumberedBatch { from: 3, to: 4, changes: [:remove(20), :add(40)], checksum: issuers }
  _ = list.apply_numbered(tonight) catch refusal { Console.print("Refused, since {refusal}") }
  Console.print("{list.tokens()} at edition {list.edition}")

  // Check cards at the counter.
  for card in [Token(20), 40] {
    Console.print("Card {card} is {if list.is_blocked(card) { "blocked" } else { "accepted" }}")
  }
}
```

```text
[10, 30, 40] at edition 4
Card 20 is accepted
Card 40 is blocked
```

A token is any u64, and so is an edition, which is the issuer's number for a version of its list. A checksum has the `count` of the tokens, and the `sum` of their scrambles modulo 2^64 (checksum.stet). To save a list, write out its `tokens()`, `size`, `edition` and `checksum()`. A terminal with nothing saved starts from `Blocklist.new(capacity)`, which is empty and at edition 0.

**Check that each batch or repair came whole from the issuer, editions included, before you hand it over.** Use a signature over the whole message, for example. The checksum only guards against accidents, and it doesn't cover the edition. So the package takes every edition on trust, whether it was sent, saved or corrected.
- If an edition is too high, later nights are refused as `Old`. Newly stolen cards stay unblocked until you [correct it](#correcting-an-edition).
- If it's too low, a late batch can be accepted, and unblock a card that was stolen since.
- The checksum has no secret, and errors in several tokens can cancel out. A forger can block or unblock any cards and still leave the issuer's checksum, so later nights needn't show it.

## Batches
A change is `:add(token)`, `:remove(token)` or `:remove_range(first, last)`, which includes both ends. Each has to lie wholly above the one before it, so a batch that names a token twice is malformed, even if it only repeats a change. Adding a listed token or removing an absent one does nothing, and only the final size has to fit. A batch that's applied reports how many tokens it `added`, `removed` and `moved`.

There are three kinds of batch, and any of them may have no changes.

### A numbered batch
This is a night's batch, though it may cover several nights. It has the edition that it's `from`, the one that it goes `to`, its `changes`, and the `checksum` of the issuer's list afterward. The first row that applies decides, and only the last changes anything.

| If | The outcome |
|-|-|
| `to` isn't above `from` | `BadEditions`, with `from` and `to` |
| The changes are malformed | `Malformed` |
| `to` is below the list's edition | `Old`, with the list's `edition` |
| `to` is the list's edition | It's a repeat. If its checksum is the list's, it's accepted and reports no changes. Otherwise `Mismatch`, with the list's `checksum` |
| `from` isn't the list's edition | `Gap`, with the list's `edition` |
| The list wouldn't fit | `WouldNotFit` |
| The list wouldn't have the batch's checksum | `Mismatch`, with the `checksum` that it would have had |
| None of those | It's applied and reported as a plain batch is, and the edition becomes `to` |

After `Old` or `Gap`, ask the issuer for the batch from the list's edition. After `Mismatch`, ask again, and if it's the same, ask for a repair.

### A repair
To find where a list differs from the issuer's, compare `range_checksum(first, last)` over smaller and smaller ranges. It includes both ends, and fails with `ReversedRange` if `first` is above `last`. The issuer then sends a repair, which has its `changes`, and the `edition` and `checksum` of the list that they lead to. It has no edition that it's from, so it mends a gap too.

```stet
import cards/blocklist { Blocklist, Checksum, NumberedBatch, Repair }

fn main() {
  // This list has drifted. The issuer's edition 3 has 25 in place of 20.
  saved = Checksum { count: 3, sum: 16688022215603568420 }
  var list = Blocklist.restore([10, 20, 30, 0], size: 3, edition: 3, saved: saved)

  fourth = Checksum { count: 4, sum: 9952068357986682291 }
  tonight = NumberedBatch { from: 3, to: 4, changes: [:add(40)], checksum: fourth }
  _ = list.apply_numbered(tonight) catch refusal { Console.print("Refused, since {refusal}") }

  repair = Repair { edition: 4, changes: [:remove(20), :add(25), :add(40)], checksum: fourth }
  _ = list.apply_repair(repair) catch refusal { Console.print("Not repaired, since {refusal}") }
  Console.print("{list.tokens()} at edition {list.edition}")

  fifth = Checksum { count: 3, sum: 16226049403302016997 }
  next_night = NumberedBatch { from: 4, to: 5, changes: [:remove(30)], checksum: fifth }
  _ = list.apply_numbered(next_night) catch refusal { Console.print("Refused, since {refusal}") }
  Console.print("{list.tokens()} at edition {list.edition}")
}
```

```text
Refused, since the list would be left with the checksum (4, 2177052628742197302), which isn't the issuer's
[10, 25, 30, 40] at edition 4
[10, 25, 40] at edition 5
```

Here too the first row that applies decides, and only the last changes anything.

| If | The outcome |
|-|-|
| The changes are malformed | `Malformed` |
| The list wouldn't fit | `WouldNotFit` |
| The list wouldn't have the repair's checksum | `Mismatch`, with the `checksum` that it would have had |
| The repair's edition is below the list's | `Old`, with the list's `edition`, since no repair takes an edition back |
| None of those | It's applied and reported as a plain batch is, and the list takes its edition |

### A plain batch
`list.apply(changes)` takes changes with no editions or checksum, and fails only with `Malformed`, or if they're well formed, with `WouldNotFit`. demo/main.stet shows a week of them.

**A plain batch is applied whenever it's sent, and so is a repair for the edition that the list already has.** If either is sent again later, it can unblock a card that was blocked in between.

## Recovering
### Correcting an edition
If a list's edition is wrong, ask the issuer which one it should be at, and call `correct_edition`. That changes nothing else, and it's the only way that an edition goes down.

```stet
import cards/blocklist { Blocklist, Checksum, NumberedBatch, Repair }

fn main() {
  saved = Checksum { count: 3, sum: 16688022215603568420 }
  var list = Blocklist.restore([10, 20, 30, 0], size: 3, edition: 3, saved: saved)

  // This was sent for edition 4, but one bit flipped on the way.
  _ = list.apply_repair(Repair { edition: 1099511627780, changes: [], checksum: saved })

  fifth = Checksum { count: 4, sum: 2177052628742197302 }
  tonight = NumberedBatch { from: 4, to: 5, changes: [:add(40)], checksum: fifth }
  _ = list.apply_numbered(tonight) catch refusal { Console.print("Refused, since {refusal}") }

  // The issuer confirms that the list should be at edition 4.
  list.correct_edition(4)
  _ = list.apply_numbered(tonight)
  Console.print("{list.tokens()} at edition {list.edition}")
}
```

```text
Refused, since the batch is older than the list, which is at edition 1099511627780
[10, 20, 30, 40] at edition 5
```

**Don't correct an edition just because a batch was refused as `Old`,** since that batch may really be late.

**Don't restore a list from its own tokens,** as in `Blocklist.restore(list.tokens(), …)`. That takes a second copy of them, and the new list has no spare slots.

### Keeping damaged tokens
`restore` fails with `BadCount` if the size is negative or more than the storage's, then with `Unsorted` if the tokens are out of order, and then with `Damaged` if they don't have the saved checksum. The storage is then gone.

`from_storage` checks only the count and order, so it doesn't notice tokens that are missing or damaged. To mend those with a small repair, and not fetch the whole list, copy this `start_up`. If the tokens don't have the saved checksum, it keeps them at edition 0.

```stet
import cards/blocklist { Blocklist, Checksum, Edition, Repair, Token }

fn start_up(
  take storage: List<Token>,
  count: Int,
  edition: Edition,
  saved: Checksum,
) -> Blocklist {
  var list = Blocklist.from_storage(storage, count)
  if list.checksum() == saved { list.correct_edition(edition) }
  list
}

fn main() {
  // [10, 20, 30] was saved at edition 3, but 20 has become 21.
  saved = Checksum { count: 3, sum: 16688022215603568420 }
  var list = start_up([10, 21, 30, 0], count: 3, edition: 3, saved: saved) catch refusal {
    Console.print("Fetch the whole list, since {refusal}")
    return
  }

  if list.checksum() != saved {
    Console.print("Damaged, with the checksum {list.checksum()}")
    Console.print("{list.tokens()} at edition {list.edition}")

    // The terminal asks for a repair, and the issuer sends this.
    _ = list.apply_repair(Repair { edition: 3, changes: [:add(20), :remove(21)], checksum: saved })
  }

  Console.print("{list.tokens()} at edition {list.edition}")
}
```

```text
Damaged, with the checksum (3, 13276458659802669919)
[10, 21, 30] at edition 0
[10, 20, 30] at edition 3
```

Until the repair comes, `is_blocked` goes by the damaged tokens, so here card 20 isn't blocked. And at edition 0 no repair is refused as `Old`, so hand over only the one that you asked for.

**Don't fall back from `restore` to `from_storage` on the same storage.** Both take the storage over, and it's copied if you go on using it. So a fallback takes twice the memory, even when nothing is damaged.

## Before you ship
- A list takes 8 bytes a slot, and 1/256 as much again for its directory. You also have to hold the whole batch, at 24 bytes a change.
- `new` only reserves its memory, so a system that overcommits may run short during a later batch, and not at startup. A capacity that's negative, or too large to reserve, stops the program.
- The list lives in RAM, so saving it and surviving a power cut are up to you. The storage isn't suited to flash, since a block move's stores can overlap. Without AVX-512 they've been seen to put the same token in a slot four times.
- Removed tokens aren't wiped. No call returns them, but they may stay in the spare slots, so use tokens and not card numbers.
- A program that says `must not panic` can't be released if it calls `apply`, `apply_numbered` or `apply_repair`, because Stet doesn't carry the proofs of some guards over from an added package. Write `must only panic explicitly` instead, and put `claim never panics` on your functions that call the package.

## How fast it is
These times are for ten million random tokens, on one core of an Intel Xeon server. Each is the median of seven runs of `stet build bench/hundred_nights.stet -o tmp/nights && tmp/nights`, with `--no-avx512` for the second column.

| | With AVX-512 | With AVX2 only |
|-|-:|-:|
| A numbered batch of 100,000 changes | 12 ms | 15 ms |
| A numbered batch of 1,000,000 | 38 ms | 76 ms |
| A plain batch of 100,000 | 7 ms | 11 ms |
| A plain batch of 1,000,000 | 32 ms | 71 ms |
| A check at the counter | 64 ns | 80 ns |

A repair takes about as long as a numbered batch. A batch never uses a second core, and a very large one is slower than a merge into a second list would be. Checks are slower on tokens that are bunched in clusters.

## What's proved
These hold for every list that the package can make, and for all three kinds of batch unless the rule says which.

- **The right cards are blocked.** After a batch is applied, a card is blocked exactly if the batch added it, or it was blocked before and the batch didn't remove it. The list stays sorted, with no token twice, `is_blocked` always agrees with it, and the reported counts are right.
- **Refusals are exact, and change nothing.** A plain batch is refused exactly when it's malformed or wouldn't fit, and the refusal names the first bad change or the slots needed. A numbered batch or a repair has exactly the outcome that its table gives.
- **An immediate repeat changes nothing.** A batch that's accepted and sent again at once is accepted again, and writes nothing. A numbered batch that was accepted changes nothing if it's sent again later, unless the edition was corrected downward.
- **No batch takes an edition back,** and a plain batch leaves it alone. `correct_edition` changes only the edition, and a well-formed batch from that one to a later one is then applied, if it fits and has the right checksum.
- **The checksum is always that of the listed tokens.** A range's is that of just the tokens in it, and a range is refused exactly when it's reversed.
- **Starting up gives the saved list, or says what's wrong.** `restore`, `from_storage` and `start_up` refuse just what's said above, and otherwise keep the tokens and every spare slot. `restore` and `start_up` give a list its saved edition if the tokens have the saved checksum, and `restore` always refuses a list in which just one token has changed.
- **Each survivor moves at most once.** A slot of the list gets one write, by a block move or an addition, if it needs a different token, and otherwise it gets none. Writes to the directory aren't counted.
- **No batch or saved list stops the program.** No storage, count, edition, checksum, batch, range or card makes the package panic, and no batch makes it loop forever.

The compiler also checks that applying a batch, `correct_edition`, `range_checksum` and `is_blocked` never allocate. It checks the package's own build, and not your program's or one for JavaScript.

The proofs are about the source. They trust the compiler and Stet's libraries, suppose that memory doesn't run out, and say nothing about how long a call takes.

## What's only tested
- **The scramble is the issuer's.** The code and the claims share it, so tests compare it with checksums that the issuer gave, and with a plain version.
- **The built code is right.** test/full_size.stet compares it with a plain merge, on ten million tokens and on thousands of short lists. test/vector_code.sh does so with the machine's widest vectors, and without AVX-512. Nothing runs the versions for arm64, or for x86-64 without AVX2, unless the tests are run on such a machine.
- **A token in its final place isn't stored back there.** A write is proved only to change no other slot. test/stores.sh traces every store of about 100 batches with valgrind, and is skipped without it. It uses a development build, so it doesn't see what the optimizer or the vector instructions do.
- **A small batch does little work.** Each search is proved to be told to start near the last one, but that it goes on in strides that double is only tested. So is that reading a checksum doesn't go over the list.
- **A check reads only the directory, and the tokens in or beside the card's page.** The tests spoil all the others, so they wouldn't notice a read whose result isn't used.
- **Making a list or starting up takes no second copy.** test/recovery.stet runs both recoveries on ten million tokens in 82 MB.
- **The refusals read as they should, and these examples print what's shown.** test/readme.sh runs every example.

As a check on the claims themselves, tests also compare all three kinds of batch with plain versions of their rules.

## Finding your way in the code
blocklist.stet has the calls and their claims, refusals.stet has the ways that they fail, and proved.stet has the rules about several calls. A batch is checked in batch.stet and tried in trial.stet, which writes nothing. Then search.stet finds each change's place, and merge.stet moves the tokens between changes as blocks. lookup.stet checks a card, by a directory of every 256th token that slots.stet keeps. The top of each file says more.

Tests of the public calls are in tests/, and each module's own are beside it. `stet test --scripts` also runs the programs in test/.
