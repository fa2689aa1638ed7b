# Reviews

## 2027-01-07, at caf4fdd
**No bug found.**

### What was tried
All but the trace went through programs that add the package.
- About 76,000 plain batches, numbered batches and repairs, against a separate model in Python, on builds with AVX-512, without it and for development. Every list, summary, refusal, lookup, restore and range checksum agreed. The lists were full or had room, ended at the edges of pages, and held dense, clustered or extreme tokens. Batches were repeated, late, malformed or missing a change, with editions up to 2^64 - 1 and impossible counts.
- Fifteen awkward shapes of batch on ten million tokens, with up to ten million changes. None took much over half a second. Small batches on a hundred million tokens peaked at 806 MB, of which the list is 800.
- The optimized build without AVX-512, under valgrind. It had no bad access to memory, and test/stores.sh's 105 batches stored in just the slots that needed it. (That left out the script's deliberate store in place, which the optimizer drops.)
- The ticket's case 6, README.md's three examples, and a release that uses its way around `must not panic`.

### For the owner to decide
Each of these follows the tickets, or is named in README.md or NOTES.md, but could hurt. Each starts from [10, 20, 30] at edition 3, with room to spare. C[…] is the checksum of those tokens.

1. **One damaged edition shuts out every later night.** A repair for edition 4 has no changes and C[10, 20, 30], but one bit flips, and it arrives for edition 1099511627780. It's accepted. The batch from 4 to 5 that adds 40 is then refused as old, and so is a correct repair for edition 5, so 40 stays unblocked. A numbered batch's damaged `to` does the same. The caller has to rebuild the list, with `restore` or otherwise, and the refusal makes the good batch look like the faulty one. You accepted that a saved edition is on trust, but this one comes in a message. Should the caller guard it too, or should a repair be able to lower an edition? That's the open question in NOTES.md: the ticket has the list take any repair's edition, and the program refuses a lower one.
2. **A repair that's sent again can unblock a stolen card.** A repair for edition 3 removes 20, with C[10, 30]. A plain batch then blocks 20. The same repair comes again and is accepted, reporting 1 removed, and 20 isn't blocked. The ticket asks that such a repair be applied, and a plain batch that's sent again does the same. It matters if plain batches are used for urgent blocks between nights.
3. **A forged repair needs only the list's checksum.** One for edition 3, with C[10, 20, 30], removes 20 and 30 and adds 31 and 10606894272655397098. It's accepted, and the list still has the issuer's checksum, so the nightly check won't show it. Finding that token takes one line of arithmetic. README.md tells callers to check a batch's sender by other means, and the same goes for a repair.

## 2027-01-07, a second review, at c1210c7
**No bug found.** This looked where the first review didn't: at other builds, and at how a caller holds the list.

### What was tried
All of it went through programs that add the package.
- 26,400 plain batches, numbered batches and repairs, with 93 million lookups, against a separate model that uses a set. They ran on each of five builds: a release, `--min`, JavaScript, Wasm, and the version for x86-64 without AVX2, which was chosen by hiding AVX in a debugger. Every answer agreed. Tokens were random or bunched around 0, 2^32, 2^53, 2^63 and 2^64, and editions crossed 2^53.
- A numbered batch that shifts nearly every token right, and a repair that shifts them back. On 600 million tokens, which is past 4 GB, each took under a second, and memory peaked at 4,829 MB, of which the list is 4,800. On ten million, each took under 0.1 s in Wasm and about 0.5 s in JavaScript.
- Ten million tokens kept in a field, in an optional and behind a port. No batch copied the list. A copy of a list doesn't change with the original.
- Callers on several cores, racing to send the same 500 numbered batches through a locked port, with checks in between. Each batch was applied once, and every check was right.
- The ticket's case 6 from Python, through a small wrapper.

The build for arm64 compiles, but there was nothing here to run it on.

### For the owner to decide
The first review's three points still stand. Each of these too follows the tickets or README.md, but could hurt.

4. **An edition that's damaged downward lets an old batch unblock a card.** The issuer's editions 4, 5 and 6 are [10, 20, 30], [10, 30] and [10, 20, 30]. A list of [10, 30] at edition 2 gets a repair for edition 6, which adds 20, but one bit flips, and it arrives for edition 4. It's accepted. The batch from 4 to 5 then comes late, is accepted, and unblocks 20. Without the flip, it's refused as old. README.md warns only of damage upward. Letting a repair lower an edition, as point 1 asks, wouldn't help here, but guarding the edition would.
5. **Correcting an edition in the plain way takes a second list, and loses the spare slots.** README.md says to `restore` the list at the right edition, but no call gives its storage back. `Blocklist.restore(list.tokens(), list.size, 4, list.checksum())` compiles without a warning. On ten million tokens with 20,000 slots spare, it peaks at 160 MB in place of 80, and runs out of memory under a limit of 100 MB. The new list has no spare slots, so a batch that adds one token is refused as `WouldNotFit`. Dropping the list and loading it again from a saved copy stays within the limit. Should README.md say so, or should a list be able to give up its storage?
6. **Keeping damaged tokens for a repair doubles the memory at startup.** `Damaged` doesn't give the storage back either. So a caller may write `Blocklist.restore(storage, …) catch _ { Blocklist.from_storage(storage, size) }`. That copies the storage even when nothing is damaged, with the same figures as in point 5, and no warning. README.md does say that storage is copied if you go on using it. Loading it again inside the `catch` takes no more memory.
7. **A damaged capacity stops the program.** `Blocklist.new` exits with 101 for -1, and here with 102 for 4,294,967,295. README.md says so. It matters only if a terminal reads its capacity from saved data, and then it would stop at every startup, as it once did for a bad count.

Two lesser things are refused by the compiler, so they can't give a wrong answer. A caller's record that holds a `Checksum` can't be `Json`, so it has to hold the count and the sum instead. And a wrapper for Python can't export `Change` or `Checksum`, so it needs types of its own.
