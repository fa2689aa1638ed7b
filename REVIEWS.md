# Reviews

## 2027-01-07, at caf4fdd
**No bug found.**

### What was tried
All but the trace went through programs that add the package.
- About 76,000 plain batches, numbered batches and repairs, against a separate model in Python, on builds with AVX-512, without it and for development. Every list, summary, refusal, lookup, restore and range checksum agreed. The lists were full or had room, ended at the edges of pages, and held dense, clustered or extreme tokens. Batches were repeated, late, malformed or missing a change, with editions up to 2^64 - 1 and impossible counts.
- Fifteen awkward shapes of batch on ten million tokens, with up to ten million changes. None took much over half a second. Small batches on a hundred million tokens peaked at 806 MB, of which the list is 800.
- The optimized build without AVX-512, under valgrind. It had no bad access to memory, and test/stores.sh's 105 batches stored in just the slots that needed it. (That left out the script's deliberate store in place, which the optimizer drops.)
- The ticket's case 6, README.md's three examples, and a release that uses its way around `must not panic`.

### For the owner to decide
Each of these follows the tickets, or is named in README.md or NOTES.md, but could hurt. Each starts from [10, 20, 30] at edition 3, with room to spare. C[…] is the checksum of those tokens.

1. **One damaged edition shuts out every later night.** A repair for edition 4 has no changes and C[10, 20, 30], but one bit flips, and it arrives for edition 1099511627780. It's accepted. The batch from 4 to 5 that adds 40 is then refused as old, and so is a correct repair for edition 5, so 40 stays unblocked. A numbered batch's damaged `to` does the same. The caller has to rebuild the list, with `restore` or otherwise, and the refusal makes the good batch look like the faulty one. You accepted that a saved edition is on trust, but this one comes in a message. Should the caller guard it too, or should a repair be able to lower an edition? That's the open question in NOTES.md: the ticket has the list take any repair's edition, and the program refuses a lower one.
2. **A repair that's sent again can unblock a stolen card.** A repair for edition 3 removes 20, with C[10, 30]. A plain batch then blocks 20. The same repair comes again and is accepted, reporting 1 removed, and 20 isn't blocked. The ticket asks that such a repair be applied, and a plain batch that's sent again does the same. It matters if plain batches are used for urgent blocks between nights.
3. **A forged repair needs only the list's checksum.** One for edition 3, with C[10, 20, 30], removes 20 and 30 and adds 31 and 10606894272655397098. It's accepted, and the list still has the issuer's checksum, so the nightly check won't show it. Finding that token takes one line of arithmetic. README.md tells callers to check a batch's sender by other means, and the same goes for a repair.
