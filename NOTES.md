# Notes

## Open questions
None.

## Rules that must always hold
1. After a batch is applied, a card is blocked exactly if the batch added it, or it was blocked before and the batch didn't remove it. The list stays sorted and packed, with no token twice.
2. The check at the counter always agrees with the list.
3. A batch that is malformed or wouldn't fit is never applied, and no other plain batch is refused. A refusal, or a repeat of a numbered batch, writes nothing.
4. Each surviving token moves at most once per batch, and a token that's already in its final place isn't rewritten.
5. Applying the same batch twice changes nothing further.
6. An update needs no memory beyond the list's own storage.
7. No batch, range or saved data stops the program, whatever its counts, editions and checksum. Restoring gives exactly the saved list, or a refusal that says what's wrong.
8. Each search goes on from the last one, in growing strides. Its work depends on its distance from the change before, and not from an end of the list.
9. The check at the counter finds its page by the directory, and reads the list's tokens only in or beside that page.
10. A numbered batch changes the list only from the edition that it was made for, and only into a list with the issuer's checksum.
11. No batch or repair ever takes a list's edition back, and a plain batch leaves it alone. It goes down only when the caller corrects it.
12. The checksum is always that of the tokens that are listed, and reading it or the edition doesn't go over the list.
13. A batch may read the tokens that it removes, but a small one doesn't go over the rest of the list. Beyond finding them, a range's checksum reads only the tokens in the range.
14. A repair changes the list only into one with the issuer's checksum, and leaves it at the repair's edition. One that's refused writes nothing.
15. A repair blocks and unblocks the same cards as a plain batch, with no more moves or memory, and never stops the program.
16. Correcting an edition changes nothing else. It writes no slot, copies nothing and never stops the program, and later batches and repairs are judged by the corrected edition.
17. A terminal can start up from one load of its storage, and keep tokens that are damaged, at edition 0. That takes no second copy, loses no spare slot and never stops the program.

## Other rules
- A batch that is both malformed and too large is reported as malformed, at its first bad change.
