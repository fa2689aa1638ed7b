# Notes

## Open questions
None.

## Rules that must always hold
"A batch" is a plain batch, a numbered one or a repair, unless the rule says which.

1. After a batch is applied, a card is blocked exactly if the batch added it, or it was blocked before and the batch didn't remove it. The list stays sorted and packed, with no token twice.
2. The check at the counter always agrees with the list. It finds its page by the directory, and reads the list's tokens only in or beside that page.
3. A batch that is malformed or wouldn't fit is never applied, and no other plain batch is refused. A refusal, or a repeat of a numbered batch, writes nothing.
4. Each surviving token moves at most once per batch, and a token that's already in its final place isn't rewritten.
5. Applying the same batch twice changes nothing further.
6. A numbered batch or a repair changes the list only into one with the issuer's checksum, and leaves it at the issuer's edition. A numbered batch does so only from the edition that it was made for.
7. No batch takes a list's edition back, and a plain batch never changes it. It goes down only when the caller corrects it. A correction changes nothing else and writes no slot, and later batches are judged by the corrected edition.
8. Restoring gives exactly the saved list, or a refusal that says what's wrong. A terminal can instead keep damaged tokens, at edition 0, from one load of its storage and with every spare slot.
9. No batch or correction needs memory beyond the list's own storage, and starting up takes no second copy of it.
10. No batch, correction, range or saved data stops the program, whatever its counts, editions and checksum.
11. Each search goes on from the last one, in growing strides, so its work depends on its distance from the change before. A batch may read the tokens that it removes, but a small one doesn't go over the rest of the list.
12. The checksum is always that of the tokens that are listed, and reading it or the edition doesn't go over the list. Beyond finding them, a range's checksum reads only the tokens in the range.

## Other rules
- A range that's both reversed and out of order is reported as reversed.
