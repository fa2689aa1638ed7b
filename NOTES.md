# Notes

## Open questions
- Should a saved edition be guarded too? The ticket's checksum covers only the tokens, so a damaged edition is restored without complaint. If it's too high, the issuer's batches are then refused as old, and no plain batch can mend that. For now the caller has to restore the list again with the right edition.

## Rules that must always hold
1. After a batch is applied, a card is blocked exactly if the batch added it, or it was blocked before and the batch didn't remove it. The list stays sorted and packed, with no token twice.
2. The check at the counter always agrees with the list.
3. A batch that is malformed or wouldn't fit is never applied, and no other plain batch is refused. A refusal, or a repeat of a numbered batch, writes nothing.
4. Each surviving token moves at most once per batch, and a token that's already in its final place isn't rewritten.
5. Applying the same batch twice changes nothing further.
6. An update needs no memory beyond the list's own storage.
7. No batch, range or saved data stops the program, whatever its counts, editions and checksum. Restoring gives exactly the saved list, or a refusal that says what's wrong.
8. Each search goes on from the last one, in growing strides. Its work depends on its distance from the change before, and not from an end of the list.
9. The check at the counter finds its page by the directory, and reads the list's tokens only in or beside that page.
10. A numbered batch changes the list only from the edition that it was made for, and only into a list with the issuer's checksum.
11. A list's edition never goes back, and a plain batch leaves it alone.
12. The checksum is always that of the tokens that are listed, and reading it or the edition doesn't go over the list.
13. A batch may read the tokens that it removes, but a small one doesn't go over the rest of the list. Beyond finding them, a range's checksum reads only the tokens in the range.

## Other rules
- A batch that is both malformed and too large is reported as malformed, at its first bad change.
