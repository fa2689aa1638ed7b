# Notes

## Open questions
There are none.

## Rules that must always hold
1. After a batch, a card is blocked exactly if the batch added it, or it was blocked before and the batch didn't remove it. The list stays sorted and packed, with no token twice.
2. The check at the counter always agrees with the list.
3. A batch that is malformed or wouldn't fit leaves the list untouched, and no other batch is refused.
4. Each surviving token moves at most once per batch, and a token that's already in its final place isn't rewritten.
5. Applying the same batch twice changes nothing further.
6. An update needs no memory beyond the list's own storage.
7. Restoring never stops the program, whatever the storage and the count. It gives exactly the saved list, or a refusal that says what's wrong.
8. Each search goes on from the last one, in growing strides. Its work depends on its distance from the change before, and not from an end of the list.
9. The check at the counter finds its page by the directory, and reads the list's tokens only in or beside that page.

## Other rules
- A batch that is both malformed and too large is reported as malformed, at its first bad change.
