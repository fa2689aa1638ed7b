# Notes

## Open questions
- **May two changes in a batch name the same token?** SPEC.md doesn't say what "malformed" is. Today they may not: a repeated change, overlapping ranges and an addition inside a removed range all refuse the batch. Choosing between an addition and a removal could let a stolen card through, and a repeat suggests that the batch was put together wrongly.
- **How wide is a token?** Today it's any 64-bit unsigned number, which holds every 19-digit card number.
- **Must an update survive a power cut?** Today the list is in memory, and saving it is the caller's job. If it were in flash, a cut in the middle of an update would need a journal, and block moves would need care too, since they can store the same token in a slot several times.
- **Should `new` touch all of its memory?** Today it only reserves it, so a system that overcommits may run short during a later batch, and not at startup. Filling the slots at once would make startup slower.
- **Must removed tokens be wiped?** Today they may stay in the spare slots at the end of the storage. No call returns them, but a memory dump would, which matters if tokens are real card numbers.

## Rules that must always hold
1. After a batch, a card is blocked exactly if the batch added it, or it was blocked before and the batch didn't remove it. The list stays sorted and packed, with no token twice.
2. The check at the counter always agrees with the list.
3. A batch that is malformed or wouldn't fit leaves the list untouched, and no other batch is refused.
4. Each surviving token moves at most once per batch, and a token that's already in its final place isn't rewritten.
5. Applying the same batch twice changes nothing further.
6. An update needs no memory beyond the list's own storage.
7. Restoring never stops the program, whatever the storage and the count. It gives exactly the saved list, or a refusal that says what's wrong.

## Other rules
- A batch that is both malformed and too large is reported as malformed, at its first bad change.
