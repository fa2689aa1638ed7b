# blocklist
Merges a sorted batch of additions and removals into a packed, sorted list of blocked card tokens, in the list's own storage.
