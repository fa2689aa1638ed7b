// Rules about several calls, which are here only to be proved. Other programs can't import them.

import ./blocklist { Blocklist, Change, Summary }
import ./update { repeat_changes_nothing }

// A batch that has been accepted is accepted again, and then writes nothing and reports nothing.
pub fn apply_twice(edit list: Blocklist, batch: [Change]) -> ProofOnly<Bool> {
  claim result

  spec before = list.tokens()
  _ = list.apply(batch) catch _ { return proof_only(true) }
  spec once = list
  proof repeat_changes_nothing(before, batch)
  summary = list.apply(batch) catch _ { return proof_only(false) }
  proof_only(identical(list, once) and summary == Summary {})
}
