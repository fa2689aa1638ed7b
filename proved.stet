// Rules about several calls, which are here only to be proved. Other programs can't import them.

import ./blocklist { Blocklist, Change, Summary, Token }
import ./update { repeat_changes_nothing }

// Nothing that a terminal reads from outside can stop it. `must not panic` doesn't say that, since
// it leaves a `require` or a ranged parameter for the importer to meet.
pub fn run_terminal(take storage: List<Token>, count: Int, batch: [Change], card: Token) -> Bool {
  claim never panics

  var list = Blocklist.from_storage(storage, count) catch _ { Blocklist.new(0) }
  _ = list.apply(batch) catch _ {}
  list.is_blocked(card)
}

// A batch that has been accepted is accepted again, and then writes nothing and reports nothing.
pub fn apply_twice(edit list: Blocklist, batch: [Change]) -> ProofOnly<Bool> {
  claim result

  spec before = list.tokens()
  _ = list.apply(batch) catch _ { return proof_only(true) }
  spec once = list
  proof repeat_changes_nothing(before, batch)
  summary = list.apply(batch) catch _ { return proof_only(false) }
  proof_only(identical(list, once) and summary == Summary {})
}
