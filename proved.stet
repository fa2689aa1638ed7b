// Rules about several calls, in four groups: repeats, late messages, damage and recovery, and never
// stopping. These functions are here only to be proved. Nothing runs them, and other programs can't
// import them.

import ./batch { is_well_formed }
import ./blocklist {
  BadCount, Blocklist, Change, Checksum, Edition, NumberedBatch, Repair, Summary, Token, Unsorted,
}
import ./damage { one_wrong_token_is_noticed }
import ./order { is_rising }
import ./recipes/startup { start_up }
import ./update { repeat_changes_nothing, updated }

// ---- Repeats ----

// A plain batch that has been accepted is accepted again, and then writes and reports nothing.
pub fn apply_twice(edit list: Blocklist, batch: [Change]) -> ProofOnly<Bool> {
  claim result

  spec before = list.tokens()
  _ = list.apply(batch) catch _ { return proof_only(true) }
  spec once = list
  proof repeat_changes_nothing(before, batch)
  summary = list.apply(batch) catch _ { return proof_only(false) }
  prove list.tokens() == once.tokens()
  prove list.writes() == once.writes()
  proof_only(identical(list, once) and summary == Summary {})
}

// A numbered batch that has been accepted is accepted again, and then writes and reports nothing.
pub fn apply_numbered_twice(edit list: Blocklist, batch: NumberedBatch) -> ProofOnly<Bool> {
  claim result

  _ = list.apply_numbered(batch) catch _ { return proof_only(true) }
  spec once = list
  summary = list.apply_numbered(batch) catch _ { return proof_only(false) }
  proof_only(identical(list, once) and summary == Summary {})
}

// A repair that has been accepted is accepted again, and then writes and reports nothing, though
// its changes are gone through again.
pub fn apply_repair_twice(edit list: Blocklist, repair: Repair) -> ProofOnly<Bool> {
  claim result

  spec before = list.tokens()
  _ = list.apply_repair(repair) catch _ { return proof_only(true) }
  spec once = list
  proof repeat_changes_nothing(before, repair.changes)
  summary = list.apply_repair(repair) catch _ { return proof_only(false) }
  prove list.tokens() == once.tokens()
  prove list.writes() == once.writes()
  proof_only(identical(list, once) and summary == Summary {})
}

// ---- Late messages ----

// A numbered batch that's sent again can't unblock a card that was stolen since, whether the card
// was blocked by a plain batch, a numbered one or a repair.
pub fn send_again(
  edit list: Blocklist,
  batch: NumberedBatch,
  plain: [Change],
  later: NumberedBatch,
  repair: Repair,
  card: Token,
) -> Bool {
  claim result

  _ = list.apply_numbered(batch) catch _ { return true }
  _ = list.apply(plain) catch _ {}
  _ = list.apply_numbered(later) catch _ {}
  _ = list.apply_repair(repair) catch _ {}
  was_blocked = list.is_blocked(card)
  _ = list.apply_numbered(batch) catch _ {}
  list.is_blocked(card) == was_blocked
}

// A repair can't block or unblock a card if it comes after a later night's batch has been accepted.
pub fn repair_late(
  edit list: Blocklist,
  later: NumberedBatch,
  repair: Repair,
  card: Token,
) -> Bool {
  require repair.edition < later.to
  claim result

  _ = list.apply_numbered(later) catch _ { return true }
  was_blocked = list.is_blocked(card)
  _ = list.apply_repair(repair) catch _ {}
  list.is_blocked(card) == was_blocked
}

// ---- Damage and recovery ----

// A saved list is never restored with one of its tokens changed, whatever it was changed to.
pub fn restore_with_wrong_token(list: Blocklist, slot: Size, wrong: Token) -> Bool {
  require slot < list.size, wrong != list.tokens()[slot]
  claim not result

  var storage = copy list.tokens()
  storage[slot] = wrong
  proof one_wrong_token_is_noticed(list.tokens(), slot, wrong, list.checksum())
  _ = Blocklist.restore(storage, list.size, list.edition, list.checksum()) catch _ { return false }
  true
}

// A terminal that starts up by the recipe keeps its tokens and its spare slots, damaged or not. It
// can tell damage by the checksum, and only then loses its edition.
pub fn start_up_by_recipe(
  take storage: List<Token>,
  count: Int,
  edition: Edition,
  saved: Checksum,
) -> Blocklist fails BadCount | Unsorted {
  spec loaded = old storage
  spec is_good_count = 0 <= count <= loaded.size
  claim (fails BadCount) == not is_good_count
  claim succeeds == (is_good_count and is_rising(loaded[..count]))
  claim if succeeds {
    result.tokens() == loaded[..count]
      and result.capacity() == loaded.size
      and (result.checksum() == saved) == saved.is_of(loaded[..count])
      and result.edition == if saved.is_of(loaded[..count]) { edition } else { 0 }
  }

  claim never panics

  start_up(storage, count, edition, saved)
}

// However wrong a list's edition was, once it's corrected the next night gets in, even if it needs
// every spare slot. None of that takes any memory.
pub fn correct_then_apply(edit list: Blocklist, night: NumberedBatch) -> Bool {
  spec after = updated((old list).tokens(), night.changes)
  spec is_sound = night.from < night.to and is_well_formed(night.changes)
  claim if is_sound and after.size <= (old list).capacity() and night.checksum.is_of(after) {
    result and list.tokens() == after
  }

  claim never panics
  claim never allocates

  list.correct_edition(night.from)
  _ = list.apply_numbered(night) catch _ { return false }
  true
}

// ---- Never stopping ----

// `must not panic` doesn't give these rules, since it leaves a `require` or a ranged parameter for
// the importer to meet.

// No saved storage, count, plain batch or card can stop a terminal.
pub fn run_terminal(take storage: List<Token>, count: Int, batch: [Change], card: Token) -> Bool {
  claim never panics

  var list = Blocklist.from_storage(storage, count) catch _ { Blocklist.new(0) }
  _ = list.apply(batch) catch _ {}
  list.is_blocked(card)
}

// No saved edition or checksum, numbered batch, repair or range can stop a terminal.
pub fn run_numbered_terminal(
  take storage: List<Token>,
  count: Int,
  edition: Edition,
  saved: Checksum,
  batch: NumberedBatch,
  repair: Repair,
  first: Token,
  last: Token,
) -> Bool {
  claim never panics

  var list = Blocklist.restore(storage, count, edition, saved) catch _ { Blocklist.new(0) }
  _ = list.apply_numbered(batch) catch _ {}
  _ = list.apply_repair(repair) catch _ {}
  part = list.range_checksum(first, last) catch _ { return false }
  part == list.checksum()
}
