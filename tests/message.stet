// A numbered batch or a repair, so that one test can check what the two have in common. It's only
// for tests, but isn't a .tests file, since the programs in test/ and tracing/ use it too.

import blocklist { Blocklist, Change, Checksum, Edition, NumberedBatch, Repair, Summary }

pub type Message = numbered(NumberedBatch) | repair(Repair)

pub fn Message.send_to(self, edit list: Blocklist) -> Summary {
  match self {
    :numbered(batch) => list.apply_numbered(batch)
    :repair(repair) => list.apply_repair(repair)
  }
}

pub fn Message.changes(self) -> [Change] {
  match self {
    :numbered(batch) => batch.changes
    :repair(repair) => repair.changes
  }
}

// The edition that a list has once it has accepted the message.
pub fn Message.edition(self) -> Edition {
  match self {
    :numbered(batch) => batch.to
    :repair(repair) => repair.edition
  }
}

// The checksum that a list has once it has accepted the message.
pub fn Message.checksum(self) -> Checksum {
  match self {
    :numbered(batch) => batch.checksum
    :repair(repair) => repair.checksum
  }
}

// The same message, with its last change lost on the way.
pub fn Message.cut_short(self) -> Message {
  changes = @changes()[..@changes().size - 1]
  match self {
    :numbered(batch) => :numbered(NumberedBatch { ..batch, changes })
    :repair(repair) => :repair(Repair { ..repair, changes })
  }
}
