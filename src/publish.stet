// Uploads some tables, and makes one active once the configurator has acknowledged them all.
import codec
import json { Json }
import sha256
import ./tap_table { TapTable }

pub type TableId = Text where not it.is_empty(), "can't be empty"

// The configurator's word that it has stored the file with this checksum under this id.
pub data Receipt is Json { id: TableId, sha256: Text }

// The provider sets the time limits. Each Text is a reason to show the user.
pub port Configurator {
  upload(table: TapTable) within forever -> stored(Receipt) | failed(Text)
  activate(id: Str) within forever -> active | refused(Text) | unconfirmed(Text)
}

pub type Failure =
  | not_acknowledged(name: Text?, reason: Text)
  | activation_refused(id: TableId, reason: Text)
  | activation_unconfirmed(id: TableId, reason: Text)  // The table may be active, or become so.

// Calls `on_acknowledged` for each table as soon as it's acknowledged. Then it makes the table at
// `chosen` active, if there is one, and returns its id.
pub fn publish(
  tables: [TapTable],
  chosen: Size?,
  on_acknowledged: fn(TapTable, TableId),
) -> TableId? {
  require if chosen is some(at) { at < tables.size }

  // The tables are uploaded once each and in order, and none after one that isn't acknowledged.
  claim before Configurator.upload(sent) {
    count = Configurator.upload.calls.size
    count < tables.size
      and is_same_table(sent, tables[count])
      and are_acknowledged(tables[..count], Configurator.upload.calls)
  }

  // Only the chosen table is ever made active, and only once every table is acknowledged.
  claim before Configurator.activate(id) {
    are_acknowledged(tables, Configurator.upload.calls)
      and chosen is some(at)
      and id_from(Configurator.upload.calls[at]) == id
  }

  claim Configurator.activate.calls.size <= 1
  claim never uses network except [Configurator]

  // The outcome is true to what the configurator said.
  claim (fails Failure(:not_acknowledged(_, _)))
    == not are_acknowledged(tables, Configurator.upload.calls)
  claim if chosen is not none { succeeds == (Configurator.activate returned :active) }
  claim if chosen is none {
    succeeds == are_acknowledged(tables, Configurator.upload.calls)
  }

  // `publish_job` leans on this, for its proof that exit code 0 needs a stored upload. It follows
  // from the claims above, but the prover doesn't always find that.
  claim if succeeds and not tables.is_empty() { Configurator.upload returned :stored(_) }

  claim if succeeds { (result is none) == (chosen is none) }
  claim if succeeds and result is some(id) { Configurator.activate(id) called }
  claim if fails Failure(:not_acknowledged(_, _)) { Configurator.activate never called }
  claim if fails Failure(:not_acknowledged(name, _)) {
    // It gives up only on an upload that it made, and names that table.
    count = Configurator.upload.calls.size
    1 <= count <= tables.size
      and name == tables[count - 1].description.name
      and not are_acknowledged(tables[..count], Configurator.upload.calls)
  }

  claim if fails Failure(:activation_refused(_, _)) { Configurator.activate returned :refused(_) }

  var ids = List<TableId>(), first_holders = Map<Text, Size>()
  for at, table in tables {
    invariant ids.size == at and are_acknowledged(tables[..at], Configurator.upload.calls)
    invariant every done in 0..at { id_from(Configurator.upload.calls[done]) == ids[done] }
    invariant every id, first in first_holders { first < at and ids[first] == id }
    invariant every done in 0..at {
      first_holders.get(ids[done]) is some(first) and tables[first].csv == tables[done].csv
    }

    id = upload(table)
    holder = tables[first_holders.get_or_insert(id, at)]
    if holder.csv != table.csv {
      fail Failure.not_acknowledged(table.description.name, reused_id(id, holder))
    }

    ids.push(id)
    on_acknowledged(table, id)
  }

  id = ids[try chosen]
  match Configurator.activate(id) {
    :active => id
    :refused(reason) => fail Failure.activation_refused(id, reason)
    :unconfirmed(reason) => fail Failure.activation_unconfirmed(id, reason)
    :timed_out | :canceled | :malformed => fail Failure.activation_unconfirmed(id, interrupted)
  }
}

// Returns the id from a receipt that has this file's checksum.
fn upload(table: TapTable) -> TableId {
  name = table.description.name
  receipt = match Configurator.upload(table) {
    :stored(receipt) => receipt
    :failed(reason) => fail Failure.not_acknowledged(name, reason)
    :timed_out | :canceled | :malformed => fail Failure.not_acknowledged(name, interrupted)
  }

  if receipt.sha256 != table.description.sha256 {
    fail Failure.not_acknowledged(name, "the configurator's checksum isn't that of the table")
  }

  receipt.id
}

const interrupted = "the call was interrupted"

fn reused_id(id: TableId, holder: TapTable) -> Text {
  name = holder.description.name else "an earlier table"
  "it got the id {id}, as did {name}, a different file that may now have been overwritten"
}

pub spec fn is_same_table(a: TapTable, b: TapTable) -> Bool {
  a.csv == b.csv and identical(a.description, b.description)
}

spec fn id_from(upload: CallOf<Configurator.upload>) -> TableId? {
  if upload.result is some(:stored(receipt)) { receipt.id } else { none }
}

// Whether each table's upload got a receipt with its file's checksum, and no two different files
// got the same id.
spec fn are_acknowledged(tables: [TapTable], uploads: [CallOf<Configurator.upload>]) -> Bool {
  uploads.size == tables.size and every at, table in tables {
    uploads[at].result is some(:stored(receipt))
      and receipt.sha256 == codec.hex_of(sha256.sha256_of(table.csv))
      and every earlier in 0..at {
        id_from(uploads[earlier]) != receipt.id or tables[earlier].csv == table.csv
      }
  }
}
