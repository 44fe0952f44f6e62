// Uploads a table, and makes it active once the configurator has acknowledged it.
import codec
import json { Json }
import sha256
import ./tap_table { TapTable }

pub type TableId = Text where not it.is_empty(), "can't be empty"

// The configurator's word that it has stored the file with this checksum under this id.
pub data Receipt is Json { id: TableId, sha256: Text }

// The provider sets the time limits. Each Text is a reason to show the user.
pub port Configurator {
  upload(table: TapTable) within forever -> stored(Receipt) | failed(Text)
  activate(id: Str) within forever -> active | refused(Text) | unconfirmed(Text)
}

pub type Failure =
  | not_acknowledged(reason: Text)
  | activation_refused(id: TableId, reason: Text)
  | activation_unconfirmed(id: TableId, reason: Text)  // The table may be active, or become so.

// Returns the id of the table, which is now the active one.
pub fn publish(table: TapTable) -> TableId {
  // Only a table that was acknowledged, with its file's checksum, is ever made active.
  claim before Configurator.activate(id) {
    any Configurator.upload(sent) returned :stored(receipt) {
      sent.csv == table.csv
        and identical(sent.description, table.description)
        and receipt.sha256 == codec.hex_of(sha256.sha256_of(sent.csv))
        and receipt.id == id
    }
  }

  claim Configurator.upload.calls.size == 1 and Configurator.activate.calls.size <= 1
  claim never uses network except [Configurator]

  // The outcome is true to what the configurator said.
  claim succeeds == (Configurator.activate returned :active)
  claim if succeeds { Configurator.activate(result) called }
  claim if fails Failure(:not_acknowledged(_)) { Configurator.activate never called }
  claim if fails Failure(:activation_refused(_, _)) { Configurator.activate returned :refused(_) }

  receipt = match Configurator.upload(table) {
    :stored(receipt) => receipt
    :failed(reason) => fail Failure.not_acknowledged(reason)
    :timed_out | :canceled | :malformed => fail Failure.not_acknowledged(interrupted)
  }

  if receipt.sha256 != table.description.sha256 {
    fail Failure.not_acknowledged("the configurator's checksum isn't that of the table")
  }

  match Configurator.activate(receipt.id) {
    :active => receipt.id
    :refused(reason) => fail Failure.activation_refused(receipt.id, reason)
    :unconfirmed(reason) => fail Failure.activation_unconfirmed(receipt.id, reason)
    :timed_out | :canceled | :malformed =>
      fail Failure.activation_unconfirmed(receipt.id, interrupted)
  }
}

const interrupted = "the call was interrupted"
