// What a run prints of its tables, and of how publishing them went. A table has a name only if it's
// from a plan, and only then does it get a line of its own.
import io
import system { unquoted_line }
import ./publish { Failure, TableId }
import ./tap_table { TapTable }

pub fn print_table(table: TapTable) {
  if table.description.name is some(name) { Console.print("# {name}") }
  Console.print(table.csv.trim_end())
}

// The table is stored whether or not this can be printed, so it doesn't fail.
pub fn report_acknowledged(table: TapTable, id: TableId) {
  name = table.description.name else return
  line: LogLine = "{unquoted_line(name)} {unquoted_line(table.description.sha256)} {id}"
  io.write_stdout("{line}\n") catch _ { Log.line(line) }
}

// The table is active whether or not this can be printed, so it doesn't fail.
pub fn report_active(table: TapTable, id: TableId) {
  message: LogLine = "Table {id} is active."
  io.write_stdout("{message}\n") catch e {
    if table.description.name is not none { Log.line(message) }  // Like the plan's lines before it.
    Log.line("polytap: table {id} is active, but that couldn't be printed: {e}")
  }
}

// Returns the run's exit code.
pub fn report_failure(failure: Failure) -> u8 {
  claim result == exit_code_for(failure)

  match failure {
    :not_acknowledged(name, reason) => {
      upload =
        unquoted_line(if name is some(table) { "the upload of {table}" } else { "the upload" })
      io.report(
        1,
        "polytap: {upload} wasn't acknowledged, so nothing was made active: {unquoted_line(reason)}",
      )
    }
    :activation_refused(id, reason) =>
      io.report(3, "polytap: table {id} was uploaded, but not made active: {unquoted_line(reason)}")
    :activation_unconfirmed(id, reason) => io.report(
      4,
      "polytap: table {id} may or may not be active, so check the configurator: {unquoted_line(reason)}",
    )
  }
}

pub spec fn exit_code_for(failure: Failure) -> Int {
  match failure {
    :not_acknowledged(_, _) => 1
    :activation_refused(_, _) => 3
    :activation_unconfirmed(_, _) => 4
  }
}
