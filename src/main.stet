// polytap --phases N --taps N --window SHAPE [--ratio IN:OUT] [--symmetric] [--timeout TIME]
//   [--dry-run]
// polytap --plan FILE [--activate NAME] [--symmetric] [--timeout TIME] [--dry-run]
//
// Generates a polyphase scaler's coefficients, uploads them to the display configurator at
// CONFIGURATOR_URL, and makes them active.
import cli
import client
import io
import ./configurator { HttpConfigurator }
import ./design { is_symmetric }
import ./job { Job, are_made_from }
import ./options { Options }
import ./publish { Configurator, Failure, publish }
import ./reports { print_table, report_acknowledged, report_active, report_failure }

// No call or request gets around `publish`, whose claims say when a table may be made active.
claim never uses Configurator except [publish]
claim never uses network except [publish]

// If a buffered print is lost, the runtime exits with its own code in place of main's. So only
// --help and a dry run print that way, since their output is all that they do.
claim never uses Stdout except [cli.read, cli.report, print_table, io.write_stdout]

spec fn exit_code_for(failure: Failure) -> Int {
  match failure {
    :not_acknowledged(_, _) => 1
    :activation_refused(_, _) => 3
    :activation_unconfirmed(_, _) => 4
  }
}

fn main() -> u8 {
  // What's published is the job that the command line asks for, once, and never in a dry run.
  claim publish.publish.calls.size <= 1
  claim before publish(tables, chosen, _) {
    any cli.read<Options>(_, _, _, _, _) returned asked {
      not asked.dry_run
        and any Job.new(options) returned job {
          identical(options, asked) and chosen == job.chosen and are_made_from(tables, job)
        }
    }
  }

  // With --symmetric, no lopsided table is printed or uploaded.
  claim before print_table(table) {
    any cli.read<Options>(_, _, _, _, _) returned asked {
      if asked.symmetric { is_symmetric(table.phases) }
    }
  }

  claim before publish(tables, _, _) {
    any cli.read<Options>(_, _, _, _, _) returned asked {
      if asked.symmetric {
        every table in tables { is_symmetric(table.phases) }
      }
    }
  }

  // The exit code is true to how publishing ended. Without publishing, only a dry run or a
  // request such as --help gives 0.
  claim cli.read<Options> called
  claim if publish returned _ { result == 0 }
  claim every publish(_, _, _) failed failure { result == exit_code_for(failure) }
  claim if result == 0 {
    after cli.read<Options>(_, _, _, _, _) returned asked { asked.dry_run or publish returned _ }
  }

  // Only the real configurator's word makes a run succeed, or say that it did.
  claim if result == 0 {
    publish never called
      or publish(chosen: none) called
      or HttpConfigurator.activate returned :active
  }

  claim if result == 0 {
    publish never called or HttpConfigurator.upload returned :stored(_)
  }

  claim if result == 0 {
    HttpConfigurator.upload.calls.size == report_acknowledged.calls.size
  }

  claim before report_acknowledged(table, id) {
    last HttpConfigurator.upload(_, sent) returned :stored(receipt)
      and publish.is_same_table(sent, table)
      and receipt.id == id
  }

  claim never uses io.write_stdout except [report_acknowledged, report_active]
  claim before report_active(_, _) { HttpConfigurator.activate returned :active }
  claim before io.write_stdout(_) {
    HttpConfigurator.activate returned :active
      or any cli.read<Options>(_, _, _, _, _) returned asked { asked.plan is not none }
  }

  // A run that publishes has no buffered print to lose.
  claim publish never called or (cli.report never called and print_table never called)

  options = cli.read<Options>("polytap", reject_repeats: true) catch e { return cli.report(e) }
  job = Job(options) catch e { return io.report(2, "polytap: {e.message}") }
  if options.dry_run {
    for table in job.tables() { print_table(table) }
    return 0
  }

  remote = configurator.from_env(options.timeout) catch e { return io.report(2, "polytap: {e}") }

  // The client's own log lines repeat ours, and name limits that this program doesn't have.
  with Http = client.new_pool(quiet: true), Configurator = remote {
    tables = job.tables()
    active = publish(
      tables,
      job.chosen,
      (table, id) => report_acknowledged(table, id),
    ) catch failure {
      return report_failure(failure)
    }

    if job.chosen is some(at) and active is some(id) { report_active(tables[at], id) }
  }

  0
}
