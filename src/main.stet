// polytap --phases N --taps N --window SHAPE [--ratio IN:OUT] [--symmetric] [--timeout TIME]
//   [--dry-run]
// polytap --plan FILE [--activate NAME] [--symmetric] [--timeout TIME] [--dry-run]
//
// Generates a polyphase scaler's coefficients, uploads them to the display configurator at
// CONFIGURATOR_URL, and makes them active.
import cli
import client
import io
import ./configurator { HttpConfigurator }
import ./job { Job, are_made_from }
import ./options { Options }
import ./publish { Configurator, publish }
import ./reports { print_table, report_acknowledged, report_active }
import ./run { publish_job }
import ./symmetry { is_symmetric }

fn main() -> u8 {
  // A run publishes once at most, and then exits with the code that `publish_job` gave.
  claim publish.publish.calls.size <= 1
  claim every publish_job(_, _) returned code { result == code }

  // Without publishing, only a dry run or a request such as --help gives 0.
  claim cli.read<Options> called
  claim if result == 0 {
    after cli.read<Options>(_, _, _, _, _) returned asked { asked.dry_run or publish returned _ }
  }

  // A run that publishes has no buffered print to lose.
  claim publish never called or (cli.report never called and print_table never called)

  options = cli.read<Options>("polytap", reject_repeats: true) catch e { return cli.report(e) }
  job = Job(options) catch e { return io.report(2, "polytap: {e.message}") }
  if options.dry_run {
    for table in job.tables() { print_table(table) }
    return 0
  }

  remote = configurator.from_env(options.timeout) catch e { return io.report(2, "polytap: {e}") }

  // The client's own log lines repeat ours, and name limits that this program doesn't have.
  with Http = client.new_pool(quiet: true) { publish_job(job, remote) }
}

// ## What any part of the program may send

// No call or request gets around `publish`, whose claims say when a table may be made active, or
// around `publish_job`, whose claims say how the run then ends.
claim never uses Configurator except [publish]
claim never uses network except [publish]
claim never uses publish except [publish_job]

// What's published is the job that the command line asks for, and never in a dry run.
claim before publish(tables, chosen, _) {
  any cli.read<Options>(_, _, _, _, _) returned asked {
    not asked.dry_run
      and any Job.new(options) returned job {
        identical(options, asked) and chosen == job.chosen and are_made_from(tables, job)
      }
  }
}

// With --symmetric, no lopsided table is uploaded.
claim before publish(tables, _, _) {
  any cli.read<Options>(_, _, _, _, _) returned asked {
    if asked.symmetric {
      every table in tables { is_symmetric(table.phases) }
    }
  }
}

// ## What any part of the program may print

// If a buffered print is lost, the runtime exits with its own code in place of main's. So only
// --help and a dry run print that way, since their output is all that they do.
claim never uses Stdout except [cli.read, cli.report, print_table, io.write_stdout]

// With --symmetric, no lopsided table is printed.
claim before print_table(table) {
  any cli.read<Options>(_, _, _, _, _) returned asked {
    if asked.symmetric { is_symmetric(table.phases) }
  }
}

// The only other output is these two reports, whose truth `publish_job` claims.
claim never uses io.write_stdout except [report_acknowledged, report_active]
claim never uses report_acknowledged except [publish_job]
claim never uses report_active except [publish_job]

// Without a plan, there's none until the table is active.
claim before io.write_stdout(_) {
  HttpConfigurator.activate returned :active
    or any cli.read<Options>(_, _, _, _, _) returned asked { asked.plan is not none }
}
