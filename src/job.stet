// Works out what a run has to do from its options, and from its plan if it has one.
import io
import system { unquoted_line }
import ./design { Design, Ratio }
import ./options { Options }
import ./plan { Entry }
import ./publish { is_same_table }
import ./tap_table { TapTable }

pub data Job {
  entries: List<Entry>,  // The tables to make, in order.
  chosen: Size?,         // The position of the one to make active.
  symmetric: Bool,       // This applies to every table.
}

pub data BadInput { message: LogLine }

pub fn Job.new(options: Options) -> Job {
  claim if succeeds { result.symmetric == options.symmetric }

  // `publish_job` requires this, for its proof that exit code 0 needs a stored upload. It follows
  // from the other claims here and on `plan.parse`, but the prover doesn't always find that.
  claim if succeeds { not result.entries.is_empty() }

  // Without a plan, it's the one table that the options give, which is made active.
  claim if succeeds and options.plan is none {
    result.entries is [entry]
      and entry.name is none
      and asks_for(options, entry.design)
      and result.chosen == 0
  }

  // With one, it's all of the plan's tables, and only the one that's named is made active.
  claim if succeeds and options.plan is some(file) {
    any io.read(path, _) returned contents {
      path == file.path()
        and plan.parse(contents.utf8_lossy()) returns entries
        and result.entries == entries
    }
  }

  claim if succeeds and options.plan is not none {
    match options.activate {
      some(name) => result.chosen is some(at)
        and at < result.entries.size
        and result.entries[at].name == name.text()
      none => result.chosen is none
    }
  }

  name = options.activate.map(name => name.text())
  symmetric = options.symmetric
  file = options.plan else {
    if name is some(given) {
      fail BadInput { message: "--activate {unquoted_line(given)} needs --plan (see --help)" }
    }

    return Job {
      entries: [Entry { name: none, design: design_from(options) }],
      chosen: 0,
      symmetric,
    }
  }

  if (options.phases, options.taps, options.window, options.ratio) is not (none, none, none, none) {
    fail BadInput {
      message: "--plan can't be used with --phases, --taps, --window or --ratio (see --help)",
    }
  }

  entries = read_plan(file.path())
  wanted = name else return Job { entries, chosen: none, symmetric }
  chosen = entries.find_where(entry => entry.name == wanted)
    else fail BadInput { message: "the plan has no table named {unquoted_line(wanted)}" }
  Job { entries, chosen, symmetric }
}

spec fn asks_for(options: Options, design: Design) -> Bool {
  (options.phases, options.taps, options.window)
      == (some(design.phases), some(design.taps), some(design.window))
    and design.ratio == (options.ratio else Ratio { input: 1, output: 1 })
}

fn design_from(options: Options) -> Design {
  Design {
    phases: options.phases else fail missing("--phases"),
    taps: options.taps else fail missing("--taps"),
    window: options.window else fail missing("--window"),
    ratio: options.ratio else Ratio {},
  }
}

fn missing(option: Str) -> BadInput {
  BadInput { message: "{unquoted_line(option)} is needed (see --help)" }
}

fn read_plan(path: Path) -> List<Entry> {
  contents = io.read(path) catch e { fail BadInput { message: "the plan can't be read: {e}" } }

  // Bytes that aren't UTF-8 make their line wrong, unless they're in a comment.
  plan.parse(contents.utf8_lossy()) catch e { fail BadInput { message: "the plan is wrong: {e}" } }
}

pub fn Job.tables(self) -> List<TapTable> {
  @entries.map(entry => TapTable(entry.design, entry.name, @symmetric))
}

pub spec fn are_made_from(tables: [TapTable], job: Job) -> Bool {
  tables.size == job.entries.size and every at, entry in job.entries {
    is_same_table(tables[at], TapTable(entry.design, entry.name, job.symmetric))
  }
}
