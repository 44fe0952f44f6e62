import ./design { Count, Design }

// Gives the tables the ids t1, t2 and so on.
type FakeConfigurator { stored: Int = 0 }

FakeConfigurator is Configurator {
  fn upload(edit self, table: TapTable) -> Configurator.upload {
    @stored += 1
    :stored(Receipt { id: "t{@stored}", sha256: table.description.sha256 })
  }

  fn activate(self, _id: Str) -> Configurator.activate { :active }
}

with Configurator = FakeConfigurator {}

fn sample(phases: Count = 2) -> TapTable { TapTable(Design { phases, taps: 4, window: :lanczos }) }

fn publish_alone(table: TapTable) -> TableId? {
  publish([table], 0, (_, _) => {})
}

fn expect_activations_follow_acknowledgments() {
  expect before Configurator.activate(id) {
    any Configurator.upload(sent) returned :stored(receipt) {
      receipt.id == id and receipt.sha256 == sent.description.sha256
    }
  }
}

test "each table is made active after its own acknowledgment" {
  expect publish_alone(sample(2)) == "t1"
  expect publish_alone(sample(3)) == "t2"
  expect Configurator.activate.calls.map(call => call.args.id) == ["t1", "t2"]
  expect_activations_follow_acknowledgments()
}

test "a table that isn't acknowledged isn't made active" {
  other_file = Receipt { id: "t9", sha256: sample(3).description.sha256 }
  Configurator.upload.answer_next(
    each(:failed("full"), :stored(other_file), :timed_out, :canceled, :malformed)
  )
  expect publish_alone(sample()) fails :not_acknowledged(none, _)
  expect Configurator.activate never called
}

test "a refused activation is told apart from one that's in doubt" {
  Configurator.activate.answer_next(:refused("locked"))
  expect publish_alone(sample()) fails :activation_refused("t1", "locked")

  Configurator.activate.answer_next(each(:unconfirmed("lost"), :timed_out, :canceled, :malformed))
  expect publish_alone(sample()) fails :activation_unconfirmed("t2", _)
  expect_activations_follow_acknowledgments()
}

test "whatever the configurator answers, activation follows acknowledgment" (
  answers: List<(Configurator.upload?, Configurator.activate)>,
) {
  for (upload, activation) in answers {
    if upload is some(answer) { Configurator.upload.answer_next(answer) }
    if upload is none { Configurator.activate.answer_next(activation) }
    _ = publish_alone(sample()) catch _ {}
  }

  expect Configurator.activate.calls.size == answers.count(((upload, _)) => upload is none)
  expect_activations_follow_acknowledgments()
}

// ## Several tables

// Tables with the same number of phases have identical files.
fn named_samples(phase_counts: [Count]) -> List<TapTable> {
  List.filled_by(phase_counts.size, at => {
    TapTable(Design { phases: phase_counts[at], taps: 4, window: :lanczos }, "table{at}")
  })
}

fn receipt_for(table: TapTable, id: TableId) -> Configurator.upload {
  :stored(Receipt { id, sha256: table.description.sha256 })
}

test "each table is reported before the next is sent, and only the chosen one is made active" {
  (chosen, id): (Size?, TableId?) = each((none, none), (0, "t1"), (1, "t2"), (2, "t3"))
  var reports = List<Text>()
  active = publish(named_samples([1, 2, 3]), chosen, (table, stored) => {
    reports.push("{table.description.name else ""} {stored} {Configurator.upload.calls.size}")
  })

  expect reports == ["table0 t1 1", "table1 t2 2", "table2 t3 3"] and active == id
  expect Configurator.activate.calls.size == if chosen is none { 0 } else { 1 }
  expect before Configurator.activate(asked) { asked == id and Configurator.upload.calls.size == 3 }
}

test "an id that went to a different file isn't an acknowledgment, and both tables are named" {
  tables = named_samples([1, 2, 3, 4])
  for at, id in ["x", "y", "x"] { Configurator.upload.answer_next(receipt_for(tables[at], id)) }
  expect publish(tables, 1, (_, _) => {}) fails :not_acknowledged(some("table2"), reason)
    and reason.contains("table0")
  expect Configurator.upload.calls.size == 3 and Configurator.activate never called
}

type Few = Count where it <= 3
type Answer = id(Few) | other_checksum | failed | timed_out

test "a set is published as a plain model says" (steps: List<(Few, Answer)>, choice: Size?) {
  tables = named_samples(steps.map(((phases, _)) => phases))
  chosen = choice.map(at => at % max(steps.size, 1))
  if steps.is_empty() and chosen is not none { return }

  for at, (_, answer) in steps {
    Configurator.upload.answer_next(match answer {
      :id(number) => receipt_for(tables[at], "t{number}")
      :other_checksum => receipt_for(sample(4), "t9")
      :failed => :failed("full")
      :timed_out => :timed_out
    })
  }

  var ids = List<Text>()
  for at, (phases, answer) in steps {
    :id(number) = answer else break
    if steps[..at].any(earlier => earlier.1 == answer and earlier.0 != phases) { break }
    ids.push("t{number}")
  }

  var reported = List<Text>(), failed_table: Text? = none
  active = publish(tables, chosen, (_, id) => reported.push(id)) catch :not_acknowledged(name, _) {
    failed_table = name
    none
  }

  is_complete = ids.size == steps.size
  expect reported == ids and Configurator.upload.calls.size == min(ids.size + 1, steps.size)
  if is_complete and chosen is some(at) {
    expect active == ids[at] and Configurator.activate.calls.map(call => call.args.id) == [ids[at]]
  } else {
    expect active is none and Configurator.activate never called
  }

  if is_complete { expect failed_table is none } else { expect failed_table == "table{ids.size}" }
}
