import ./design { Count, Design }

// Gives the tables the ids t1, t2 and so on.
type FakeConfigurator { stored: Int = 0 }

FakeConfigurator is Configurator {
  fn upload(edit self, table: TapTable) -> Configurator.upload {
    @stored += 1
    :stored(Receipt { id: "t{@stored}", sha256: table.description.sha256 })
  }

  fn activate(self, _id: Str) -> Configurator.activate { :active }
}

with Configurator = FakeConfigurator {}

fn sample(phases: Count = 2) -> TapTable { TapTable(Design { phases, taps: 4, window: :lanczos }) }

fn expect_activations_follow_acknowledgments() {
  expect before Configurator.activate(id) {
    any Configurator.upload(sent) returned :stored(receipt) {
      receipt.id == id and receipt.sha256 == sent.description.sha256
    }
  }
}

test "each table is made active after its own acknowledgment" {
  expect publish(sample(2)) == "t1"
  expect publish(sample(3)) == "t2"
  expect Configurator.activate.calls.map(call => call.args.id) == ["t1", "t2"]
  expect_activations_follow_acknowledgments()
}

test "a table that isn't acknowledged isn't made active" {
  other_file = Receipt { id: "t9", sha256: sample(3).description.sha256 }
  Configurator.upload.answer_next(
    each(:failed("full"), :stored(other_file), :timed_out, :canceled, :malformed)
  )
  expect publish(sample()) fails :not_acknowledged(_)
  expect Configurator.activate never called
}

test "a refused activation is told apart from one that's in doubt" {
  Configurator.activate.answer_next(:refused("locked"))
  expect publish(sample()) fails :activation_refused("t1", "locked")

  Configurator.activate.answer_next(each(:unconfirmed("lost"), :timed_out, :canceled, :malformed))
  expect publish(sample()) fails :activation_unconfirmed("t2", _)
  expect_activations_follow_acknowledgments()
}

test "whatever the configurator answers, activation follows acknowledgment" (
  answers: List<(Configurator.upload?, Configurator.activate)>,
) {
  for (upload, activation) in answers {
    if upload is some(answer) { Configurator.upload.answer_next(answer) }
    if upload is none { Configurator.activate.answer_next(activation) }
    _ = publish(sample()) catch _ {}
  }

  expect Configurator.activate.calls.size == answers.count(((upload, _)) => upload is none)
  expect_activations_follow_acknowledgments()
}
