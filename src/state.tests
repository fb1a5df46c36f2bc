// These tests break each rule in `State.rules` on purpose. The mutations never do, so nothing else
// would notice if a rule were weakened or removed.
import ./net { NetDetails }

const drill = Net {
  details: NetDetails { name: "Drill", frequency: "" },
  opened_at: Moment.epoch(),
}

fn sample_state() -> State {
  var sample = State {}
  sample.nets.insert("drill", drill)
  sample
}

// Returns the rule that this edit of the sample breaks, or "" if there's none. Cora is a
// controller, and anyone else is an operator.
fn broken_by(user_id: Str, make_edit: fn(edit State)) -> Text {
  (before, role) = (sample_state(), if user_id == "cora" { Role.controller } else { :operator })
  var after = copy before, tx = saved_state.fake_tx(user_id, Moment.epoch(), role.rank())
  make_edit(edit after)
  saved_state.run_rules(before, after, edit tx)
  if tx.broken_rule is some(rule) { "{rule.text()}" } else { "" }
}

test "only a controller can set someone else's name" {
  expect broken_by(each("ann", "cora"), db => db.names.put("ann", "Ann")) == ""
  expect broken_by("bo", db => db.names.put("ann", "Ann")).contains("someone else's name")
}

test "only a controller opens or changes a net, and none is deleted" {
  expect broken_by("cora", db => db.nets.put("another", drill)) == ""
  expect broken_by("ann", db => db.nets.put("another", drill)).contains("opens or changes a net")
  expect broken_by("cora", db => db.nets.remove("drill")).contains("none is deleted")
}
