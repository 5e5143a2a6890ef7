// These tests break each rule on purpose. The mutations never do, so nothing else would notice if a
// rule were weakened or removed.
import server/saved_state
import ./rows/helper { Choices, Helper }
import ./rows/topic { Label, Topic }

const payroll = Topic { label: Label { name: "Payroll", about: "" } }

fn starting_state() -> State {
  var db = State {}
  for id in ["ann", "bo", "cy", "di"] {
    db.helpers.insert(id, Helper { choices: Choices { limit: 1 } })
  }

  db.topics.insert("payroll", payroll)
  db
}

// Returns the name of the first rule that `user_id` would break by making this edit.
fn broken_by(user_id: Str, role: Role = :member, make_edit: fn(edit State)) -> Text? {
  before = starting_state()
  var after = copy before, tx = saved_state.fake_tx(user_id, Moment.epoch(), role.rank())
  make_edit(edit after)
  saved_state.run_rules(before, after, edit tx)
  tx.broken_rule.map(rule => "{rule.text()}")
}

test "only an admin can set someone else's name" {
  expect broken_by("ann", db => db.names.put("ann", "Ann")) is none
  expect broken_by("bo", :admin, db => db.names.put("ann", "Ann")) is none
  expect broken_by("bo", each(:member, :curator), db => db.names.put("ann", "Ann"))
    == "only an admin can set someone else's name"
}

test "only curators change topics, and none is removed" {
  rule = "only curators change topics, and none is removed"
  archived = Topic { ..payroll, is_archived: true }
  expect broken_by("ann", :curator, db => db.topics.put("payroll", archived)) is none
  expect broken_by("ann", db => db.topics.put("payroll", archived)) == rule
  expect broken_by("ann", :admin, db => db.topics.remove("payroll")) == rule
}

test "only a helper changes their own limit and topics" {
  expect broken_by("bo", db => db.helpers.put("bo", Helper {})) is none
  expect broken_by("ann", :admin, db => db.helpers.put("bo", Helper {}))
    == "only a helper changes their own limit and topics"
}
