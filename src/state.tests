// These tests break each rule on purpose. The mutations never do, so nothing else would notice if a
// rule were weakened or removed.
import ../share/dates { date }

// Returns the rule that Ann would break by making this edit on 1 March 2027, if any.
fn broken_rule(before: State, role: Role, make_edit: fn(edit State)) -> Text? {
  var after = copy before
  var tx = saved_state.fake_tx("ann", date("2027-03-01").start_of_day(), role.rank())
  make_edit(edit after)
  saved_state.run_rules(before, after, edit tx)
  tx.broken_rule.map(rule => "{rule}")
}

fn amendment(number: Int, starts_on: Str, instructions: List<Instruction>) -> Published {
  Published {
    number,
    details: Details { title: "Heights", purpose: "", starts_on: date(starts_on) },
    instructions,
    stamp: Stamp { user_id: "ann", at: Moment.epoch() },
  }
}

test "only an admin can set someone else's name" {
  expect broken_rule(State {}, :architect, db => db.names.put("ann", "Ann")) is none
  expect broken_rule(State {}, :admin, db => db.names.put("bo", "Bo")) is none
  expect broken_rule(State {}, :legal_officer, db => db.names.put("bo", "Bo"))
    == "only an admin can set someone else's name"
}

test "only a legal officer publishes or postpones" {
  first = amendment(1, "2027-04-01", [])
  expect broken_rule(State {}, :legal_officer, db => db.published.put(1, first)) is none
  expect broken_rule(State {}, each(:architect, :drafter, :admin), db => db.published.put(1, first))
    == "only a legal officer publishes or postpones"
}
