// These tests break each rule in `State.rules` on purpose. The mutations never do, so nothing else
// would notice if a rule were weakened or removed.
import ../share/bogota { day }
import ../share/tariff { usual_tariff }

const usual_fares = SavedTariff { tariff: usual_tariff, set_by: "sara", set_at: Moment.epoch() }

// Returns the name of the rule that stops someone from making this edit, or "" if none does.
fn refusal(before: State, user_id: Str, role: Role, make_edit: fn(edit State)) -> Text {
  var after = copy before, tx = saved_state.fake_tx(user_id, Moment.epoch(), role.rank())
  make_edit(edit after)
  saved_state.run_rules(before, after, edit tx)
  if tx.broken_rule is some(rule) { "{rule.text()}" } else { "" }
}

test "only staff can set someone else's name" {
  expect refusal(State {}, "ana", :rider, db => db.names.put("ana", "Ana")) == ""
  expect refusal(State {}, "cata", :clerk, db => db.names.put("ana", "Ana")) == ""
  expect refusal(State {}, "beto", :rider, db => db.names.put("ana", "Ana"))
    == "only staff can set someone else's name"
}

test "only a supervisor changes the fares" {
  (rule, role, first_day) =
    ("only a supervisor changes the fares", each(Role.rider, Role.clerk), day("2027-01-01"))
  var before = State {}
  expect refusal(before, "sara", :supervisor, db => db.tariffs.put(first_day, usual_fares)) == ""
  expect refusal(before, "cata", role, db => db.tariffs.put(first_day, usual_fares)) == rule
  before.tariffs.put(first_day, usual_fares)
  expect refusal(before, "cata", role, db => db.tariffs.remove(first_day)) == rule
}
