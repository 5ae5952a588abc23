// These tests break each rule in `State.rules` on purpose. The mutations never do, so nothing else
// would notice if a rule were weakened or removed.
import ../share/entries { Entry, Finding }
import ../share/money { Pesos }
import ../share/outcome { Outcome }
import ../share/samples {
  day, first_day_of_fares, morning, other_card, trunk, usual_card, usual_day, usual_tariff,
}
import ./complaint { Check, Closing, Note }

const usual_fares = SavedTariff { tariff: usual_tariff, set_by: "sara", set_at: Moment.epoch() }

// Returns the name of the rule that stops someone from making this edit, or "" if none does.
fn refusal(before: State, user_id: Str, role: Role, make_edit: fn(edit State)) -> Text {
  var after = copy before, tx = saved_state.fake_tx(user_id, Moment.epoch(), role.rank())
  make_edit(edit after)
  saved_state.run_rules(before, after, edit tx)
  if tx.broken_rule is some(rule) { "{rule.text()}" } else { "" }
}

test "only a supervisor names someone else" {
  expect refusal(State {}, "ana", :rider, db => db.names.put("ana", "Ana")) == ""
  expect refusal(State {}, "sara", :supervisor, db => db.names.put("ana", "Ana")) == ""
  expect refusal(State {}, "beto", each(:rider, :clerk), db => db.names.put("ana", "Ana"))
    == "only a supervisor names someone else"
}

// These changes have no accounts, so Sofia isn't a supervisor.
test "an invitation only waits while its sender is a supervisor" {
  rule = "an invitation only waits while its sender is a supervisor"
  var before = State {}
  expect refusal(before, "sofia", each(Role.all), db => db.inviters.put("nora", "sofia")) == rule
  before.inviters.put("nora", "sofia")
  expect refusal(before, "sara", :supervisor, _ => {}) == rule
  expect refusal(before, "sara", :supervisor, db => db.inviters.remove("nora")) == ""
  expect refusal(before, "nora", :rider, db => db.inviters.remove("nora")) == ""
  expect refusal(before, "cata", :clerk, db => db.inviters.remove("nora")) == rule
}

test "only a supervisor changes the fares" {
  (rule, role, first_day) =
    ("only a supervisor changes the fares", each(Role.rider, Role.clerk), day(first_day_of_fares))
  var before = State {}
  expect refusal(before, "sara", :supervisor, db => db.tariffs.put(first_day, usual_fares)) == ""
  expect refusal(before, "cata", role, db => db.tariffs.put(first_day, usual_fares)) == rule
  before.tariffs.put(first_day, usual_fares)
  expect refusal(before, "cata", role, db => db.tariffs.remove(first_day)) == rule
}

// ## Complaints

// Under the usual fares, the second tap was charged $3,000 too much.
fn with_findings(finding: Finding) -> Complaint {
  entries = List.filled_by(2, at => Entry { id: at + 1, tap: morning()[at], finding })
  Complaint { card: usual_card, day: day(usual_day), story: "", filed_at: Moment.epoch(), entries }
}

fn closed_as(outcome: Outcome, note: Note = "") -> Complaint {
  closing = Closing {
    outcome,
    tariff: usual_tariff,
    note,
    closed_by: "cata",
    closed_at: Moment.epoch(),
    midnight_rule: :carries_transfers,
  }

  Complaint { ..with_findings(:confirmed), closing }
}

// Ana and Beto have each complained about one card's day. Each complaint's id is its rider's.
fn two_complaints(finding: Finding) -> State {
  var db = State {}
  db.tariffs.put(day(first_day_of_fares), usual_fares)
  for rider in ["ana", "beto"] { force(edit db, rider, with_findings(finding)) }
  db
}

fn force(edit db: State, rider: Str, saved: Complaint) {
  if saved.refund() is not none and not db.refunded_days.has(saved.card_day()) {
    db.refunded_days.put(saved.card_day(), rider)
  }

  db.complaints.put(rider, Private(rider, saved))
}

test "a complaint stays in the name of whoever filed it" {
  (rule, before) = ("a complaint stays in the name of whoever filed it", two_complaints(:unchecked))
  anas = Private("ana", with_findings(:unchecked))
  expect refusal(before, "ana", :rider, db => db.complaints.put("new", anas)) == ""
  expect refusal(before, "sara", :supervisor, db => db.complaints.put("new", anas)) == rule
  expect refusal(before, "ana", :rider, db => db.complaints.put("beto", anas)) == rule
  expect refusal(before, "ana", :rider, db => db.complaints.remove("ana")) == rule
}

test "a closed complaint never changes" {
  var before = two_complaints(:confirmed)
  force(edit before, "ana", closed_as(:declined))
  expect refusal(
    before,
    "sara",
    :supervisor,
    db => force(edit db, "ana", with_findings(:confirmed)),
  ) == "a closed complaint never changes"
}

const roles_rule = "riders complain, and other people on the staff decide"

// Adds each entry to the history, as a clerk's check of it would.
fn signed(saved: Complaint, checked_by: Str = "cata") -> Complaint {
  checks = saved.entries.map(entry => Check { entry, checked_by, checked_at: Moment.epoch() })
  Complaint { ..saved, history: saved.history + checks }
}

// Returns the rule that stops someone on the staff from changing Ana's complaint like this.
fn refusal_to_change(user_id: Str, was: Complaint, changed: Complaint) -> Text {
  var before = two_complaints(:unchecked)
  force(edit before, "ana", was)
  refusal(before, user_id, :supervisor, db => force(edit db, "ana", changed))
}

test "only staff check and decide, and never their own complaints" {
  before = two_complaints(:unchecked)
  changed = signed(each(with_findings(:confirmed), closed_as(:declined, note: "No.")))
  expect refusal(before, "cata", :clerk, db => force(edit db, "ana", changed)) == ""
  expect refusal(before, "beto", :rider, db => force(edit db, "ana", changed)) == roles_rule
  expect refusal(before, "ana", :supervisor, db => force(edit db, "ana", changed)) == roles_rule
  refunded = closed_as(:refunded(3000))
  expect refusal(two_complaints(:confirmed), "ana", :clerk, db => force(edit db, "ana", refunded))
    == roles_rule
}

test "only its rider rewrites or withdraws a complaint" {
  was = with_findings(:unchecked)
  (first, second) = (was.entries[0], was.entries[1])
  changed = each(
    Complaint { ..was, closing: closed_as(:withdrawn).closing },
    Complaint { ..was, card: other_card },
    Complaint { ..was, day: day("2026-03-03") },
    Complaint { ..was, story: "It was my own fault." },
    Complaint { ..was, entries: [first] },
    Complaint { ..was, entries: [first, Entry { ..second, tap: first.tap }] },
    Complaint { ..was, entries: [first, second, Entry { ..second, id: 3 }] },
  )
  expect refusal_to_change("ana", was, changed) == ""
  expect refusal_to_change("cata", was, signed(changed)) == roles_rule
}

test "nobody passes off a rider's tap as added, or moves a complaint up the queue" {
  was = with_findings(:unchecked)
  changed = each(
    Complaint { ..was, entries: was.entries.map(entry => Entry { ..entry, is_added: true }) },
    Complaint { ..was, filed_at: was.filed_at - 1h },
  )
  expect refusal_to_change("ana", was, changed) == roles_rule
  expect refusal_to_change("cata", was, signed(changed)) == roles_rule
  expect refusal(State {}, "ana", :rider, db => force(edit db, "ana", changed)) == roles_rule
}

test "once checking has begun, a rider can only withdraw their complaint as it stands" {
  (was, closing) = (signed(with_findings(:not_found)), closed_as(:withdrawn).closing)
  expect refusal_to_change("ana", was, Complaint { ..was, closing }) == ""
  changed = each(
    with_findings(:unchecked),
    Complaint { ..was, entries: with_findings(:unchecked).entries },
    Complaint { ..was, history: [] },
    Complaint { ..was, story: "It was another bus." },
  )
  expect refusal_to_change("ana", was, changed) == roles_rule
  expect refusal_to_change("ana", was, Complaint { ..changed, closing }) == roles_rule
}

test "a rider can't make up a history" {
  was = with_findings(:unchecked)
  expect refusal_to_change("ana", was, signed(was)) == roles_rule
}

test "a clerk's work is recorded in their name" {
  was = signed(with_findings(:not_found), checked_by: "sara")
  confirmed = Complaint { ..was, entries: with_findings(:confirmed).entries }
  declined = Complaint { ..was, closing: closed_as(:declined, note: "No.").closing }
  expect refusal_to_change("cata", was, each(signed(confirmed), declined)) == ""

  rule = "a clerk's work is recorded in their name"
  expect refusal_to_change("sara", was, signed(confirmed)) == rule
  expect refusal_to_change("sara", was, declined) == rule
  expect refusal_to_change("cata", was, confirmed) == rule
  expect refusal_to_change("cata", was, with_findings(:not_found)) == rule
  expect refusal_to_change("cata", was, signed(with_findings(:not_found))) == rule
}

test "a clerk can't take a tap off with no record, or give their work another time" {
  rule = "a clerk's work is recorded in their name"
  checked = with_findings(:confirmed)
  added = Entry { id: 3, tap: trunk("18:00", 0), finding: :confirmed, is_added: true }
  was = Complaint { ..checked, entries: checked.entries + [added] }
  removal = Check {
    entry: Entry { ..added, finding: :unchecked },
    checked_by: "cata",
    checked_at: Moment.epoch(),
  }

  expect refusal_to_change("cata", was, Complaint { ..checked, history: [removal] }) == ""
  expect refusal_to_change("cata", was, checked) == rule

  earlier = Moment.epoch() - 1h
  backdated = each(
    Complaint { ..checked, history: [Check { ..removal, checked_at: earlier }] },
    Complaint {
      ..was,
      closing: closed_as(:declined, note: "No.").closing
        .map(it => Closing { ..it, closed_at: earlier }),
    },
  )
  expect refusal_to_change("cata", was, backdated) == rule
}

test "a rider can't move confirmed taps to another card or day" {
  checked = with_findings(:confirmed)
  moved =
    each(Complaint { ..checked, card: other_card }, Complaint { ..checked, day: day("2026-03-03") })
  expect refusal(two_complaints(:confirmed), "ana", :rider, db => force(edit db, "ana", moved))
    == roles_rule
}

const outcome_rule = "a complaint's outcome is true"

test "a refund is what the replay proposes" {
  var before = two_complaints(:confirmed)
  right = closed_as(:refunded(3000))
  expect refusal(before, "cata", :clerk, db => force(edit db, "ana", right)) == ""
  expect refusal(
    before,
    "cata",
    :clerk,
    db => force(edit db, "ana", closed_as(:refunded(each(2999, 3001)))),
  ) == outcome_rule

  unchecked = Entry { id: 3, tap: trunk("18:00") }
  too_soon = Complaint { ..right, entries: right.entries + [unchecked] }
  expect refusal_to_close(before, too_soon) == outcome_rule

  before.tariffs.put(right.day, SavedTariff {
    ..usual_fares,
    tariff: Tariff { ..usual_tariff, window_minutes: 20 },
  })

  expect refusal(before, "cata", :clerk, db => force(edit db, "ana", right)) == outcome_rule
}

// Returns the rule that stops a clerk from closing Ana's complaint like this.
fn refusal_to_close(start: State, closed: Complaint) -> Text {
  var before = copy start
  force(edit before, "ana", Complaint { ..closed, closing: none })
  refusal(before, "cata", :clerk, db => force(edit db, "ana", closed))
}

// Returns the outcomes that the rules allow for a complaint with these entries, and no note.
fn allowed_outcomes(before: State, entries: [Entry]) -> List<Outcome> {
  tried: List<Outcome> = [
    :refunded(3000), :refunded(0), :nothing_owed, :not_in_records, :already_refunded, :declined,
  ]

  tried.filter(
    outcome => refusal_to_close(before, Complaint { ..closed_as(outcome), entries }) == ""
  )
}

test "a complaint is only closed with the outcome that's true of it" {
  var before = two_complaints(:confirmed)
  (confirmed, missing, unchecked) = (
    with_findings(:confirmed).entries,
    with_findings(:not_found).entries,
    with_findings(:unchecked).entries,
  )
  expect allowed_outcomes(before, confirmed) == [:refunded(3000)]
  expect allowed_outcomes(before, [confirmed[0], missing[1]]) == [:nothing_owed]
  expect allowed_outcomes(before, missing) == [:not_in_records]
  expect allowed_outcomes(before, [each(confirmed[0], missing[0]), unchecked[1]]).is_empty()

  added = confirmed.map(entry => Entry { ..entry, id: entry.id + 2, is_added: true })
  expect allowed_outcomes(before, missing + added) == [:not_in_records]

  force(edit before, "beto", closed_as(:refunded(3000)))
  expect allowed_outcomes(before, confirmed) == [:already_refunded]
}

test "an outcome tells a stranger nothing about a card" {
  var before = two_complaints(:confirmed)
  force(edit before, "beto", closed_as(:refunded(3000)))
  entries = with_findings(each(:unchecked, :not_found)).entries
  expect refusal_to_close(before, Complaint { ..closed_as(:already_refunded), entries })
    == "an outcome tells a stranger nothing about a card"
  expect refusal_to_close(before, Complaint { ..closed_as(:declined, note: "No."), entries }) == ""
}

test "a complaint is closed under the fares of its day" {
  closed = closed_as(each(:refunded(3000), :declined), note: "No.")
  expect refusal_to_close(two_complaints(:confirmed), closed) == ""
  expect refusal_to_close(State {}, closed) == outcome_rule
}

test "a complaint is closed under today's midnight rule" {
  closed = closed_as(each(:refunded(3000), :declined), note: "No.")
  closing = closed.closing.map(it => Closing { ..it, midnight_rule: :ends_trips })
  expect refusal_to_close(two_complaints(:confirmed), Complaint { ..closed, closing })
    == outcome_rule
}

test "a large refund takes a second person" {
  rule = "a large refund takes a second person"
  (charged, amount) = each((Pesos(23_200), 20_000), (Pesos(23_201), 20_001))
  large = Entry { id: 1, tap: trunk("07:00", charged), finding: :confirmed }
  fair = Entry { id: 2, tap: trunk("18:00"), finding: :confirmed }
  catas = each(
    fair,
    Entry { ..fair, finding: :corrected(trunk("18:05")) },
    Entry { ..fair, finding: :not_found },
    Entry { ..fair, is_added: true },
  )

  by_sara = signed(Complaint { ..closed_as(:refunded(amount)), entries: [large] }, "sara")
  history =
    by_sara.history + [Check { entry: catas, checked_by: "cata", checked_at: Moment.epoch() }]
  by_both = Complaint { ..by_sara, entries: [large, catas], history }
  before = two_complaints(:confirmed)
  expect refusal_to_close(before, by_both) == if amount == 20_000 { "" } else { rule }

  // Her finding was never made, was taken off, or was made afresh by Sara.
  for closed in [by_sara, Complaint { ..by_sara, history }, signed(by_both, "sara")] {
    expect refusal_to_close(before, closed) == ""
  }
}

test "whoever loaded a complaint's records doesn't grant its large refund" {
  (charged, amount) = each((Pesos(23_200), 20_000), (Pesos(23_201), 20_001))
  large = Entry { id: 1, tap: trunk("07:00", charged), finding: :confirmed }
  closed = signed(Complaint { ..closed_as(:refunded(amount)), entries: [large] }, "dario")
  var before = two_complaints(:confirmed)
  load_anas_day(edit before, "cata", [large.tap])
  expect refusal_to_close(before, closed)
    == if amount == 20_000 { "" } else { "a large refund takes a second person" }
  load_anas_day(edit before, "sara", [large.tap])
  expect refusal_to_close(before, closed) == ""
}

test "while a complaint has no records, nobody who ever loaded its day grants its large refund" {
  large = Entry { id: 1, tap: trunk("07:00", 23_201), finding: :confirmed }
  closed = signed(Complaint { ..closed_as(:refunded(20_001)), entries: [large] }, "dario")
  found_at = Moment.epoch()
  (loaded_by, loaded_at) = (each("cata", "sara"), each(found_at - 2h, found_at, found_at + 1h))
  (card, latest_loader) = (each(usual_card, other_card), each("", "ana", "sara"))
  var before = two_complaints(:confirmed)
  before.loads.put("0", Load { ..saras_load, loaded_by, loaded_at })
  before.former_records.put((Text(card), closed.day, "0"), loaded_at + 1h)

  // Ana is its rider, so only Sara's load gives it records.
  if latest_loader != "" { load_anas_day(edit before, latest_loader, [large.tap]) }
  is_barred = loaded_by == "cata" and card == usual_card and latest_loader != "sara"
  expect refusal_to_close(before, closed)
    == if is_barred { "a large refund takes a second person" } else { "" }
}

test "only a refund uses up a card's day" {
  rule = "only a refund uses up a card's day"
  var before = two_complaints(:confirmed)
  card_day = with_findings(:confirmed).card_day()
  expect refusal(
    before,
    "cata",
    :clerk,
    db => db.refunded_days.put(card_day, each("ana", "nobody")),
  ) == rule

  force(edit before, "ana", closed_as(:refunded(3000)))
  other_day = (Text(usual_card), day("2026-03-03"))
  expect refusal(before, "cata", :clerk, db => db.refunded_days.put(other_day, "ana")) == rule
}

test "a card's day is refunded only once" {
  var before = two_complaints(:confirmed)
  refunded = closed_as(:refunded(3000))
  force(edit before, "ana", refunded)
  expect refusal(before, "cata", :clerk, db => force(edit db, "beto", refunded))
    == "a card's day is refunded under one complaint"
  expect refusal(before, "cata", :clerk, db => db.refunded_days.put(refunded.card_day(), "beto"))
    == "a refunded day stays refunded"
  expect refusal(before, "cata", :clerk, db => db.refunded_days.remove(refunded.card_day()))
    == "a refunded day stays refunded"
}

// ## The operator's records

fn load_anas_day(edit db: State, loaded_by: Str, taps: [Tap] = []) {
  db.records.put(with_findings(:confirmed).card_day(), Records { load_id: "1", loaded_by, taps })
}

test "only a supervisor loads records, in their own name" {
  rule = "only a supervisor loads records, in their own name"
  var before = State {}
  expect refusal(before, "sara", :supervisor, db => load_anas_day(edit db, "sara")) == ""
  expect refusal(before, "sara", :supervisor, db => load_anas_day(edit db, "cata")) == rule
  expect refusal(before, "cata", :clerk, db => load_anas_day(edit db, "cata")) == rule
  load_anas_day(edit before, "sara")
  card_day = with_findings(:confirmed).card_day()
  expect refusal(before, "cata", :clerk, db => db.records.remove(card_day)) == rule
  expect refusal(before, "sara", :supervisor, db => db.records.remove(card_day))
    == "records go only when their load is taken back"
}

test "a load stays listed, with who made it and when" {
  rule = "a load stays listed, with who made it and when"
  load = Load { loaded_by: "sara", loaded_at: Moment.epoch(), days: 1, taps: 2 }
  var before = State {}
  expect refusal(before, "sara", :supervisor, db => db.loads.put("1", load)) == ""
  expect refusal(before, "sara", :clerk, db => db.loads.put("1", load)) == rule
  forged = each(Load { ..load, loaded_by: "cata" }, Load { ..load, loaded_at: Moment.epoch() - 1h })
  expect refusal(before, "sara", :supervisor, db => db.loads.put("1", forged)) == rule
  before.loads.put("1", forged)
  expect refusal(before, "sara", :supervisor, db => db.loads.put("1", load)) == rule
  expect refusal(before, "sara", :supervisor, db => db.loads.remove("1")) == rule
}

const saras_load = Load { loaded_by: "sara", loaded_at: Moment.epoch(), days: 1, taps: 0 }
const by_sara_now = TakenBack { by: "sara", at: Moment.epoch() }

// Load 1 has the day of Ana's and Beto's complaints, and load 2 has nothing left.
fn two_loads() -> State {
  var db = two_complaints(:unchecked)
  for id in ["1", "2"] { db.loads.put(id, saras_load) }
  load_anas_day(edit db, "sara")
  db
}

fn mark_load(edit db: State, id: Str, taken_back: TakenBack? = by_sara_now) {
  db.loads.put(id, Load { ..saras_load, taken_back })
}

const anas_former_records = (Text(usual_card), day(usual_day), Text("1"))

fn remove_anas_day(edit db: State, ended_at: Moment? = Moment.epoch()) {
  db.records.remove(with_findings(:confirmed).card_day())
  if ended_at is some(moment) { db.former_records.put(anas_former_records, moment) }
}

test "a supervisor takes a load back once, in their own name" {
  rule = "a supervisor takes a load back once, in their own name"
  var before = two_loads()
  expect refusal(before, "sara", :supervisor, db => mark_load(edit db, "2")) == ""
  expect refusal(before, "sara", :clerk, db => mark_load(edit db, "2")) == rule
  forged = each(
    TakenBack { ..by_sara_now, by: "cata" },
    TakenBack { ..by_sara_now, at: Moment.epoch() - 1h },
  )
  expect refusal(before, "sara", :supervisor, db => mark_load(edit db, "2", forged)) == rule
  mark_load(edit before, "2", forged)
  expect refusal(before, "sara", :supervisor, db => mark_load(edit db, "2")) == rule
  expect refusal(before, "sara", :supervisor, db => mark_load(edit db, "2", none)) == rule
}

test "a load that's taken back keeps its counts" {
  emptied = Load { ..saras_load, days: 0, taken_back: by_sara_now }
  expect refusal(two_loads(), "sara", :supervisor, db => db.loads.put("2", emptied))
    == "a load stays listed, with who made it and when"
}

test "taking back a load removes all of its records, and no others" {
  expect refusal(two_loads(), "sara", :supervisor, db => mark_load(edit db, "1"))
    == "a load that's taken back leaves no records"
  (id, rule) = each(("1", ""), ("2", "records go only when their load is taken back"))
  broken = refusal(two_loads(), "sara", :supervisor, db => {
    mark_load(edit db, id)
    remove_anas_day(edit db)
  })

  expect broken == rule
}

test "a day remembers the records that it had" {
  rule = "a day remembers the records that it had"
  var before = two_loads()
  broken = refusal(before, "sara", :supervisor, db => {
    mark_load(edit db, "1")
    remove_anas_day(edit db, ended_at: each(none, some(Moment.epoch() - 1h)))
  })

  expect broken == rule
  evening = [trunk("18:00")]
  expect refusal(before, "sara", :supervisor, db => load_anas_day(edit db, "sara", evening)) == rule
  remove_anas_day(edit before)
  expect refusal(before, "sara", :supervisor, db => db.former_records.remove(anas_former_records))
    == rule
}

test "taking back changes no complaint" {
  broken = refusal(two_loads(), "sara", :supervisor, db => {
    mark_load(edit db, "1")
    remove_anas_day(edit db)
    force(edit db, "ana", signed(with_findings(:confirmed), "sara"))
  })

  expect broken == "loading or taking back changes no complaint"
}

test "loading changes no complaint" {
  broken = refusal(two_complaints(:unchecked), "sara", :supervisor, db => {
    load_anas_day(edit db, "sara")
    force(edit db, "ana", signed(with_findings(:confirmed), "sara"))
  })

  expect broken == "loading or taking back changes no complaint"
}

test "an outcome agrees with the records" {
  var before = two_complaints(:confirmed)
  (confirmed, missing) = (with_findings(:confirmed).entries, with_findings(:not_found).entries)
  (first, second, evening) = (confirmed[0].tap, confirmed[1].tap, trunk("18:00"))
  load_anas_day(edit before, "sara", [first, second])
  expect allowed_outcomes(before, confirmed) == [:refunded(3000)]
  expect allowed_outcomes(before, each([confirmed[0], missing[1]], missing)).is_empty()

  others: List<List<Tap>> = [[first], [first, first], [first, second, second], [first, evening]]
  load_anas_day(edit before, "sara", each(others))
  expect refusal_to_close(before, closed_as(:refunded(3000)))
    == "an outcome agrees with the records"
  expect refusal_to_close(before, closed_as(:declined, note: "No.")) == ""

  load_anas_day(edit before, "sara", [evening])
  expect allowed_outcomes(before, missing) == [:not_in_records]

  // Its own rider's load isn't records.
  load_anas_day(edit before, "ana", [evening])
  expect allowed_outcomes(before, confirmed) == [:refunded(3000)]
}
