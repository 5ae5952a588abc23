// What the server saves, and the rules that it follows. Rows are held in memory, and each change is
// synced to a log on disk before the reply is sent.
import time
import server/members
import server/private_rows { Private }
import server/saved_state
import server/store
import ../share/taps { Tap }
import ../share/tariff { Tariff }
import ./complaint {
  CardDay, Complaint, ComplaintIndexes, is_clerks_change, is_riders_change, is_signed,
}
import ./roles { Role }

// A form shows the message that follows each `where`.
pub type UserName = Text
  where not it.is_blank() and it.char_count() <= 100, "Enter a name of up to 100 characters."

pub data SavedTariff { tariff: Tariff, set_by: Text, set_at: Moment }

pub data TakenBack { by: Text, at: Moment }

// A file of the operator's records, and how many cards' days and taps it had.
pub data Load {
  loaded_by: Text,
  loaded_at: Moment,
  days: Int,
  taps: Int,
  taken_back: TakenBack? = none,
}

// Every tap that the operator has for a card's day, in replay order.
pub data Records { load_id: Text, loaded_by: Text, taps: List<Tap> }

pub data RecordsIndexes { load_id: store.Index<Text> }

pub RecordsIndexes is store.Indexes<CardDay, Records> {
  fn add_keys(edit self, _card_day: CardDay, records: Records) { @load_id.add(records.load_id) }
}

pub type RecordsTable = store.Table<CardDay, Records, store.InMemory, RecordsIndexes>

// A card's digits, a day, and the id of a load that had that card's day.
pub type LoadedDay = (Text, time.Date, Text)

spec fn loaded_day(card_day: CardDay, load_id: Text) -> LoadedDay {
  (card, day) = card_day
  (card, day, load_id)
}

pub type State {
  // By user id. Show these to others, and not email addresses.
  pub names: store.Table<Text, UserName> = store.Table(),
  // The id of whoever last sent each invitation that's still waiting, by the invited account's id.
  // Earlier releases didn't save that, so theirs aren't here.
  pub inviters: store.Table<Text, Text> = store.Table(),
  // By the first day that each is in force.
  pub tariffs: store.Table<time.Date, SavedTariff> = store.Table(),
  // By id. Each is owned by the rider who filed it, and access.stet says who else may read it.
  pub complaints: store.Table<Text, Private<Complaint>, store.InMemory, ComplaintIndexes> =
    store.Table(),
  // The id of the one complaint under which a card's day was refunded.
  pub refunded_days: store.Table<CardDay, Text> = store.Table(),
  // By id, which puts them in the order they were loaded.
  pub loads: store.Table<Text, Load> = store.Table(),
  // From the last file that mentioned each card's day, unless that was taken back. Riders mustn't
  // learn what's here.
  pub records: RecordsTable = store.Table(),
  // The loads that each card's day has lost, since they were replaced or taken back. This says who
  // has ever loaded a day, for the second-person rule, and which days' records were taken back.
  // The value is when it was lost, which the rules keep true but no decision reads.
  pub former_records: store.Table<LoadedDay, Moment> = store.Table(),
}

pub State is store.Tables

pub fn State.tariff_on(self, day: time.Date) -> Tariff? {
  // A day has no fares only if it comes before them all.
  claim (result is none) == every start: time.Date { not @tariffs.has(start) or day < start }
  claim every start: time.Date {
    if @is_in_force(start, day) { result == @tariffs.row(start)?.tariff }
  }

  @tariffs.get(try @start_of_fares_on(day))?.tariff
}

// Whether fares began on `start`, and no others had replaced them by `day`.
spec fn State.is_in_force(self, start: time.Date, day: time.Date) -> Bool {
  @tariffs.has(start)
    and start <= day
    and every later: time.Date { not (@tariffs.has(later) and start < later <= day) }
}

fn State.start_of_fares_on(self, day: time.Date) -> time.Date? {
  // The fares in force are those that began most recently, on or before the day.
  claim if result is some(start) { @tariffs.has(start) and start <= day }
  claim every other: time.Date {
    if @tariffs.has(other) and other <= day { result is some(start) and other <= start }
  }

  @tariffs.all().keys().filter(start => start <= day).max()
}

// A complaint has records when its card's day was last loaded by someone other than its rider.
pub fn State.records_for(self, rider_id: Str, card_day: CardDay) -> Records? {
  spec loaded = @records.row(card_day)
  claim (result is none) == (loaded is none or loaded?.loaded_by == rider_id)
  claim result is none or result == loaded

  found = try @records.get(card_day)
  if found.loaded_by == rider_id { none } else { found }
}

// Whether a card's day has lost its records, and hasn't been loaded since.
pub fn State.was_taken_back(self, card_day: CardDay) -> Bool {
  not @records.has(card_day) and @former_records.count_under(card_day) > 0
}

// Whether this person has ever loaded a card's day, even if that was replaced or taken back.
pub fn State.was_ever_loaded_by(self, card_day: CardDay, loader_id: Str) -> Bool {
  claim result
    == (@records.row(card_day)?.loaded_by == loader_id or any load_id: Text {
      @former_records.has(loaded_day(card_day, load_id))
        and @loads.row(load_id)?.loaded_by == loader_id
    })

  former = @former_records.all().under(card_day).keys()
  prove every (card, day, _) in former { (card, day) == card_day }
  prove every load_id: Text {
    if @former_records.has(loaded_day(card_day, load_id)) {
      former.has(loaded_day(card_day, load_id))
    }
  }

  @records.get(card_day)?.loaded_by == loader_id
    or former.any(((_, _, load_id)) => @loads.get(load_id)?.loaded_by == loader_id)
}

pub const database = saved_state.Database<State>.new()

// Users sign in with an email address that they've shown is theirs. Their session is in a cookie.
pub const store_options: saved_state.Options = saved_state.Options {
  members: members.Options {
    token_transport: :cookie,
    names: :confirmed_emails,
    // So that a supervisor who leaves can be removed by another.
    top_role: Role.supervisor.rank(),
  },
}

pub State is saved_state.Stored {
  keeps_members = true
  keeps_jobs = true
  staff_role = Role.clerk.rank()  // The lowest rank for an export that takes `Staff`.

  // This runs after every change. If a rule is broken, nothing is saved.
  fn rules(before: State, after: State, edit tx: saved_state.Tx) {
    // A new table won't compile until it's listed here. Give it its rules in one of the groups.
    State {
      names: _,
      inviters: _,
      tariffs: _,
      complaints: _,
      refunded_days: _,
      loads: _,
      records: _,
      former_records: _,
    } = after

    people_rules(before, after, edit tx)
    fare_rules(before, after, edit tx)
    load_rules(before, after, edit tx)
    complaint_rules(before, after, edit tx)
    outcome_rules(before, after, edit tx)
    refund_rules(before, after, edit tx)

    if not tx.skips_proof {
      proved require if before.refunds_hold_their_days() { after.refunds_hold_their_days() }
      proved require if before.held_days_have_refunds() { after.held_days_have_refunds() }
    }
  }

  fn invariants(before: State, after: State, edit checks: saved_state.Checks) {
    holds_its_day = after.complaints.all_changes(before.complaints, (id, _, new_row) => {
      saved = contents(new_row else return true)
      saved.refund() is none or after.refunded_days.get(saved.card_day()) == id
    })

    kept_refunded_once =
      checks.keeps_rule("a card's day is refunded under one complaint", holds_its_day)
    proved require kept_refunded_once

    has_its_refund = after.refunded_days.all_changes(
      before.refunded_days,
      (card_day, _, new_id) => {
        id = new_id else return true
        saved = contents(after.complaints.get(id) else return false)
        saved.refund() is not none and saved.card_day() == card_day
      },
    )

    kept_held_by_refund = checks.keeps_rule("only a refund uses up a card's day", has_its_refund)
    proved require kept_held_by_refund
  }
}

// ## The rules, by subject

// Who may name someone, and how long an invitation waits.
fn people_rules(before: State, after: State, edit tx: saved_state.Tx) {
  State { names, inviters, .. } = after
  is_supervisor = tx.role >= Role.supervisor.rank()

  only_own_name = names.all_changes(before.names, (member_id, _, _) => member_id == tx.user_id)
  tx.guard_rule("only a supervisor names someone else", only_own_name or is_supervisor)

  // Only a supervisor can invite, disable or demote anyone, so other changes skip the walk.
  senders_remain = if is_supervisor {
    inviters.all().values().all(id => {
      tx.members.get(id) is some(sender)
        and sender.role >= Role.supervisor.rank()
        and not sender.disabled
    })
  } else {
    inviters.all_changes(before.inviters, (id, _, new_row) => new_row is none and id == tx.user_id)
  }

  tx.guard_rule("an invitation only waits while its sender is a supervisor", senders_remain)
}

// Who keeps the fares.
fn fare_rules(before: State, after: State, edit tx: saved_state.Tx) {
  State { tariffs, .. } = after
  is_supervisor = tx.role >= Role.supervisor.rank()

  is_by_supervisor = tariffs.all_changes(before.tariffs, (_, _, _) => is_supervisor)
  kept_by_supervisor = tx.keeps_rule("only a supervisor changes the fares", is_by_supervisor)
  proved require kept_by_supervisor
}

// How the operator's records are loaded and taken back.
fn load_rules(before: State, after: State, edit tx: saved_state.Tx) {
  State { complaints, loads, records, former_records, .. } = after
  is_supervisor = tx.role >= Role.supervisor.rank()

  is_own_load = records.all_changes(before.records, (_, _, new_row) => {
    is_supervisor and (new_row is none or new_row?.loaded_by == tx.user_id)
  })

  kept_own_load = tx.keeps_rule("only a supervisor loads records, in their own name", is_own_load)
  proved require kept_own_load

  stays_listed = loads.all_changes(before.loads, (_, old_row, new_row) => {
    load = new_row else return false
    if old_row is some(was) { return load == Load { ..was, taken_back: load.taken_back } }
    is_supervisor and load.loaded_by == tx.user_id and load.loaded_at == tx.now
  })

  kept_listed = tx.keeps_rule("a load stays listed, with who made it and when", stays_listed)
  proved require kept_listed

  is_own_take_back = loads.all_changes(before.loads, (_, old_row, new_row) => {
    if new_row?.taken_back == old_row?.taken_back { return true }
    is_supervisor
      and old_row?.taken_back is none
      and new_row?.taken_back == TakenBack { by: tx.user_id, at: tx.now }
  })

  kept_own_take_back =
    tx.keeps_rule("a supervisor takes a load back once, in their own name", is_own_take_back)
  proved require kept_own_take_back

  leaves_no_records = loads.all_changes(before.loads, (id, _, new_row) => {
    new_row?.taken_back is none or records.count_by(it => it.load_id, id) == 0
  })

  kept_no_records = tx.keeps_rule("a load that's taken back leaves no records", leaves_no_records)
  proved require kept_no_records

  go_with_their_load = records.all_changes(before.records, (_, old_row, new_row) => {
    (some(removed), none) = (old_row, new_row) else return true
    loads.get(removed.load_id)?.taken_back is not none
  })

  kept_with_their_load =
    tx.keeps_rule("records go only when their load is taken back", go_with_their_load)
  proved require kept_with_their_load

  remembers_loads = former_records.all_old_rows(before.former_records, _ => false)
    and records.all_changes(before.records, ((card, day), old_row, _) => {
      was = old_row else return true
      former_records.get((card, day, was.load_id)) == tx.now
    })

  kept_loads_remembered = tx.keeps_rule("a day remembers the records that it had", remembers_loads)
  proved require kept_loads_remembered

  spares_complaints = records.all_changes(before.records, (_, _, _) => false)
    or complaints.all_changes(before.complaints, (_, _, _) => false)
  kept_complaints_spared =
    tx.keeps_rule("loading or taking back changes no complaint", spares_complaints)
  proved require kept_complaints_spared
}

// Who may change a complaint, and how.
fn complaint_rules(before: State, after: State, edit tx: saved_state.Tx) {
  State { complaints, .. } = after
  is_staff = tx.role >= Role.clerk.rank()

  has_its_rider = complaints.all_changes(before.complaints, (_, old_row, new_row) => {
    new_row is some(row) and row.owner == (old_row?.owner else tx.user_id)
  })

  kept_its_rider = tx.keeps_rule("a complaint stays in the name of whoever filed it", has_its_rider)
  proved require kept_its_rider

  changes_only_open =
    complaints.all_old_rows(before.complaints, row => contents(row).closing is none)
  kept_only_open = tx.keeps_rule("a closed complaint never changes", changes_only_open)
  proved require kept_only_open

  is_in_role = complaints.all_changes(before.complaints, (_, old_row, new_row) => {
    row = new_row else return true
    previous = old_row.map(it => contents(it))
    if row.owner == tx.user_id { return is_riders_change(previous, contents(row), tx.now) }
    is_staff and previous is some(was) and is_clerks_change(was, contents(row))
  })

  kept_in_role = tx.keeps_rule("riders complain, and other people on the staff decide", is_in_role)
  proved require kept_in_role

  is_work_signed = complaints.all_changes(before.complaints, (_, old_row, new_row) => {
    (some(was), some(row)) = (old_row, new_row) else return true
    row.owner == tx.user_id or is_signed(contents(was), contents(row), tx.user_id, tx.now)
  })

  kept_work_signed = tx.keeps_rule("a clerk's work is recorded in their name", is_work_signed)
  proved require kept_work_signed
}

// What a complaint may be closed as.
fn outcome_rules(before: State, after: State, edit tx: saved_state.Tx) {
  State { complaints, .. } = after

  is_outcome_true = complaints.all_changes(before.complaints, (_, _, new_row) => {
    saved = contents(new_row else return true)
    was_refunded = before.refunded_days.has(saved.card_day())
    saved.has_true_outcome(before.tariff_on(saved.day), was_refunded)
  })

  kept_outcome_true = tx.keeps_rule("a complaint's outcome is true", is_outcome_true)
  proved require kept_outcome_true

  follows_records = complaints.all_changes(before.complaints, (_, _, new_row) => {
    row = new_row else return true
    saved = contents(row)
    recorded = before.records_for(row.owner, saved.card_day()) else return true
    saved.ends_as_recorded(recorded.taps)
  })

  kept_to_records = tx.keeps_rule("an outcome agrees with the records", follows_records)
  proved require kept_to_records

  hides_card_from_strangers = complaints.all_changes(before.complaints, (_, _, new_row) => {
    saved = contents(new_row else return true)
    saved.is_borne_out() or not saved.tells_about_card()
  })

  kept_card_from_strangers =
    tx.keeps_rule("an outcome tells a stranger nothing about a card", hides_card_from_strangers)
  proved require kept_card_from_strangers
}

// Who grants a refund, and that it's for good. `State.invariants` allows each day just one.
fn refund_rules(before: State, after: State, edit tx: saved_state.Tx) {
  State { complaints, refunded_days, .. } = after

  has_second_person = complaints.all_changes(before.complaints, (_, _, new_row) => {
    row = new_row else return true
    saved = contents(row)
    amount = saved.refund() else return true
    is_loader = match before.records_for(row.owner, saved.card_day()) {
      some(recorded) => recorded.loaded_by == tx.user_id
      none => before.was_ever_loaded_by(saved.card_day(), tx.user_id)
    }

    amount <= 20_000 or not (saved.has_finding_by(tx.user_id) or is_loader)
  })

  kept_second_person = tx.keeps_rule("a large refund takes a second person", has_second_person)
  proved require kept_second_person

  stays_refunded = refunded_days.all_old_rows(before.refunded_days, _ => false)
  kept_refunded = tx.keeps_rule("a refunded day stays refunded", stays_refunded)
  proved require kept_refunded
}

// This is only for the rules, which have to look inside everyone's complaints.
fn contents(stored: Private<Complaint>) -> Complaint {
  stored.read(private_rows.read_as(stored.owner)) else panic("a row's owner can read it")
}

// ## A card's day is refunded only once

spec fn State.day_refunded_by(self, id: Text) -> CardDay? {
  saved = contents(try @complaints.row(id))
  if saved.closing?.outcome is some(:refunded(_)) { (Text(saved.card), saved.day) } else { none }
}

// A new desk starts out like this, and `State.rules` shows that every change keeps it so.
spec fn State.refunds_hold_their_days(self) -> Bool {
  every id: Text {
    if @day_refunded_by(id) is some(card_day) { @refunded_days.row(card_day) == id }
  }
}

pub proof fn no_day_is_refunded_twice(db: State, first: Text, second: Text) {
  claim State {}.refunds_hold_their_days()
  claim if db.refunds_hold_their_days() and first != second {
    db.day_refunded_by(first) is none or db.day_refunded_by(first) != db.day_refunded_by(second)
  }
}

// ## Only a refund uses up a card's day

// So nobody is told "Already refunded" about a day that wasn't. `State.rules` keeps this true too.
spec fn State.held_days_have_refunds(self) -> Bool {
  every card_day: CardDay {
    if @refunded_days.row(card_day) is some(id) { @day_refunded_by(id) == card_day }
  }
}

pub proof fn new_desk_holds_no_days() { claim State {}.held_days_have_refunds() }
