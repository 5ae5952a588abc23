// The app proposes how a complaint should end, and a clerk accepts that or declines the complaint.
import calls { Seen }
import server/backend { Staff, Tx }
import server/private_rows { Private }
import ../share/changes { Change }
import ../share/entries { confirmed_taps, count_unchecked }
import ../share/outcome { Outcome, differing_notice, second_person_notice }
import ../share/replay { current_midnight_rule }
import ../share/rivals { OpenRival, has_newcomer }
import ../share/taps { are_same_taps }
import ./access
import ./answer_mail
import ./complaint { CardDay, Complaint, Note }
import ./details { Details, describe }
import ./state { Records, State }

pub type Proposal = check_taps | enter_fares | differs_from_records | close(Outcome)

pub fn Proposal.needs_second_person(self) -> Bool {
  self is :close(outcome) and outcome.needs_second_person()
}

// Everything that a clerk's decision depends on.
pub data Case { details: Details, proposal: Proposal, rivals: List<OpenRival> }

pub type Reason = Note where not it.is_blank(), "Tell the rider why."

pub fn case_for(db: State, staff: Staff, id: Str, saved: Complaint, records: Records?) -> Case {
  Case {
    details: describe(db, id, saved),
    proposal: propose(db, saved, records),
    rivals: rivals_of(db, staff, id, saved),
  }
}

fn rivals_of(db: State, staff: Staff, id: Str, saved: Complaint) -> List<OpenRival> {
  claim every other_id: Text {
    has_if_open(result, db, staff, other_id, id, saved.card_day())
  }

  var rivals = List<OpenRival>()
  for row in db.complaints.all_with_key(it => it.card_day, saved.card_day()) {
    invariant every other_id: Text {
      _rest.rows_left().has(other_id)
        or has_if_open(rivals, db, staff, other_id, id, saved.card_day())
    }

    other = access.read_as_staff(staff, row.value())
    if row.key() == id or other.closing is not none { continue }
    rivals.push(OpenRival { id: row.key(), revision: other.revision, desk_taps: other.desk_taps() })
  }

  rivals
}

// Whether these have the other complaint at its latest revision, if it's open and about this day.
spec fn has_if_open(
  rivals: [OpenRival],
  db: State,
  staff: Staff,
  other_id: Text,
  id: Str,
  card_day: CardDay,
) -> Bool {
  opaque  // The proofs of `State.invariants` don't need this, and get lost in it.

  stored = db.complaints.row(other_id) else return true
  other = access.read_as_staff(staff, stored)
  other_id == id
    or other.closing is not none
    or other.card_day() != card_day
    or any rival in rivals { rival.id == other_id and rival.revision == other.revision }
}

pub fn propose(db: State, saved: Complaint, records: Records?) -> Proposal {
  // Someone who only knows a card's number mustn't learn that its owner has complained.
  if saved.is_borne_out() and db.refunded_days.has(saved.card_day()) {
    return :close(:already_refunded)
  }

  if count_unchecked(saved.entries) > 0 { return :check_taps }
  if not saved.is_borne_out() {
    is_recorded = records is some(recorded)
      and saved.entries.any(entry => not entry.is_added and recorded.taps.has(entry.tap))
    return if is_recorded { :differs_from_records } else { :close(:not_in_records) }
  }

  tariff = db.tariff_on(saved.day) else return :enter_fares
  counted = confirmed_taps(saved.entries)
  if records is some(recorded) and not are_same_taps(counted, recorded.taps) {
    return :differs_from_records
  }

  amount = replay.refund(replay.replay(counted, tariff, current_midnight_rule))
  :close(if amount > 0 { :refunded(amount) } else { :nothing_owed })
}

export mutation accept(staff: Staff, edit db: State, edit tx: Tx, seen: Seen<Case>, note: Note) {
  // A refund shuts out no complaint that came, or that its rider changed, after the clerk looked.
  spec case = seen.value
  spec about = case.details
  claim if succeeds and case.proposal is :close(:refunded(_)) {
    every other_id: Text {
      has_if_open(case.rivals, old db, staff, other_id, about.id, (Text(about.card), about.day))
    }
  }

  id = seen.value.details.id
  (rider_id, saved) = access.complaint_to_handle(db, staff, tx, id)
  records = access.records_of(db, staff, rider_id, saved)
  current = case_for(db, staff, id, saved, records)
  outcome = match current.proposal {
    :check_taps => fail calls.invalid("Check every tap first.")
    :enter_fares => fail calls.invalid("A supervisor has to enter that day's fares first.")
    :differs_from_records => fail calls.invalid(differing_notice)
    :close(proposed) => proposed
  }

  check_as_seen(seen, current)
  prove id == about.id and identical(saved.card_day(), (Text(about.card), about.day))
  prove if case.proposal is :close(:refunded(_)) {
    every rival in current.rivals { case.rivals.has(rival) }
  }

  if access.must_leave_to_colleague(db, saved, records, current.proposal, tx.user_id) {
    fail calls.forbidden(second_person_notice)
  }

  if outcome is :refunded(_) { db.refunded_days.insert(saved.card_day(), id) }
  close_and_mail(edit db, edit tx, rider_id, saved, current.details, outcome, note)
}

export mutation decline(
  staff: Staff,
  edit db: State,
  edit tx: Tx,
  seen: Seen<Case>,
  reason: Reason,
) {
  require not reason.is_blank()  // Its type says so too, but the rules' proof doesn't see that.

  id = seen.value.details.id
  (rider_id, saved) = access.complaint_to_handle(db, staff, tx, id)
  records = access.records_of(db, staff, rider_id, saved)
  current = case_for(db, staff, id, saved, records)
  check_as_seen(seen, current)
  close_and_mail(edit db, edit tx, rider_id, saved, current.details, :declined, reason)
}

fn check_as_seen(seen: Seen<Case>, current: Case) {
  change = if current.proposal is :close(:already_refunded) { Change.refunded } else { :replay }
  seen.check_unchanged(Case { ..current, rivals: seen.value.rivals }, message: change.notice)
  if current.proposal is :close(:refunded(_)) and has_newcomer(current.rivals, seen.value.rivals) {
    fail calls.invalid(Change.rivals.notice).with_code("changed_elsewhere")
  }
}

// Closes a complaint under the fares that its details show, and tells its rider.
fn close_and_mail(
  edit db: State,
  edit tx: Tx,
  rider_id: Str,
  take saved: Complaint,
  details: Details,
  outcome: Outcome,
  note: Note,
) {
  saved.close(tx, outcome, details.tariff, note)
  db.complaints.put(details.id, Private(rider_id, saved))
  answer_mail.queue(edit tx, rider_id, details.id)
}
