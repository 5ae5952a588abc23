// The app proposes how a complaint should end, and a clerk accepts that or declines the complaint.
import calls { Seen }
import time
import server/backend { Staff, Tx }
import server/private_rows { Private }
import ../share/card { CardNumber }
import ../share/changes { Change }
import ../share/entries { confirmed_taps, count_unchecked }
import ../share/outcome { Outcome, differing_notice, second_person_notice }
import ../share/replay { current_midnight_rule }
import ../share/rivals { Rival, has_newcomer }
import ../share/taps { are_same_taps }
import ./access
import ./answer_mail
import ./complaint { Complaint, Note }
import ./details { Details, describe }
import ./state { Records, State }

pub type Proposal = check_taps | enter_fares | differs_from_records | close(Outcome)

pub fn Proposal.needs_second_person(self) -> Bool {
  self is :close(outcome) and outcome.needs_second_person()
}

// Everything that a clerk's decision depends on.
pub data Case { details: Details, proposal: Proposal, rivals: List<Rival> }

pub type Reason = Note where not it.is_blank(), "Tell the rider why."

pub fn case_for(db: State, staff: Staff, id: Str, saved: Complaint, records: Records?) -> Case {
  Case {
    details: describe(db, id, saved),
    proposal: propose(db, saved, records),
    rivals: rivals_of(db, staff, id, saved),
  }
}

fn rivals_of(db: State, staff: Staff, id: Str, saved: Complaint) -> List<Rival> {
  claim has_all_others(result, db, staff, id, saved.card, saved.day)

  rows = db.complaints.all_with_key(it => it.card_day, saved.card_day()).to_list()
  prove every other_id: Text {
    if db.complaints.row(other_id) is some(stored)
        and access.read_as_staff(staff, stored).card_day() == saved.card_day() {
      any row in rows { row.0 == other_id and identical(row.1, stored) }
    }
  }

  rows.filter_map(((other_id, stored)) => {
    other = access.read_as_staff(staff, stored)
    if other_id == id or other.closing is not none { return none }
    some(Rival { id: other_id, revision: other.revision, desk_taps: other.desk_taps() })
  })
}

// Whether these have every other open complaint about a card's day, as its rider last left it.
spec fn has_all_others(
  rivals: [Rival],
  db: State,
  staff: Staff,
  id: Str,
  card: CardNumber,
  day: time.Date,
) -> Bool {
  every other_id: Text {
    if other_id != id and db.complaints.row(other_id) is some(stored) {
      other = access.read_as_staff(staff, stored)
      if other.closing is none and other.card == card and other.day == day {
        any rival in rivals { rival.id == other_id and rival.revision == other.revision }
      }
    }
  }
}

pub fn propose(db: State, saved: Complaint, records: Records?) -> Proposal {
  // Someone who only knows a card's number mustn't learn that its owner has complained.
  if saved.is_borne_out() and db.refunded_days.has(saved.card_day()) {
    return :close(:already_refunded)
  }

  if count_unchecked(saved.entries) > 0 { return :check_taps }
  if not saved.is_borne_out() {
    is_recorded = records is some(recorded)
      and saved.entries.any(entry => not entry.is_added and recorded.taps.has(entry.tap))
    return if is_recorded { :differs_from_records } else { :close(:not_in_records) }
  }

  tariff = db.tariff_on(saved.day) else return :enter_fares
  counted = confirmed_taps(saved.entries)
  if records is some(recorded) and not are_same_taps(counted, recorded.taps) {
    return :differs_from_records
  }

  amount = replay.refund(replay.replay(counted, tariff, current_midnight_rule))
  :close(if amount > 0 { :refunded(amount) } else { :nothing_owed })
}

export mutation accept(staff: Staff, edit db: State, edit tx: Tx, seen: Seen<Case>, note: Note) {
  // A refund shuts out no complaint that came, or that its rider changed, after the clerk looked.
  spec case = seen.value
  claim if succeeds and case.proposal is :close(:refunded(_)) {
    has_all_others(case.rivals, old db, staff, case.details.id, case.details.card, case.details.day)
  }

  id = seen.value.details.id
  var (rider_id, saved) = access.complaint_to_handle(db, staff, tx, id)
  records = access.records_of(db, staff, rider_id, saved)
  current = case_for(db, staff, id, saved, records)
  outcome = match current.proposal {
    :check_taps => fail calls.invalid("Check every tap first.")
    :enter_fares => fail calls.invalid("A supervisor has to enter that day's fares first.")
    :differs_from_records => fail calls.invalid(differing_notice)
    :close(proposed) => proposed
  }

  check_as_seen(seen, current)
  if access.must_leave_to_colleague(db, saved, records, current.proposal, tx.user_id) {
    fail calls.forbidden(second_person_notice)
  }

  if outcome is :refunded(_) { db.refunded_days.insert(saved.card_day(), id) }
  saved.close(tx, outcome, current.details.tariff, note)
  db.complaints.put(id, Private(rider_id, saved))
  answer_mail.queue(edit tx, rider_id, id)
}

fn check_as_seen(seen: Seen<Case>, current: Case) {
  change = if current.proposal is :close(:already_refunded) { Change.refunded } else { :replay }
  seen.check_unchanged(Case { ..current, rivals: seen.value.rivals }, message: change.notice)
  if current.proposal is :close(:refunded(_)) and has_newcomer(current.rivals, seen.value.rivals) {
    fail calls.invalid(Change.rivals.notice).with_code("changed_elsewhere")
  }
}

export mutation decline(
  staff: Staff,
  edit db: State,
  edit tx: Tx,
  seen: Seen<Case>,
  reason: Reason,
) {
  require not reason.is_blank()  // Its type says so too, but the rules' proof doesn't see that.

  id = seen.value.details.id
  var (rider_id, saved) = access.complaint_to_handle(db, staff, tx, id)
  records = access.records_of(db, staff, rider_id, saved)
  check_as_seen(seen, case_for(db, staff, id, saved, records))
  saved.close(tx, :declined, db.tariff_on(saved.day), reason)
  db.complaints.put(id, Private(rider_id, saved))
  answer_mail.queue(edit tx, rider_id, id)
}
