// The app proposes how a complaint should end, and a clerk accepts that or declines the complaint.
import calls { Seen }
import server/backend { Staff, Tx }
import server/private_rows { Private }
import ../share/entries { confirmed_taps, count_unchecked }
import ../share/outcome { Outcome, differing_notice, second_person_notice }
import ../share/replay { current_midnight_rule }
import ../share/taps { are_same_taps }
import ./access
import ./answer_mail
import ./complaint { Complaint, Note }
import ./details { Details, describe }
import ./state { Records, State }

pub type Proposal = check_taps | enter_fares | differs_from_records | close(Outcome)

pub fn Proposal.needs_second_person(self) -> Bool {
  self is :close(outcome) and outcome.needs_second_person()
}

// Everything that a clerk's decision depends on. `is_contested` says that the proposed refund would
// shut out another open complaint about the card's day.
pub data Case { details: Details, proposal: Proposal, is_contested: Bool }

pub type Reason = Note where not it.is_blank(), "Tell the rider why."

pub fn case_for(db: State, staff: Staff, id: Str, saved: Complaint, records: Records?) -> Case {
  proposal = propose(db, saved, records)
  is_contested = proposal is :close(:refunded(_)) and is_another_open(db, staff, id, saved)
  Case { details: describe(db, id, saved), proposal, is_contested }
}

fn is_another_open(db: State, staff: Staff, id: Str, saved: Complaint) -> Bool {
  for row in db.complaints.all_with_key(it => it.card_day, saved.card_day()) {
    if row.key() != id and access.read_as_staff(staff, row.value()).closing is none { return true }
  }

  false
}

pub fn propose(db: State, saved: Complaint, records: Records?) -> Proposal {
  // Someone who only knows a card's number mustn't learn that its owner has complained.
  if saved.is_borne_out() and db.refunded_days.has(saved.card_day()) {
    return :close(:already_refunded)
  }

  if count_unchecked(saved.entries) > 0 { return :check_taps }
  if not saved.is_borne_out() {
    is_recorded = records is some(recorded)
      and saved.entries.any(entry => not entry.is_added and recorded.taps.has(entry.tap))
    return if is_recorded { :differs_from_records } else { :close(:not_in_records) }
  }

  tariff = db.tariff_on(saved.day) else return :enter_fares
  counted = confirmed_taps(saved.entries)
  if records is some(recorded) and not are_same_taps(counted, recorded.taps) {
    return :differs_from_records
  }

  amount = replay.refund(replay.replay(counted, tariff, current_midnight_rule))
  :close(if amount > 0 { :refunded(amount) } else { :nothing_owed })
}

export mutation accept(staff: Staff, edit db: State, edit tx: Tx, seen: Seen<Case>, note: Note) {
  id = seen.value.details.id
  var (rider_id, saved) = access.complaint_to_handle(db, staff, tx, id)
  records = access.records_of(db, staff, rider_id, saved)
  current = case_for(db, staff, id, saved, records)
  outcome = match current.proposal {
    :check_taps => fail calls.invalid("Check every tap first.")
    :enter_fares => fail calls.invalid("A supervisor has to enter that day's fares first.")
    :differs_from_records => fail calls.invalid(differing_notice)
    :close(proposed) => proposed
  }

  seen.check_unchanged(current, message: what_changed(seen.value, current))
  if access.must_leave_to_colleague(db, saved, records, current.proposal, tx.user_id) {
    fail calls.forbidden(second_person_notice)
  }

  if outcome is :refunded(_) { db.refunded_days.insert(saved.card_day(), id) }
  saved.close(tx, outcome, current.details.tariff, note)
  db.complaints.put(id, Private(rider_id, saved))
  answer_mail.queue(edit tx, rider_id, id)
}

fn what_changed(seen: Case, current: Case) -> Literal {
  if current.proposal is :close(:already_refunded) {
    "This card's day has been refunded under another complaint."
  } else if current.details != seen.details {
    "The taps or the fares have changed since you looked. Check the replay again."
  } else {
    "The other open complaints about this card's day have changed since you looked."
  }
}

export mutation decline(
  staff: Staff,
  edit db: State,
  edit tx: Tx,
  seen: Seen<Case>,
  reason: Reason,
) {
  require not reason.is_blank()  // Its type says so too, but the rules' proof doesn't see that.

  id = seen.value.details.id
  var (rider_id, saved) = access.complaint_to_handle(db, staff, tx, id)
  records = access.records_of(db, staff, rider_id, saved)
  seen.check_unchanged(case_for(db, staff, id, saved, records))
  saved.close(tx, :declined, db.tariff_on(saved.day), reason)
  db.complaints.put(id, Private(rider_id, saved))
  answer_mail.queue(edit tx, rider_id, id)
}
