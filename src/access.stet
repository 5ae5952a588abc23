// Who may see and do what. A complaint is a private row, so queries and mutations can only look
// inside one through these functions.
import calls
import server/backend { Staff, Tx, User }
import server/private_rows { Private }
import ./complaint { Complaint }
import ./decisions { Proposal }
import ./state { Records, State }

// A stranger is told the same as someone who mistyped, so they can't tell what exists.
const no_such_complaint = "There's no such complaint."

// ## Riders

pub fn read_as_rider(user: User, stored: Private<Complaint>) -> Complaint? {
  claim (result is not none) == (stored.owner == user.id)

  stored.read(private_rows.read_as(user.id))
}

// Gives each with its id, in the order of those.
pub fn own_complaints(db: State, user: User) -> List<(Text, Complaint)> {
  claim every i in 1..result.size { result[i - 1].0 < result[i].0 }

  rows = db.complaints.all_with_key(it => it.rider, user.id).to_list()
  prove every i in 1..rows.size { rows[i - 1].0 < rows[i].0 }
  rows.filter_map(((id, stored)) => some((id, try read_as_rider(user, stored))))
}

pub fn own_complaint(db: State, user: User, id: Str) -> Complaint {
  claim succeeds == (db.complaints.row(id)?.owner == user.id)

  stored = db.complaints.get(id) else fail calls.not_found(no_such_complaint)
  read_as_rider(user, stored) else fail calls.not_found(no_such_complaint)
}

pub fn own_open_complaint(db: State, user: User, id: Str) -> Complaint {
  saved = own_complaint(db, user, id)
  check_is_open(saved)
  saved
}

pub fn complaint_to_amend(db: State, user: User, id: Str) -> Complaint {
  saved = own_open_complaint(db, user, id)
  if not saved.is_untouched() {
    fail calls.invalid(
      "A clerk has begun checking this complaint. To change it, withdraw it and send another."
    )
  }

  saved
}

// ## The desk

// The server only gives a Staff to a clerk or a supervisor, who may read every complaint.
pub fn read_as_staff(_: Staff, stored: Private<Complaint>) -> Complaint {
  stored.read(private_rows.read_as(stored.owner)) else panic("a row's owner can read it")
}

// Gives the complaint after its rider's id.
pub fn any_complaint(db: State, staff: Staff, id: Str) -> (Text, Complaint) {
  stored = db.complaints.get(id) else fail calls.not_found(no_such_complaint)
  (stored.owner, read_as_staff(staff, stored))
}

// The same, for someone who is about to check or decide it.
pub fn complaint_to_handle(db: State, staff: Staff, tx: Tx, id: Str) -> (Text, Complaint) {
  (rider_id, saved) = any_complaint(db, staff, id)
  if rider_id == tx.user_id {
    fail calls.forbidden("This complaint is your own, so a colleague has to handle it.")
  }

  check_is_open(saved)
  (rider_id, saved)
}

// A closed complaint is given none, since a later file mustn't change what it shows.
pub fn records_of(db: State, _: Staff, rider_id: Str, saved: Complaint) -> Records? {
  if saved.closing is none { db.records_for(rider_id, saved.card_day()) } else { none }
}

// Nobody grants a large refund that rests on a finding of their own, or on records that they
// loaded. Without records there's no telling what was copied, so any load of the day counts.
pub fn must_leave_to_colleague(
  db: State,
  saved: Complaint,
  records: Records?,
  proposal: Proposal,
  clerk_id: Str,
) -> Bool {
  if not proposal.needs_second_person() { return false }
  saved.has_finding_by(clerk_id) or match records {
    some(recorded) => recorded.loaded_by == clerk_id
    none => db.was_ever_loaded_by(saved.card_day(), clerk_id)
  }
}

fn check_is_open(saved: Complaint) {
  if saved.closing is not none {
    fail calls.invalid("This complaint is closed. It was marked “{saved.status().label}”.")
  }
}
