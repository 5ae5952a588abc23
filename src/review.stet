// One complaint, as the desk sees it.
import server/backend { Now, Staff }
import ../share/bogota
import ../share/entries { Entry }
import ../share/outcome { Status }
import ../share/taps { Tap }
import ./access
import ./account { name_of }
import ./complaint { CardDay }
import ./decisions { Case, case_for }
import ./state { State }

// `is_readers` says that whoever is reading the review made it.
pub data PastCheck { entry: Entry, clerk: Text, is_readers: Bool, checked_at: Moment }

// A line of "Same card, same day", which lists the other complaints about the card's day, open or
// closed. The open ones are also in the Case, each as an OpenRival.
pub data SameDayListing { key id: Text, rider: Text, status: Status }

pub data RecordedDay { load_id: Text, taps: List<Tap> }

pub data Review {
  case: Case,
  revision: Int,
  records: RecordedDay?,
  was_taken_back: Bool,
  rider: Text,
  is_own: Bool,
  must_leave_to_colleague: Bool,
  is_today: Bool,
  related: List<SameDayListing>,
  history: List<PastCheck>,
  closed_by: Text?,
  next_id: Text?,
}

export query one(staff: Staff, db: State, now: Now, id: Text) -> Review {
  (rider_id, saved) = access.any_complaint(db, staff, id)
  records = access.records_of(db, staff, rider_id, saved)
  case = case_for(db, staff, id, saved, records)
  is_own = rider_id == staff.id
  Review {
    case,
    revision: saved.revision,
    // Otherwise staff could read any card's day by complaining about it.
    records: if is_own {
      none
    } else {
      records.map(it => RecordedDay { load_id: it.load_id, taps: it.taps })
    },
    was_taken_back: saved.closing is none and db.was_taken_back(saved.card_day()),
    rider: name_of(db, rider_id),
    is_own,
    must_leave_to_colleague: not is_own
      and access.must_leave_to_colleague(db, saved, records, case.proposal, staff.id),
    next_id: next_in_queue(db, staff, id),
    is_today: saved.day == bogota.date(now),
    related: complaints_about(db, staff, saved.card_day()).filter(other => other.id != id),
    closed_by: saved.closing.map(it => name_of(db, it.closed_by)),
    history: saved.history.map(it => PastCheck {
      entry: it.entry,
      clerk: name_of(db, it.checked_by),
      is_readers: it.checked_by == staff.id,
      checked_at: it.checked_at,
    }),
  }
}

fn complaints_about(db: State, staff: Staff, card_day: CardDay) -> List<SameDayListing> {
  rows = db.complaints.all_with_key(it => it.card_day, card_day).to_list()
  rows.map(((id, stored)) => SameDayListing {
    id,
    rider: name_of(db, stored.owner),
    status: access.read_as_staff(staff, stored).status(),
  })
}

// Gives the oldest other complaint that this clerk may work on.
fn next_in_queue(db: State, staff: Staff, current_id: Str) -> Text? {
  for row in db.complaints.all_by(it => it.open_since) {
    if row.key() != current_id and row.value().owner != staff.id { return row.key() }
  }

  none
}
