// One complaint, as the desk sees it.
import server/backend { Staff }
import ../share/entries { Entry }
import ./access
import ./account { name_of }
import ./decisions { Case, case_for }
import ./state { State }

pub data PastCheck { entry: Entry, clerk: Text, checked_at: Moment }

pub data Review { case: Case, rider: Text, is_own: Bool, history: List<PastCheck> }

export query one(staff: Staff, db: State, id: Text) -> Review {
  (rider_id, saved) = access.any_complaint(db, staff, id)
  Review {
    case: case_for(db, id, saved),
    rider: name_of(db, rider_id),
    is_own: rider_id == staff.id,
    history: saved.history.map(it => PastCheck {
      entry: it.entry,
      clerk: name_of(db, it.checked_by),
      checked_at: it.checked_at,
    }),
  }
}
