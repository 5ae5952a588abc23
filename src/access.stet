// Who may see and do what. A complaint is a private row, so queries and mutations can only look
// inside one through these functions.
import calls
import server/backend { User }
import server/private_rows { Private }
import ./complaint { Complaint }
import ./state { State }

// A stranger is told the same as someone who mistyped, so they can't tell what exists.
const no_such_complaint = "There's no such complaint."

pub fn read_as_rider(user: User, stored: Private<Complaint>) -> Complaint? {
  claim (result is not none) == (stored.owner == user.id)

  stored.read(private_rows.read_as(user.id))
}

// Gives each with its id.
pub fn own_complaints(db: State, user: User) -> List<(Text, Complaint)> {
  rows = db.complaints.all_with_key(it => it.rider, user.id).to_list()
  rows.filter_map(((id, stored)) => some((id, try read_as_rider(user, stored))))
}

pub fn own_complaint(db: State, user: User, id: Str) -> Complaint {
  stored = db.complaints.get(id) else fail calls.not_found(no_such_complaint)
  read_as_rider(user, stored) else fail calls.not_found(no_such_complaint)
}
