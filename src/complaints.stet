// A rider's own complaints. Nothing here depends on anyone else's, so no answer or refusal can
// reveal that someone else has complained about a card.
import calls { Edit }
import clock { random_id }
import server/backend { After, Tx, User }
import server/private_rows { Private }
import ./access
import ./details { Details, describe }
import ./report { Report }
import ./state { State }

// These keep one account from burying the desk.
const max_open_complaints = 20
const max_filed_in_a_day = 30

// Gives the newest first.
export query mine(user: User, db: State) -> List<Details> {
  found = access.own_complaints(db, user).map(((id, saved)) => describe(db, id, saved))
  found.sorted_by(it => it.filed_at).reversed()
}

export query one(user: User, db: State, id: Text) -> Details {
  describe(db, id, access.own_complaint(db, user, id))
}

// Returns the new complaint's id. Ids are short and random, so spares are drawn in case the first
// is taken. A transaction can't draw them itself.
export mutation file(_: User, report: Report) -> After<Filing, Text> {
  After(Filing { ids: List.filled_by(3, _ => "{random_letters()}-{random_letters()}"), report })
}

pub data Filing { ids: List<Text>, report: Report }

pub Filing is backend.Change {
  fn save(self, user: User, edit db: State, edit tx: Tx) -> Text {
    id = first_unused(db, @ids)
    @report.check(tx.now)
    check_against_others(db, user, id, @report)
    check_daily_limit(db, user, tx.now)
    db.complaints.insert(id, Private(tx.user_id, @report.to_complaint(tx.now)))
    id
  }
}

// An id is read out over the phone, so it has no characters that look alike.
fn random_letters() -> Text {
  alphabet = "23456789CDFGHJKMNPQRTVWX"
  List.filled_by(4, _ => alphabet[random_id(alphabet.size)]).utf8_lossy()
}

fn first_unused(db: State, ids: [Text]) -> Text {
  ids.first_where(id => not db.complaints.has(id))
    else fail calls.invalid("That wasn't saved. Please send it again.")
}

export query report_to_amend(user: User, db: State, id: Text) -> Report {
  Report.from_complaint(access.complaint_to_amend(db, user, id))
}

export mutation amend(
  user: User,
  edit db: State,
  edit tx: Tx,
  id: Text,
  change: Edit<Report>,
) -> Report {
  saved = access.complaint_to_amend(db, user, id)
  amended = change.over(Report.from_complaint(saved))
  amended.check(tx.now)
  check_against_others(db, user, id, amended)
  db.complaints.put(id, Private(user.id, amended.amending(saved)))
  amended
}

// This takes no Seen, since a clerk's progress is no reason to ask the rider again.
export mutation withdraw(user: User, edit db: State, edit tx: Tx, id: Text) {
  var saved = access.own_open_complaint(db, user, id)
  saved.close(tx, :withdrawn, db.tariff_on(saved.day), "")
  db.complaints.put(id, Private(user.id, saved))
}

// Compares a report with the rider's open complaints, apart from the one with this id.
fn check_against_others(db: State, user: User, id: Str, report: Report) {
  others = access.own_complaints(db, user)
    .filter(((other_id, saved)) => other_id != id and saved.closing is none)
  if others.any(((_, saved)) => saved.card == report.card and saved.day == report.day) {
    fail calls.invalid(
      "You already have an open complaint about this card on this day.",
      field: "day",
    )
  }

  if others.size >= max_open_complaints {
    fail calls.invalid(
      "You have {max_open_complaints} open complaints. Wait for an answer before you send more."
    )
  }
}

// Without this, someone could file and withdraw until the server was full.
fn check_daily_limit(db: State, user: User, now: Moment) {
  recent = access.own_complaints(db, user).count(((_, saved)) => now - saved.filed_at < 24h)
  if recent >= max_filed_in_a_day {
    fail calls.invalid("You've sent {recent} complaints in a day. Please try again tomorrow.")
  }
}
