// The fares, which anyone may read and a supervisor keeps.
import calls { Edit, Seen }
import time
import server/backend { Now, Staff, Tx }
import ../share/bogota
import ../share/tariff { Tariff }
import ./roles
import ./state { SavedTariff, State }

pub type Standing = upcoming | in_force | past

// The days on which one tariff applies. The latest has no last day.
pub data Period {
  key first_day: time.Date,
  last_day: time.Date?,
  standing: Standing,
  tariff: Tariff,
}

export query periods(db: State, now: Now) -> List<Period> by anyone { latest_first(db, now) }

export query on_day(db: State, day: time.Date?) -> Tariff? by anyone { db.tariff_on(try day) }

export mutation add(
  staff: Staff,
  edit db: State,
  edit tx: Tx,
  first_day: time.Date,
  tariff: Tariff,
) {
  roles.check_at_least(tx.role, :supervisor)
  if db.tariffs.has(first_day) {
    fail calls.invalid(
      "Other fares already begin on that day. Correct those instead.",
      field: "first_day",
    )
  }

  db.tariffs.insert(first_day, SavedTariff { tariff, set_by: staff.id, set_at: tx.now })
}

export mutation correct(
  staff: Staff,
  edit db: State,
  edit tx: Tx,
  first_day: time.Date,
  change: Edit<Tariff>,
) -> Tariff {
  roles.check_at_least(tx.role, :supervisor)
  saved = db.tariffs.get(first_day) else fail calls.not_found("Those fares have been removed.")
  tariff = change.over(saved.tariff)
  db.tariffs.put(first_day, SavedTariff { tariff, set_by: staff.id, set_at: tx.now })
  tariff
}

export mutation remove(_: Staff, edit db: State, edit tx: Tx, seen: Seen<Period>) {
  roles.check_at_least(tx.role, :supervisor)
  first_day = seen.value.first_day
  period = latest_first(db, tx.now).first_where(it => it.first_day == first_day) else return
  seen.check_unchanged(period)
  db.tariffs.remove(first_day)
}

fn latest_first(db: State, now: Moment) -> List<Period> {
  today = bogota.date(now)
  var found = List<Period>(), last_day: time.Date? = none
  for (first_day, saved) in db.tariffs.all().reversed().to_list() {
    found.push(Period {
      first_day,
      last_day,
      standing: standing_on(today, first_day, last_day),
      tariff: saved.tariff,
    })

    last_day = first_day.plus_days(-1)
  }

  found
}

fn standing_on(today: time.Date, first_day: time.Date, last_day: time.Date?) -> Standing {
  if today < first_day { return :upcoming }
  if last_day is some(last) and last < today { :past } else { :in_force }
}
