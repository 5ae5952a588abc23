// The fares, which anyone may read.
import time
import server/backend { Now }
import ../share/bogota
import ../share/tariff { Tariff }
import ./state { State }

pub type Standing = upcoming | in_force | past

// The days on which one tariff applies. The latest has no last day.
pub data Period {
  key first_day: time.Date,
  last_day: time.Date?,
  standing: Standing,
  tariff: Tariff,
}

// Gives the latest first.
export query periods(db: State, now: Now) -> List<Period> by anyone {
  today = bogota.date(now)
  var found = List<Period>(), last_day: time.Date? = none
  for (first_day, saved) in db.tariffs.all().reversed().to_list() {
    found.push(Period {
      first_day,
      last_day,
      standing: standing_on(today, first_day, last_day),
      tariff: saved.tariff,
    })

    last_day = first_day.plus_days(-1)
  }

  found
}

fn standing_on(today: time.Date, first_day: time.Date, last_day: time.Date?) -> Standing {
  if today < first_day { return :upcoming }
  if last_day is some(last) and last < today { :past } else { :in_force }
}
