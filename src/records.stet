// A supervisor loads the operator's records.
import calls
import fields
import server/backend { Staff, Tx }
import ../share/bogota
import ./account { name_of }
import ./records_file { read_days }
import ./roles
import ./state { Load, Records, State }

pub data PastLoad { id: Text, loaded_by: Text, loaded_at: Moment, days: Int, taps: Int }

pub PastLoad is fields.Fields

// Gives the newest first.
export query loads(_: Staff, db: State) -> List<PastLoad> {
  db.loads.all().reversed().to_list().map(((id, it)) => PastLoad {
    id,
    loaded_by: name_of(db, it.loaded_by),
    loaded_at: it.loaded_at,
    days: it.days,
    taps: it.taps,
  })
}

export mutation load(_: Staff, edit db: State, edit tx: Tx, file: calls.Upload<2_000_000>) {
  roles.check_at_least(tx.role, :supervisor)
  days = read_days(file.bytes, bogota.date(tx.now)) catch bad {
    fail calls.invalid("Nothing was loaded. Line {bad.number}: {bad.reason}.")
  }

  load_id = tx.new_id()
  for card_day, taps in days {
    in_order = taps.sorted_by(tap => tap.place_in_day())
    db.records.put(card_day, Records { load_id, loaded_by: tx.user_id, taps: in_order })
  }

  db.loads.insert(load_id, Load {
    loaded_by: tx.user_id,
    loaded_at: tx.now,
    days: days.size,
    taps: days.values().sum(taps => taps.size),
  })
}
