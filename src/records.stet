// Staff ask the operator for its records, and a supervisor loads the file that comes back, or takes
// a wrong one back.
import calls
import csv
import fields
import time
import server/backend { Now, Staff, Tx }
import server/http { Request }
import server/sheets
import server/store
import server/verbs { Verbs }
import ../share/bogota
import ../share/card { CardNumber }
import ../share/taps { Tap }
import ./access
import ./account { name_of }
import ./complaint { CardDay }
import ./records_file { read_days }
import ./roles
import ./state { database, Load, Records, RecordsIndexes, State, TakenBack }

// ## Asking

pub fn add_download(edit router: backend.Router) { router.read("GET /downloads/records", download) }

fn download(staff: Staff, request: Request, now: Now) -> http.Response {
  today = bogota.date(now)
  database.read(request, db => {
    var sheet = csv.Writer.for_people(',')
    sheet.write_row(["Card", "Day"])
    for (card, day) in wanted_days(db, staff, today) {
      cells: List<Text> = ["{card}", "{day}"]
      sheet.write_row(cells)
    }

    sheets.download("records-wanted-{today}.csv", sheet)
  })
}

// The cards' days that are over and have an open complaint without records, longest wait first.
fn wanted_days(db: State, staff: Staff, today: time.Date) -> Set<(CardNumber, time.Date)> {
  var wanted = Set<(CardNumber, time.Date)>()
  for stored in db.complaints.all_by(it => it.open_since).values() {
    saved = access.read_as_staff(staff, stored)
    if saved.day < today and access.records_of(db, staff, stored.owner, saved) is none {
      wanted.add((saved.card, saved.day))
    }
  }

  wanted
}

// ## Loading

pub data PastLoad {
  id: Text,
  loaded_by: Text,
  loaded_at: Moment,
  days: Int,
  taps: Int,
  taken_back_by: Text?,
  taken_back_at: Moment?,
}

pub PastLoad is fields.Fields

// Gives the newest first.
export query loads(_: Staff, db: State) -> List<PastLoad> {
  db.loads.all().reversed().to_list().map(((id, it)) => PastLoad {
    id,
    loaded_by: name_of(db, it.loaded_by),
    loaded_at: it.loaded_at,
    days: it.days,
    taps: it.taps,
    taken_back_by: it.taken_back.map(mark => name_of(db, mark.by)),
    taken_back_at: it.taken_back?.at,
  })
}

export mutation load(_: Staff, edit db: State, edit tx: Tx, file: calls.Upload<2_000_000>) {
  // A file that's refused changes nothing.
  claim if fails { identical(db, old db) }

  roles.check_at_least(tx.role, :supervisor)
  days = read_days(file.bytes, bogota.date(tx.now)) catch bad {
    fail calls.invalid("Nothing was loaded. Line {bad.number}: {bad.reason}.")
  }

  for card_day, _ in days {
    replaced = db.records.get(card_day) else continue
    db.former_records.insert((card_day.0, card_day.1, replaced.load_id), tx.now)
  }

  load_id = tx.new_id()
  replace_days(edit db.records, days, load_id, tx.user_id)
  db.loads.insert(load_id, Load {
    loaded_by: tx.user_id,
    loaded_at: tx.now,
    days: days.size,
    taps: days.values().sum(taps => taps.size),
  })
}

fn replace_days(
  edit records: store.Table<CardDay, Records, store.InMemory, RecordsIndexes>,
  days: Map<CardDay, List<Tap>>,
  load_id: Str,
  loaded_by: Str,
) {
  // Each of these days then has just the file's taps, and every other is as it was.
  claim every card_day: CardDay {
    if days.get(card_day) is some(taps) {
      has_just(records.row(card_day), taps, loaded_by)
    } else {
      identical(records.row(card_day), (old records).row(card_day))
    }
  }

  for card_day, taps in days {
    invariant every key: CardDay {
      if days.get(key) is some(done) and not _rest.has(key) {
        has_just(records.row(key), done, loaded_by)
      } else {
        identical(records.row(key), (old records).row(key))
      }
    }

    in_order = taps.sorted_by(tap => tap.place_in_day())
    records.put(card_day, Records { load_id, loaded_by, taps: in_order })
  }
}

spec fn has_just(row: Records?, taps: [Tap], loaded_by: Str) -> Bool {
  row is some(saved) and is_permutation(saved.taps, taps) and saved.loaded_by == loaded_by
}

// ## Taking back

export mutation take_back(_: Staff, edit db: State, edit tx: Tx, id: Text) {
  roles.check_at_least(tx.role, :supervisor)
  var loaded = db.loads.get(id) else fail calls.not_found("There's no such load.")
  if loaded.taken_back is not none { fail calls.invalid("That load has already been taken back.") }

  for card_day in db.records.all_with_key(it => it.load_id, id).keys() {
    db.records.remove(card_day)
    db.former_records.insert((card_day.0, card_day.1, id), tx.now)
  }

  loaded.taken_back = TakenBack { by: tx.user_id, at: tx.now }
  db.loads.put(id, loaded)
}
