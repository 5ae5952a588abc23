// Staff ask the operator for its records, and a supervisor loads the file that comes back, or takes
// a wrong one back.
import calls
import csv
import fields
import time
import server/backend { Now, Staff, Tx }
import server/http { Request }
import server/sheets
import server/store
import server/verbs { Verbs }
import ../share/bogota
import ../share/card { CardNumber }
import ../share/taps { Tap }
import ./access
import ./account { name_of }
import ./complaint { CardDay }
import ./records_file { read_days }
import ./roles
import ./state { database, Load, LoadedDay, Records, RecordsTable, State, TakenBack }

// ## Asking

pub fn add_download(edit router: backend.Router) { router.read("GET /downloads/records", download) }

fn download(staff: Staff, request: Request, now: Now) -> http.Response {
  today = bogota.date(now)
  database.read(request, db => {
    var sheet = csv.Writer.for_people(',')
    sheet.write_row(["Card", "Day"])
    for (digits, day) in wanted_days(db, staff, today) {
      cells: List<Text> = ["{CardNumber(digits)}", "{day}"]
      sheet.write_row(cells)
    }

    sheets.download("records-wanted-{today}.csv", sheet)
  })
}

// The cards' days that are over and have an open complaint without records, longest wait first.
fn wanted_days(db: State, staff: Staff, today: time.Date) -> Set<CardDay> {
  var wanted = Set<CardDay>()
  for stored in db.complaints.all_by(it => it.open_since).values() {
    saved = access.read_as_staff(staff, stored)
    if saved.day < today and access.records_of(db, staff, stored.owner, saved) is none {
      wanted.add(saved.card_day())
    }
  }

  wanted
}

// ## Loading

pub data PastTakeBack { by: Text, at: Moment }

// A load as the page lists it, with people's names in place of their ids.
pub data PastLoad {
  id: Text,
  loaded_by: Text,
  loaded_at: Moment,
  days: Int,
  taps: Int,
  taken_back: PastTakeBack?,
}

pub PastLoad is fields.Fields

// Gives the newest first.
export query loads(_: Staff, db: State) -> List<PastLoad> {
  db.loads.all().reversed().to_list().map(((id, it)) => PastLoad {
    id,
    loaded_by: name_of(db, it.loaded_by),
    loaded_at: it.loaded_at,
    days: it.days,
    taps: it.taps,
    taken_back: it.taken_back.map(mark => PastTakeBack { by: name_of(db, mark.by), at: mark.at }),
  })
}

export mutation load(_: Staff, edit db: State, edit tx: Tx, file: calls.Upload<2_000_000>) {
  // A file that's refused changes nothing.
  claim if fails { identical(db, old db) }

  roles.check_at_least(tx.role, :supervisor)
  days = read_days(file.bytes, bogota.date(tx.now)) catch bad {
    fail calls.invalid("Nothing was loaded. Line {bad.number}: {bad.reason}.")
  }

  load_id = tx.new_id()
  remember_days(edit db.former_records, db.records, days.keys(), tx.now)
  replace_days(edit db.records, days, load_id, tx.user_id)
  db.loads.insert(load_id, Load {
    loaded_by: tx.user_id,
    loaded_at: tx.now,
    days: days.size,
    taps: days.values().sum(taps => taps.size),
  })
}

fn replace_days(
  edit records: RecordsTable,
  days: Map<CardDay, List<Tap>>,
  load_id: Str,
  loaded_by: Str,
) {
  // Each of these days then has just the file's taps, and every other is as it was.
  claim every card_day: CardDay {
    if days.get(card_day) is some(taps) {
      has_just(records.row(card_day), taps, loaded_by)
    } else {
      identical(records.row(card_day), (old records).row(card_day))
    }
  }

  for card_day, taps in days {
    invariant every key: CardDay {
      if days.get(key) is some(done) and not _rest.has(key) {
        has_just(records.row(key), done, loaded_by)
      } else {
        identical(records.row(key), (old records).row(key))
      }
    }

    in_order = taps.sorted_by(tap => tap.place_in_day())
    records.put(card_day, Records { load_id, loaded_by, taps: in_order })
  }
}

spec fn has_just(row: Records?, taps: [Tap], loaded_by: Str) -> Bool {
  row is some(saved) and is_permutation(saved.taps, taps) and saved.loaded_by == loaded_by
}

// Notes which loads these days are about to lose, and changes no earlier note.
fn remember_days(
  edit former: store.Table<LoadedDay, Moment>,
  records: RecordsTable,
  card_days: [CardDay],
  now: Moment,
) {
  claim every key: LoadedDay {
    if (old former).has(key) { former.row(key) == (old former).row(key) }
  }

  claim every (card, day) in card_days {
    if records.row((card, day)) is some(had) { former.row((card, day, had.load_id)) == now }
  }

  for done, (digits, date) in card_days {
    invariant every key: LoadedDay {
      if (old former).has(key) { former.row(key) == (old former).row(key) }
    }

    invariant every (card, day) in card_days[..done] {
      if records.row((card, day)) is some(had) { former.row((card, day, had.load_id)) == now }
    }

    current = records.get((digits, date)) else continue
    former.insert((digits, date, current.load_id), now)
  }
}

// ## Taking back

export mutation take_back(_: Staff, edit db: State, edit tx: Tx, id: Text) {
  // A supervisor can take back any load, once, and a refusal changes nothing.
  claim succeeds
    == (tx.role >= roles.Role.supervisor.rank()
      and (old db).loads.row(id) is some(was)
      and was.taken_back is none)
  claim if fails { identical(db, old db) } else { db.loads.row(id)?.taken_back is not none }
  claim db.loads.differs_only_at((old db).loads, id)

  // All of its records go, and every other day keeps what it had.
  claim if succeeds {
    every card_day: CardDay {
      had = (old db).records.row(card_day)
      if had?.load_id == id {
        db.records.row(card_day) is none
      } else {
        identical(db.records.row(card_day), had)
      }
    }
  }

  // The findings, the outcomes and the ledger all come from these.
  claim identical(db.complaints, (old db).complaints)
    and identical(db.refunded_days, (old db).refunded_days)

  roles.check_at_least(tx.role, :supervisor)
  var loaded = db.loads.get(id) else fail calls.not_found("There's no such load.")
  if loaded.taken_back is not none { fail calls.invalid("That load has already been taken back.") }

  card_days = db.records.all_with_key(it => it.load_id, id).keys()
  remember_days(edit db.former_records, db.records, card_days, tx.now)
  remove_days(edit db.records, card_days)
  loaded.taken_back = TakenBack { by: tx.user_id, at: tx.now }
  db.loads.put(id, loaded)
}

fn remove_days(edit records: RecordsTable, card_days: [CardDay]) {
  claim every key: CardDay {
    if card_days.has(key) {
      records.row(key) is none
    } else {
      identical(records.row(key), (old records).row(key))
    }
  }

  for card_day in card_days { records.remove(card_day) }
}
