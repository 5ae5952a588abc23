// The desk's lists of complaints.
import fields
import text_search
import time
import extra/data_table { Query, ServerPage }
import server/backend { Now, Staff }
import server/private_rows { Private }
import ../share/bogota
import ../share/card { CardNumber }
import ../share/entries { count_unchecked }
import ../share/outcome { Status }
import ../share/spaces { with_plain_spaces }
import ./access
import ./account { name_of }
import ./complaint { Complaint }
import ./decisions { propose }
import ./state { State }

pub type Tray = open | closed

pub data Summary {
  id: Text,
  rider: Text,
  card: CardNumber,
  day: time.Date,
  filed_at: Moment,
  closed_at: Moment?,
  status: Status,
  taps: Int,
  checked: Int,
  refund: Int?,
  has_records: Bool,
  needs_second_person: Bool,
}

pub Summary is fields.Fields

pub data Overview { open: Int, oldest_filed_at: Moment?, closed_today: Int, has_fares: Bool }

export query overview(staff: Staff, db: State, now: Now) -> Overview {
  today = bogota.date(now)
  oldest = db.complaints.all_by(it => it.open_since).limit(1).values()
  Overview {
    open: db.complaints.all_by(it => it.open_since).count(),
    oldest_filed_at: oldest.first().map(stored => access.read_as_staff(staff, stored).filed_at),
    closed_today: db.complaints.all_by(it => it.closed_at).from(bogota.midnight(today)).count(),
    has_fares: db.tariff_on(today) is not none,
  }
}

export query list(staff: Staff, db: State, tray: Tray, query: Query) -> ServerPage<Summary> {
  rows = match tray {
    :open => db.complaints.all_by(it => it.open_since)
    :closed => db.complaints.all_by(it => it.closed_at)
  }

  var found = rows.map(row => summarize(db, staff, row.key(), row.value()))
  if CardNumber.read(query.search) is some(card) {
    found.retain(summary => summary.card == card)
  } else {
    words = query.with_search(with_plain_spaces(query.search)).search_words()
    found.retain(summary => words.all(word => summary.mentions(word)))
  }

  order = query.order(if tray is :open { "filed_at" } else { "-closed_at" })
  match order.field {
    "card" => found.sort_by(it => it.card)
    "day" => found.sort_by(it => it.day)
    "status" => found.sort_by(it => Int(it.status))
    "refund" => found.sort_by(it => it.refund else 0)
    else => {}  // The index has them in time order.
  }

  if order.is_descending { found.reverse() }
  query.page_of(found)
}

fn Summary.mentions(self, word: Str) -> Bool {
  Str(@card).contains(word) or text_search.contains(@id, word) or text_search.contains(@rider, word)
}

fn summarize(db: State, staff: Staff, id: Str, stored: Private<Complaint>) -> Summary {
  saved = access.read_as_staff(staff, stored)
  listed = saved.current_entries()
  records = access.records_of(db, staff, stored.owner, saved)
  Summary {
    id,
    rider: name_of(db, stored.owner),
    card: saved.card,
    day: saved.day,
    filed_at: saved.filed_at,
    closed_at: saved.closing?.closed_at,
    status: saved.status(),
    taps: listed.size,
    checked: listed.size - count_unchecked(listed),
    refund: saved.refund(),
    has_records: records is not none,
    needs_second_person: saved.closing is none
      and propose(db, saved, records).needs_second_person(),
  }
}
