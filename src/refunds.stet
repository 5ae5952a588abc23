// The refunds that were granted in a month, for the desk to read and the operator to pay.
import csv
import fields
import time
import server/backend { Now, Staff }
import server/http { Request }
import server/sheets
import server/verbs { Verbs }
import ../share/bogota
import ../share/card { CardNumber }
import ../share/entries { confirmed_taps }
import ../share/replay { Step }
import ../share/tariff { Service }
import ./access
import ./account { name_of }
import ./state { database, State }

pub data Refund {
  complaint_id: Text,
  card: CardNumber,
  day: time.Date,
  amount: Int,
  granted_on: time.Date,
  granted_by: Text,
}

pub Refund is fields.Fields

// The charges on one service that were too high, and by how much in all.
pub data Overcharges { key service: Service, count: Int, amount: Int }

pub data Ledger { month: time.YearMonth, refunds: List<Refund>, by_service: List<Overcharges> }

// With no month, this gives the current one.
export query in_month(staff: Staff, db: State, now: Now, month: time.YearMonth?) -> Ledger {
  ledger(db, staff, month else bogota.date(now).year_month())
}

fn ledger(db: State, staff: Staff, month: time.YearMonth) -> Ledger {
  // The operator is only asked to pay what was granted, and to the card that it was granted for.
  claim every line in result.refunds { was_granted(db, staff, line) }

  (start, end) = (bogota.midnight(month.first_day()), bogota.midnight(month.last_day()) + 24h)
  var refunds = List<Refund>(), steps = List<Step>()
  for row in db.complaints.all_by(it => it.closed_at).from(start).before(end).reversed() {
    saved = access.read_as_staff(staff, row.value())
    amount = saved.refund() else continue
    closing = saved.closing else panic("a refunded complaint is closed")
    tariff = closing.tariff else panic("the rules give every refund its fares")
    steps.append(replay.replay(confirmed_taps(saved.entries), tariff, closing.midnight_rule))
    refunds.push(Refund {
      complaint_id: row.key(),
      card: saved.card,
      day: saved.day,
      amount,
      granted_on: bogota.date(closing.closed_at),
      granted_by: name_of(db, closing.closed_by),
    })
  }

  Ledger { month, refunds, by_service: Service.all.map(service => overcharges(service, steps)) }
}

spec fn was_granted(db: State, staff: Staff, line: Refund) -> Bool {
  stored = db.complaints.row(line.complaint_id) else return false
  saved = access.read_as_staff(staff, stored)
  saved.closing?.outcome == some(:refunded(line.amount))
    and saved.card == line.card
    and saved.day == line.day
}

fn overcharges(service: Service, steps: [Step]) -> Overcharges {
  wrong = steps.filter(step => step.tap.service == service and step.overcharge() > 0)
  Overcharges { service, count: wrong.size, amount: wrong.sum(step => step.overcharge()) }
}

pub fn add_download(edit router: backend.Router) {
  router.read("GET /downloads/refunds/:month", download)
}

fn download(staff: Staff, request: Request, month: time.YearMonth) -> http.Response {
  database.read(request, db => {
    var sheet = csv.Writer.for_people(',', [:words, :general, :general, :general, :general, :words])
    sheet.write_row([
      "Complaint", "Card", "Day of travel", "Refund (COP)", "Granted on", "Granted by",
    ])
    for it in ledger(db, staff, month).refunds {
      cells: List<Text> = [
        it.complaint_id,
        "{it.card}",
        "{it.day}",
        "{it.amount}",
        "{it.granted_on}",
        it.granted_by,
      ]
      sheet.write_row(cells)
    }

    sheets.download("refunds-{month}.csv", sheet)
  })
}
