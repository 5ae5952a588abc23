// Reads the operator's CSV, which has a line for each tap.
import csv
import time
import ../share/card { CardNumber }
import ../share/money { Pesos }
import ../share/taps { Tap, TapTime }
import ../share/tariff { Service }
import ./complaint { CardDay }

const heading: List<Text> = ["Card", "Day", "Time", "Service", "Charged"]

// Lines count from 1, blank ones too.
pub data BadLine { number: Int, reason: Text }

// Gives the taps of each card's day that the file mentions, or fails at its first bad line.
pub fn read_days(bytes: [u8], today: time.Date) -> Map<CardDay, List<Tap>> {
  claim if succeeds {
    every (_, day), _ in result { day < today }
  }

  // A byte that isn't text then spoils just the line that it's on.
  text = bytes.utf8_lossy()
  wrong_heading: Text = "the heading must be {heading.join(",")}"
  var days = Map<CardDay, List<Tap>>(), has_heading = false
  for index, line in text.lines() {
    number = index + 1
    cells = cells_of(line, number)
    if cells.size <= 1 and cells.all(cell => cell.is_blank()) { continue }
    if has_heading {
      (card_day, tap) = read_tap(cells, number, today)
      days.get_or_insert(card_day, []).push(tap)
    } else {
      if cells != heading { fail BadLine { number, reason: wrong_heading } }
      has_heading = true
    }
  }

  if not has_heading { fail BadLine { number: 1, reason: wrong_heading } }
  days
}

// Each line is read by itself, so that a stray quote isn't blamed on a later one.
fn cells_of(line: Str, number: Int) -> List<Text> {
  var reader = csv.reader(line, ',')
  has_row = reader.next() catch e { fail BadLine { number, reason: "{e.kind.message()}" } }
  if has_row { reader.row } else { [] }
}

fn read_tap(cells: [Text], number: Int, today: time.Date) -> (CardDay, Tap) {
  [card_cell, day_cell, time_cell, service_cell, charged_cell] = cells
    else fail BadLine { number, reason: "it must have 5 columns, and has {cells.size}" }
  card = CardNumber.read(card_cell)
    else fail BadLine { number, reason: "the card must have 16 digits" }
  day = time.Date.parse(day_cell)
    else fail BadLine { number, reason: "the day must be a date such as 2026-03-04" }
  if day >= today {
    fail BadLine { number, reason: "{day} isn't over in Bogotá" }
  }

  clock = read_time(time_cell)
    else fail BadLine { number, reason: "the time must be a minute from 00:00 to 23:59" }
  service = Service.from_name(service_cell)
    else fail BadLine { number, reason: "the service must be trunk, zonal, feeder or cable" }
  charged = Pesos.read(charged_cell)
    else fail BadLine { number, reason: "the amount must be whole pesos, up to 100,000" }
  ((Text(card), day), Tap { time: clock, service, charged })
}

fn read_time(cell: Str) -> TapTime? { TapTime.of(try time.TimeOfDay.parse(cell)) }
