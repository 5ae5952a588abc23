import ../share/samples { day, other_card, tap_at, trunk, usual_card }
import ../share/taps { Minute, clock_text }
import ./helpers { lines_of, with_heading }

const top = "Card,Day,Time,Service,Charged"
const good = "1010000123456789,2026-03-04,07:00,trunk,3200"

fn read_on_march_5(bytes: [u8]) -> Map<CardDay, List<Tap>> { read_days(bytes, day("2026-03-05")) }

fn refusal(bytes: [u8]) -> Text {
  _ = read_on_march_5(bytes) catch e { return "{e.number}: {e.reason}" }
  "none"
}

test "each tap is read under its own card's day" (
  taps: List<(Bool, Bool, Minute, Service, Pesos)>,
) {
  var lines = "", expected = Map<CardDay, List<Tap>>()
  for (is_usual, is_latest, minute, service, charged) in taps {
    tap = tap_at(clock_text(minute), service, charged)
    card = if is_usual { usual_card } else { other_card }
    date = if is_latest { "2026-03-04" } else { "2025-12-31" }
    lines.add(lines_of([tap], date, card))
    expected.get_or_insert((Text(card), day(date)), []).push(tap)
  }

  expect read_on_march_5(with_heading(lines)) == expected
}

test "two equal lines are two taps" {
  expect read_on_march_5("{top}\n{good}\n{good}").values() == [List.filled(2, trunk("07:00"))]
}

test "quotes, blank lines, Windows line ends and a byte order mark are accepted" {
  text: Text = each(
    "\u{feff}{top}\r\n\"1010 0001 2345 6789\",2026-03-04,07:00,trunk,\"3,200\"\r\n",
    "\u{feff}\"Card\",\"Day\",Time,Service,Charged\n{good}",
    "\n \n{top}\r\n\r\n \t\r\n{good}\n\n",
    "{top}\n1010-0001\u{a0}23456789,\"2026-03-04\",\"07:00\",\"trunk\",$ 3.200",
  )

  days = read_on_march_5(text)
  expect days.keys() == [(Text(usual_card), day("2026-03-04"))]
  expect days.values() == [[trunk("07:00")]]
}

test "a wrong heading is refused" {
  text: Text = each("", good, "Card,Day\n", "Day,Card,Time,Service,Charged", "{top},Note\n{good}")
  expect refusal(text) == "1: the heading must be {top}"
}

test "the first bad line is named, with why" {
  (right, wrong, reason) = each(
    ("6789", "678", "the card must have 16 digits"),
    ("2026-03-04", "2026-02-30", "the day must be a date such as 2026-03-04"),
    ("2026-03-04", "2026-03-05", "2026-03-05 isn't over in Bogotá"),
    ("2026-03-04", "9999-12-31", "9999-12-31 isn't over in Bogotá"),
    ("07:00", "24:00", "the time must be a minute from 00:00 to 23:59"),
    ("07:00", "07:00:30", "the time must be a minute from 00:00 to 23:59"),
    ("trunk", "metro", "the service must be trunk, zonal, feeder or cable"),
    ("3200", "100001", "the amount must be whole pesos, up to 100,000"),
    ("3200", "", "the amount must be whole pesos, up to 100,000"),
    ("3200", "3,200", "it must have 5 columns, and has 6"),
    (",3200", "", "it must have 5 columns, and has 4"),
  )

  bad = good.replace(right, wrong)
  expect refusal("{top}\n{good}\n{bad}\n\n\"unclosed") == "3: {reason}"
  expect refusal("\r\n{top}\r\n\r\n \r\n{good}\r\n{bad}") == "6: {reason}"
}

test "a quote that isn't closed, or a byte that isn't text, is named by its line" {
  expect refusal("{top}\n{good}\n\"{good}\n{good}\n{good}\n") == "3: a quote isn't closed"
  expect refusal("{top}\n{good}\n\"{good}\n{good}\n\"1010\",{good}\n") == "3: a quote isn't closed"
  expect refusal(concat(["{top}\n{good}\n{good}", [0xff], "\n{good}"])).starts_with("3: the amount")
}
