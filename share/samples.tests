// The sample values that tests share. The steps that scenes share are in src/helpers.tests.
import time
import ./card { CardNumber }
import ./money { Pesos }
import ./taps { Tap }
import ./tariff { Price, Service, Tariff }

// ## Cards and days

pub const usual_card: CardNumber = "1010000123456789"
pub const other_card: CardNumber = "1010000155550042"

// Every helper that takes a day uses this one unless it's given another.
pub const usual_day = "2026-03-04"
pub const first_day_of_fares = "2026-01-01"

pub fn day(text: Str) -> time.Date { time.Date.parse(text) else panic("that isn't a date") }

// Unicode's white space, and its two spaces that have no width.
pub const other_spaces: List<Text> = [
  "\t", "\n", "\u{b}", "\u{c}", "\r", "\u{85}", "\u{a0}", "\u{1680}", "\u{2000}", "\u{2001}",
  "\u{2002}", "\u{2003}", "\u{2004}", "\u{2005}", "\u{2006}", "\u{2007}", "\u{2008}", "\u{2009}",
  "\u{200a}", "\u{2028}", "\u{2029}", "\u{202f}", "\u{205f}", "\u{3000}", "\u{200b}", "\u{feff}",
]

// ## Fares

// Every price differs, so a test notices if the wrong one is used.
pub const usual_tariff = Tariff {
  window_minutes: 110,
  trunk: Price { full: 3200, transfer: 200 },
  zonal: Price { full: 2900, transfer: 0 },
  feeder: Price { full: 1000, transfer: 50 },
  cable: Price { full: 3500, transfer: 500 },
}

const flat_price = Price { full: 3200, transfer: 200 }

pub const flat_tariff = Tariff {
  window_minutes: 110,
  trunk: flat_price,
  zonal: flat_price,
  feeder: flat_price,
  cable: flat_price,
}

// ## Taps

pub fn tap_at(clock: Str, service: Service, charged: Pesos) -> Tap {
  of_day = time.TimeOfDay.parse("{clock}:00") else panic("that isn't a time")
  Tap { time: of_day, service, charged }
}

// Under the usual fares, the second tap should have cost $200, so $3,000 is owed.
pub fn charged_twice() -> List<Tap> {
  [tap_at("06:00", :zonal, 2900), tap_at("06:40", :trunk, 3200)]
}

// Under the flat fares, each half was charged $3,000 too much.
pub fn morning() -> List<Tap> {
  [tap_at("07:00", :trunk, 3200), tap_at("07:30", :zonal, 3200)]
}

pub fn evening() -> List<Tap> {
  [tap_at("17:00", :trunk, 3200), tap_at("17:40", :zonal, 3200)]
}

pub fn full_day() -> List<Tap> { morning() + evening() }

// Under the flat fares, the 07:30 tap was charged $3,000 too much.
pub fn charged_twice_after(clock: Str = "00:10", charged: Pesos = 200) -> List<Tap> {
  [tap_at(clock, :zonal, charged), tap_at("07:00", :trunk, 3200), tap_at("07:30", :zonal, 3200)]
}
