// The sample values that tests share. The steps that scenes share are in src/helpers.tests.
import time
import ./card { CardNumber }
import ./money { Pesos }
import ./taps { Tap }
import ./tariff { Price, Service, Tariff }

// ## Cards and days

pub const usual_card: CardNumber = "1010000123456789"
pub const other_card: CardNumber = "1010000155550042"

// Every helper that takes a day uses this one unless it's given another.
pub const usual_day = "2026-03-04"
pub const first_day_of_fares = "2026-01-01"

pub fn day(text: Str) -> time.Date { time.Date.parse(text) else panic("that isn't a date") }

// Unicode's white space, and its two spaces that have no width.
pub const other_spaces: List<Text> = [
  "\t", "\n", "\u{b}", "\u{c}", "\r", "\u{85}", "\u{a0}", "\u{1680}", "\u{2000}", "\u{2001}",
  "\u{2002}", "\u{2003}", "\u{2004}", "\u{2005}", "\u{2006}", "\u{2007}", "\u{2008}", "\u{2009}",
  "\u{200a}", "\u{2028}", "\u{2029}", "\u{202f}", "\u{205f}", "\u{3000}", "\u{200b}", "\u{feff}",
]

// ## Fares

// Every price differs, so a test notices if the wrong one is used.
pub const usual_tariff = Tariff {
  window_minutes: 110,
  trunk: Price { full: 3200, transfer: 0 },
  zonal: Price { full: 2900, transfer: 200 },
  feeder: Price { full: 1000, transfer: 50 },
  cable: Price { full: 3500, transfer: 500 },
}

const flat_price = Price { full: 3200, transfer: 200 }

// The owner works cases out under these, and the stores of earlier releases have them.
pub const flat_tariff = Tariff {
  window_minutes: 110,
  trunk: flat_price,
  zonal: flat_price,
  feeder: flat_price,
  cable: flat_price,
}

// ## Taps

pub fn tap_at(clock: Str, service: Service, charged: Pesos) -> Tap {
  of_day = time.TimeOfDay.parse("{clock}:00") else panic("that isn't a time")
  Tap { time: of_day, service, charged }
}

pub fn trunk(clock: Str, charged: Pesos = 3200) -> Tap { tap_at(clock, :trunk, charged) }
pub fn zonal(clock: Str, charged: Pesos = 3200) -> Tap { tap_at(clock, :zonal, charged) }

// Under either set of fares, each half of the day was charged $3,000 too much for its transfer.
pub fn morning() -> List<Tap> { [trunk("07:00"), zonal("07:30")] }
pub fn evening() -> List<Tap> { [trunk("17:00"), zonal("17:40")] }
pub fn full_day() -> List<Tap> { morning() + evening() }

// By default, the first tap is a transfer from the day before.
pub fn night_and_morning(clock: Str = "00:10", charged: Pesos = 200) -> List<Tap> {
  [zonal(clock, charged)] + morning()
}

// It's owed $28,800, which takes a second person.
pub fn large_tap() -> Tap { trunk("07:00", 32_000) }
