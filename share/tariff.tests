// Every price differs, so a test notices if the wrong one is used.
pub const usual_tariff = Tariff {
  window_minutes: 110,
  trunk: Price { full: 3200, transfer: 200 },
  zonal: Price { full: 2900, transfer: 0 },
  feeder: Price { full: 1000, transfer: 50 },
  cable: Price { full: 3500, transfer: 500 },
}

const flat_price = Price { full: 3200, transfer: 200 }

pub const flat_tariff = Tariff {
  window_minutes: 110,
  trunk: flat_price,
  zonal: flat_price,
  feeder: flat_price,
  cable: flat_price,
}
