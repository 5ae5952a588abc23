// What a boarding costs.
import ./money { Pesos }

pub table Service | label: Str {
  trunk           | "Trunk bus"
  zonal           | "Zonal bus"
  feeder          | "Feeder bus"
  cable           | "Cable car"
}

pub data Price { full: Pesos, transfer: Pesos }
  where transfer <= full, "A transfer can't cost more than the full fare."

pub type WindowMinutes = Int where 1 <= it <= 1_440, "Enter from 1 to 1,440 minutes."

// A set of fares, with the transfer window that goes with them.
pub data Tariff {
  window_minutes: WindowMinutes,
  trunk: Price,
  zonal: Price,
  feeder: Price,
  cable: Price,
}

pub fn Tariff.price(self, service: Service) -> Price {
  match service {
    :trunk => @trunk
    :zonal => @zonal
    :feeder => @feeder
    :cable => @cable
  }
}
