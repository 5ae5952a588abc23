pub fn tap_at(clock: Str, service: Service, charged: Pesos) -> Tap {
  of_day = time.TimeOfDay.parse("{clock}:00") else panic("that isn't a time")
  Tap { time: of_day, service, charged }
}

expect tap_at("06:05", :trunk, 0).minute() == 365
expect clock_text(365) == "06:05"
