pub fn day(text: Str) -> time.Date { time.Date.parse(text) else panic("that isn't a date") }
