// The desk goes by Bogotá's clock, wherever its server and its users are.
import time

// Colombia has no summer time.
const hours_behind_utc = 5h

pub fn date(moment: Moment) -> time.Date { time.date(moment - hours_behind_utc) }

pub fn moment(on_day: time.Date, clock: time.TimeOfDay) -> Moment {
  on_day.at(clock) + hours_behind_utc
}

pub fn midnight(on_day: time.Date) -> Moment { on_day.start_of_day() + hours_behind_utc }

expect "{date(time.parse("2027-03-02T04:59:59Z") else never)}" == "2027-03-01"
expect "{date(time.parse("2027-03-02T05:00:00Z") else never)}" == "2027-03-02"
