// Draws each trip as a bus line. The line is its transfer window, and the stops are its taps.
import ../../share/money { pesos_text }
import ../../share/replay { Step, minutes_into_trip }
import ../../share/taps { Minute, clock_text }
import ./service_tag { ServiceIcon }

// A stop that would cover another's label goes in a lower lane.
data Stop { step: Step, percent: Int, lane: Int }

// `began` is none for the trip from the day before, which isn't numbered among this day's.
data Trip { began: Minute?, number: Int, stops: List<Stop> = [] }

// This is how much of the line a stop's label takes up on a phone.
const label_percent = 22

pub view TripLines(steps: List<Step>, window_minutes: Int) {
  <ol class="trips">
    for trip in trips_of(steps, window_minutes) key trip.number {
      <li class="trip">
        <p>
          if trip.began is some(began) {
            <strong>"Trip {trip.number}"</strong>
            <span class="muted window">{window_text(began, window_minutes)}</span>
          } else {
            <strong>"Transfer from the day before"</strong>
            <span class="muted window">"The trip began before midnight"</span>
          }
        </p>
        <div class="line">
          for j, stop in trip.stops key j { <StopMark stop={stop}/> }
        </div>
      </li>
    }
  </ol>
}

view StopMark(stop: Stop) {
  live overcharge = stop.step.overcharge()

  <div
    class="stop"
    class.wrong={@overcharge > 0}
    style.margin-left="{stop.percent}%"
    style.grid-row="{stop.lane}"
  >
    <span class="ring"><ServiceIcon service={stop.step.tap.service}/></span>
    <span class="clock">{clock_text(stop.step.tap.minute())}</span>
    if @overcharge > 0 { <span class="excess">"+{pesos_text(@overcharge)}"</span> }
  </div>
}

fn trips_of(steps: [Step], window_minutes: Int) -> List<Trip> {
  var trips = Map<Int, Trip>(), number = 0
  for step in steps {
    if not step.is_transfer { number += 1 }
    edit trip = trips.get_or_insert(number, Trip { began: step.trip_began, number })
    percent = minutes_into_trip(step.tap, step.trip_began) * 100 / window_minutes
    lane = free_lane(trip.stops, percent)
    trip.stops.push(Stop { step, percent, lane })
  }

  trips.values()
}

fn free_lane(earlier: [Stop], percent: Int) -> Int {
  var lane = 1
  while earlier.any(stop => stop.lane == lane and percent - stop.percent < label_percent) {
    lane += 1
  }

  lane
}

fn window_text(began: Minute, window_minutes: Int) -> Text {
  end = if Minute.of(began + window_minutes) is some(minute) {
    clock_text(minute)
  } else {
    "midnight"
  }

  "Transfer window {clock_text(began)} to {end}"
}
