import ./samples { flat_tariff, morning, night_and_morning, tap_at, trunk, usual_tariff, zonal }
import ./taps { clock_text }

fn steps_for(taps: [Tap], fares: Tariff = usual_tariff) -> List<Step> {
  replay(taps, fares, current_midnight_rule)
}

fn dues(taps: [Tap]) -> List<Int> { steps_for(taps).map(step => Int(step.due)) }
fn refund_for(taps: [Tap]) -> Int { refund(steps_for(taps)) }

test "a transfer that was charged in full is refunded down to its transfer fare" {
  expect dues(morning()) == [3200, 200] and refund_for(morning()) == 3000
}

test "the window includes its last minute, and no more" {
  expect dues([trunk("06:00", 0), tap_at("07:50", :cable, 0)]) == [3200, 500]
  expect dues([trunk("06:00", 0), tap_at("07:51", :cable, 0)]) == [3200, 3500]
}

test "a transfer doesn't restart the window, but the next full fare does" {
  taps = ["06:00", "07:40", "08:00", "09:45"].map(clock => tap_at(clock, :feeder, 0))
  expect dues(taps) == [1000, 50, 1000, 50]
}

test "a turnstile that charges twice in one minute owes the second fare back" {
  expect refund_for([trunk("06:00"), trunk("06:00")]) == 3200
}

test "of two taps in one minute, the one that was charged more began the trip" {
  expect dues([trunk("06:00", 200), zonal("06:00", 2900)]) == [2900, 0]
}

test "a charge that was too low counts against the refund, but nobody is billed" {
  expect refund_for([trunk("06:00", 2000), zonal("06:30", 2900)]) == 1500
  expect refund_for([trunk("06:00", 2000)]) == 0
}

test "a day with no taps, or with taps at both its ends, is replayed" {
  expect refund_for([]) == 0
  expect dues([trunk("23:59", 0), zonal("00:00", 0)]) == [2900, 3200]
}

// The taps fall on a few minutes, so that many of them tie.
test "the order in which taps were typed makes no difference" (
  drawn: List<(u8, tariff.Service, Pesos)>,
) {
  taps = drawn.map(((slot, service, charged)) => tap_at("0{slot % 6}:00", service, charged))
  expect steps_for(taps) == steps_for(taps.reversed())
}

// ## Transfers from the day before

// Gives each tap's right charge under the flat fares, and the refund.
fn flat_replay(taps: [Tap]) -> (List<Int>, Int) {
  steps = steps_for(taps, flat_tariff)
  (steps.map(step => Int(step.due)), refund(steps))
}

test "a transfer after midnight doesn't cancel a later refund" {
  expect flat_replay(night_and_morning(each("00:00", "00:10", "01:49"))) == ([200, 3200, 200], 3000)
}

test "a tap that's too late or wrongly priced for last night's trip is a full fare" {
  taps = each(night_and_morning("01:50"), night_and_morning(charged: each(0, 199)))
  expect flat_replay(taps) == ([3200, 3200, 200], 0)
}

test "the first tap that isn't a transfer from the day before begins a trip" {
  taps = [
    zonal("00:10", 200),
    trunk("00:40", 200),
    trunk("01:00"),
    zonal("02:30"),
  ]
  expect flat_replay(taps) == ([200, 200, 3200, 200], 3000)
  expect flat_replay([trunk("00:05"), zonal("00:30", 200)]) == ([3200, 200], 0)
}

test "a transfer fare that's no less than the full fare says nothing of last night" {
  fares = Tariff { ..flat_tariff, zonal: Price { full: 200, transfer: 200 } }
  steps = steps_for([zonal("00:10", 200), trunk("00:40")], fares)
  expect steps.map(step => step.is_transfer) == [false, true] and refund(steps) == 3000
}

// A turnstile knows when last night's trip began. Whatever it rightly charged for the rest of that
// trip, the rider gets the refund that their later taps would have got alone.
test "finishing last night's trip changes nothing about the rest of the day" (
  minutes_before_midnight: u8,
  night: List<(u8, tariff.Service)>,
  later: List<(u8, tariff.Service, Pesos)>,
) {
  last_minute = usual_tariff.window_minutes - 1 - Int(minutes_before_midnight) % 100
  transfers = night.map(((minute, service)) => {
    clock = clock_text(Int(minute) % (last_minute + 1))
    tap_at(clock, service, usual_tariff.price(service).transfer)
  })

  rest = later.map(((minute, service, charged)) => {
    tap_at(clock_text(last_minute + 1 + Int(minute)), service, charged)
  })

  whole_day = transfers + rest
  expect dues(whole_day)[transfers.size..] == dues(rest)
  expect refund_for(whole_day) == refund_for(rest)
}
