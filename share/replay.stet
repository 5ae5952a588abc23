// Replays a day's taps under the transfer rules, and works out what the rider is owed.
import ./money { Pesos }
import ./taps { Minute, Tap }
import ./tariff { Price, Tariff }

// Whether a day can begin with transfers from the day before. A closed complaint is replayed under
// the rule that it was closed under, so a case must never change its meaning.
pub type MidnightRule = ends_trips | carries_transfers

pub const current_midnight_rule = MidnightRule.carries_transfers

// A tap with its right charge, which is `due`. Its trip's window opened at `trip_began`, which is
// none for a transfer from the day before.
pub data Step { tap: Tap, trip_began: Minute?, is_transfer: Bool, due: Pesos }

// This is negative if the tap was charged too little.
pub fn Step.overcharge(self) -> Int { Int(@tap.charged) - Int(@due) }

pub fn replay(taps: [Tap], tariff: Tariff, midnight_rule: MidnightRule) -> List<Step> {
  // Each tap is replayed once, in time order.
  claim is_permutation(result.map(step => step.tap), taps)
  claim every i in 1..result.size { result[i - 1].tap.minute() <= result[i].tap.minute() }

  // Of two taps in the same minute, the one that was charged more comes first.
  claim every i in 1..result.size {
    if result[i - 1].tap.minute() == result[i].tap.minute() {
      result[i - 1].tap.charged >= result[i].tap.charged
    }
  }

  // A transfer from the day before is due just what it was charged, and opens no window. Any other
  // tap is a transfer just when it's inside the window that's open. It then leaves that window as
  // it was, and otherwise opens its own.
  claim every i in 0..result.size {
    if midnight_rule is :carries_transfers and continues_last_night(result, i, tariff) {
      result[i].is_transfer and result[i].trip_began is none and result[i].overcharge() == 0
    } else {
      follows_window(result, i, tariff)
    }
  }

  claim every step in result { has_listed_price(step, tariff) }

  // Nobody owes two full fares within one window.
  claim every later in 0..result.size {
    every earlier in 0..later {
      not are_charged_twice(result[earlier], result[later], tariff)
    }
  }

  var steps = List<Step>()
  in_order = taps.sorted_by(tap => tap.place_in_day())
  for done, tap in in_order {
    invariant steps.map(step => step.tap) == in_order[..done]
    invariant every i in 0..done {
      (steps[i].trip_began else -1) <= (steps[done - 1].trip_began else -1)
    }

    steps.push(next_step(steps.last()?.trip_began, tap, tariff, midnight_rule))
  }

  steps
}

// `trip_began` is none until a trip has begun on this day.
fn next_step(trip_began: Minute?, tap: Tap, tariff: Tariff, midnight_rule: MidnightRule) -> Step {
  price = tariff.price(tap.service)
  is_in_window = minutes_into_trip(tap, trip_began) <= tariff.window_minutes
  is_carried = midnight_rule is :carries_transfers and tap.charged == price.transfer < price.full
  if is_in_window and (trip_began is not none or is_carried) {
    Step { tap, trip_began, is_transfer: true, due: price.transfer }
  } else {
    Step { tap, trip_began: tap.minute(), is_transfer: false, due: price.full }
  }
}

// One day's taps can't say when last night's trip began, so it's taken to have begun at 23:59.
pub fn minutes_into_trip(tap: Tap, trip_began: Minute?) -> Int {
  if trip_began is some(began) { tap.minute() - began } else { tap.minute() + 1 }
}

pub fn total_charged(steps: [Step]) -> Int { steps.sum(step => Int(step.tap.charged)) }
pub fn total_due(steps: [Step]) -> Int { steps.sum(step => Int(step.due)) }

pub fn refund(steps: [Step]) -> Int {
  spec paid = steps.sum(step => Int(step.tap.charged))

  // A rider is never billed, and never gets back more than they paid.
  claim 0 <= result <= paid

  // Afterward they've paid just what was due, unless they had paid less to begin with.
  claim paid - result == min(paid, steps.sum(step => Int(step.due)))

  max(0, total_charged(steps) - total_due(steps))
}

// ## What the claims mean

// Whether this tap and all before it were charged as transfers of a trip begun at 23:59, which is
// minute -1.
spec fn continues_last_night(steps: [Step], i: Int, tariff: Tariff) -> Bool {
  every j in 0..=i {
    steps.get(j) is some(step)
      and step.tap.minute() <= -1 + tariff.window_minutes
      and step.tap.charged == listed_price(step.tap, tariff).transfer
      and step.tap.charged < listed_price(step.tap, tariff).full
  }
}

spec fn follows_window(steps: [Step], i: Int, tariff: Tariff) -> Bool {
  step = steps.get(i) else return false
  if steps.get(i - 1)?.trip_began is some(began)
      and step.tap.minute() <= began + tariff.window_minutes {
    step.is_transfer and step.trip_began == began
  } else {
    not step.is_transfer and step.trip_began == step.tap.minute()
  }
}

spec fn listed_price(tap: Tap, tariff: Tariff) -> Price {
  match tap.service {
    :trunk => tariff.trunk
    :zonal => tariff.zonal
    :feeder => tariff.feeder
    :cable => tariff.cable
  }
}

spec fn has_listed_price(step: Step, tariff: Tariff) -> Bool {
  price = listed_price(step.tap, tariff)
  step.due == if step.is_transfer { price.transfer } else { price.full }
}

spec fn are_charged_twice(earlier: Step, later: Step, tariff: Tariff) -> Bool {
  not earlier.is_transfer
    and not later.is_transfer
    and later.tap.minute() - earlier.tap.minute() <= tariff.window_minutes
}
