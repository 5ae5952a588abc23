import random
import ../share/entries { Finding }
import ../share/samples { tap_at, trunk, zonal }
import ../share/taps { clock_text }
import ./plain_desk { plain_match }

fn listed(taps: [Tap]) -> List<Entry> {
  List.filled_by(taps.size, id => Entry { id, tap: taps[id] })
}

// Gives the findings on these taps. Two others are confirmed, so that enough are found.
fn findings(entries: [Entry], recorded: [Tap]) -> List<Finding> {
  sure = tap_at("23:00", :cable, 3200)
  others: List<Entry> = [Entry { id: 8, tap: sure }, Entry { id: 9, tap: sure }]
  matched(entries + others, recorded + [sure, sure])[..entries.size].map(it => it.finding)
}

test "a tap is corrected within 10 minutes either way, and only on its own service" {
  reported = listed([trunk("07:00")])
  near = each(trunk("06:50"), trunk("07:10"), trunk("07:00", 200))
  expect findings(reported, [near]) == [:corrected(near)]
  expect findings(reported, [trunk("06:49"), trunk("07:11"), zonal("07:00")]) == [:not_found]
  expect findings(listed([trunk("00:01")]), [trunk("23:59")]) == [:not_found]
}

test "the nearest wins, and of two as near, the first in replay order" {
  reported = listed([trunk("07:00")])
  expect findings(reported, [trunk("06:55"), trunk("07:04")]) == [:corrected(trunk("07:04"))]
  expect findings(reported, [trunk("07:04"), trunk("06:56")]) == [:corrected(trunk("06:56"))]
  expect findings(reported, [trunk("07:04", 200), trunk("07:04")]) == [:corrected(trunk("07:04"))]
}

test "the rider's earlier tap chooses first, even if a later one is nearer" {
  expect findings(listed([trunk("07:04"), trunk("07:00")]), [trunk("07:05")])
    == [:not_found, :corrected(trunk("07:05"))]
}

test "a correction comes before an equal tap, and an equal tap before a near one" {
  var reported = listed([trunk("07:00"), trunk("07:05")])
  expect findings(reported, [trunk("07:05")]) == [:not_found, :confirmed]
  reported[0].finding = :corrected(trunk("07:05"))
  expect findings(reported, [trunk("07:05")]) == [:corrected(trunk("07:05")), :not_found]
  expect findings(reported, [trunk("07:00")]) == [:confirmed, :not_found]
}

test "taps that a clerk added don't help a stranger's guess" {
  added = Entry { id: 5, tap: trunk("12:00"), finding: :confirmed, is_added: true }
  expect matched(listed([trunk("07:01")]) + [added], [
    trunk("07:00"), trunk("12:00"),
  ]) fails Mismatch.too_few_found(0, 1)
}

// There are few to choose from, so that they're often equal, tied or just too far apart.
fn any_tap(edit rng: random.Rng) -> Tap {
  clock = clock_text(420 + [0, 1, 5, 10, 11, 20][rng.below(6)])
  tap_at(
    clock,
    if rng.below(4) == 0 { :zonal } else { :trunk },
    if rng.below(4) == 0 { 200 } else { 3200 },
  )
}

test "matching agrees with the plain steps, and doing it again changes nothing" (seed: u32) {
  var rng = random.new(seed)
  for _ in 0..20 {
    recorded = List.filled_by(1 + rng.below(9), _ => any_tap(edit rng))
    var entries = List.filled_by(1 + rng.below(7), at => {
      (tap, other) = (any_tap(edit rng), any_tap(edit rng))
      choices: List<Finding> = [:unchecked, :not_found, :confirmed, :corrected(other)]
      finding = choices[rng.below(if other == tap { 3 } else { 4 })]
      Entry { id: at * 2, tap, finding, is_added: at > 0 and rng.below(5) == 0 }
    })

    rng.shuffle(edit entries)
    if plain_match(entries, recorded) is some(expected) {
      found = matched(entries, recorded)
      expect found.sorted_by(it => it.id) == expected
      expect matched(found, recorded.reversed()) == found
    } else {
      expect matched(entries, recorded) fails Mismatch.too_few_found(_, _)
    }
  }
}
