// The taps that a complaint lists, and what the operator's records say about each.
import ./taps { Tap }

// `corrected` holds the tap as the records have it.
pub type Finding = unchecked | confirmed | corrected(Tap) | not_found

// `is_added` marks a tap that the rider left out, and a clerk copied from the records.
pub data Entry { key id: SafeInt, tap: Tap, finding: Finding = :unchecked, is_added: Bool = false }

pub fn Entry.confirmed_tap(self) -> Tap? {
  match @finding {
    :confirmed => @tap
    :corrected(recorded) => recorded
    :unchecked | :not_found => none
  }
}

pub fn confirmed_taps(entries: [Entry]) -> List<Tap> {
  // Nothing counts on the rider's word alone.
  claim every tap in result {
    any entry in entries { is_recorded_as(entry, tap) }
  }

  // No confirmed tap is dropped or counted twice, which would look like a double charge.
  claim result.size == entries.count(entry => entry.finding is :confirmed | :corrected(_))
  claim every tap: Tap {
    result.count(it => it == tap) == entries.count(entry => is_recorded_as(entry, tap))
  }

  entries.filter_map(entry => entry.confirmed_tap())
}

spec fn is_recorded_as(entry: Entry, tap: Tap) -> Bool {
  (entry.finding is :confirmed and entry.tap == tap) or entry.finding == :corrected(tap)
}

pub fn count_unchecked(entries: [Entry]) -> Int {
  claim (result == 0) == (every entry in entries { entry.finding is not :unchecked })

  entries.count(entry => entry.finding is :unchecked)
}

pub fn unused_id(entries: [Entry]) -> SafeInt {
  var id = 0
  while entries.any(it => it.id == id) { id += 1 }
  id
}
