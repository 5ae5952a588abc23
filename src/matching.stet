// Works out a complaint's findings from the operator's records.
import ../share/entries { Entry, confirmed_taps, unused_id }
import ../share/taps { Tap }
import ./complaint { max_entries, reported_taps }

const max_minutes_off = 10

pub type Mismatch = too_few_found(found: Int, listed: Int) | too_many_taps(Int)

// Gives the rider's entries with their new findings, and then the taps to add.
pub fn matched(entries: [Entry], recorded: [Tap]) -> List<Entry> {
  // Every recorded tap then counts, each once, and no other does.
  claim if succeeds { is_permutation(confirmed_taps(result), recorded) }

  // The rider's taps stay as they were reported, and none is left to check.
  claim if succeeds { reported_taps(result) == reported_taps(entries) }
  claim if succeeds {
    result.size <= max_entries and every entry in result { entry.finding is not :unchecked }
  }

  own = entries.filter(entry => not entry.is_added)
  var found = own.map(entry => Entry { ..entry, finding: :not_found })
  var unused = recorded.sorted_by(tap => tap.place_in_day())
  pair_up(:corrected_by_hand, own, edit found, edit unused)
  pair_up(:equal, own, edit found, edit unused)

  // Otherwise a stranger could have a card's whole day for a few guesses.
  sure = recorded.size - unused.size
  if sure * 2 < own.size { fail Mismatch.too_few_found(sure, own.size) }

  pair_up(:nearest, own, edit found, edit unused)
  total = found.size + unused.size
  if total > max_entries { fail Mismatch.too_many_taps(total) }
  for tap in unused {
    found.push(Entry { id: unused_id(found), tap, finding: :confirmed, is_added: true })
  }

  found
}

type Pairing = corrected_by_hand | equal | nearest

// Lets each tap that's still not found, in replay order, take one of the unused recorded ones.
// `own` has the same taps as `found`, with the findings that they had before.
fn pair_up(pairing: Pairing, own: [Entry], edit found: List<Entry>, edit unused: List<Tap>) {
  positions = List.filled_by(own.size, at => at)
  for at in positions.sorted_by(it => (own[it].tap.place_in_day(), own[it].id)) {
    if found[at].finding is not :not_found { continue }
    tap = unused.remove(pairing.partner(own[at], unused) else continue)
    found[at].finding = if tap == found[at].tap { :confirmed } else { :corrected(tap) }
  }
}

// Gives a position in `unused`, which is in replay order, so that a tie goes to the first.
fn Pairing.partner(self, entry: Entry, unused: [Tap]) -> Int? {
  match self {
    :corrected_by_hand => unused.find_where(tap => entry.finding == :corrected(tap))
    :equal => unused.find(entry.tap)
    :nearest => {
      near = unused.filter(
        tap => tap.service == entry.tap.service and minutes_apart(tap, entry.tap) <= max_minutes_off
      )
      unused.find(try near.min_by(tap => minutes_apart(tap, entry.tap)))
    }
  }
}

fn minutes_apart(one: Tap, other: Tap) -> Int { (one.minute() - other.minute()).abs() }
