// Works out a complaint's findings from the operator's records.
import ../share/entries { Entry, confirmed_taps, unused_id }
import ../share/taps { Tap }
import ./complaint { max_entries, reported_taps }

const max_minutes_off = 10

pub type Mismatch = too_few_found(found: Int, listed: Int) | too_many_taps(Int)

// Gives the rider's entries with their new findings, and then the taps to add.
pub fn matched(entries: [Entry], recorded: [Tap]) -> List<Entry> {
  // Every recorded tap then counts, each once, and no other does.
  claim if succeeds {
    every tap: Tap {
      confirmed_taps(result).count(it => it == tap) == recorded.count(it => it == tap)
    }
  }

  // The rider's taps stay as they were reported, and none is left to check.
  claim if succeeds { reported_taps(result) == reported_taps(entries) }
  claim if succeeds {
    every entry in entries {
      entry.is_added or any it in result { it.id == entry.id }
    }
  }

  claim if succeeds {
    result.size <= max_entries and every entry in result { entry.finding is not :unchecked }
  }

  // Someone who only knows a card's number gets nothing for guesses that are mostly wrong.
  claim if succeeds {
    2 * entries.count(entry => not entry.is_added and is_known(entry, recorded))
      >= entries.count(entry => not entry.is_added)
  }

  own = entries.filter(entry => not entry.is_added)
  var found = own.map(entry => Entry { ..entry, finding: :not_found })
  var unused = recorded.sorted_by(tap => tap.place_in_day())
  pair_up(:corrected_by_hand, own, edit found, edit unused)
  pair_up(:equal, own, edit found, edit unused)

  // Otherwise a stranger could have a card's whole day for a few guesses.
  sure = recorded.size - unused.size
  proof found_are_known(own, found, recorded)
  if sure * 2 < own.size { fail Mismatch.too_few_found(sure, own.size) }

  pair_up(:nearest, own, edit found, edit unused)
  total = found.size + unused.size
  if total > max_entries { fail Mismatch.too_many_taps(total) }
  spec paired = found
  for done, tap in unused {
    invariant found.size == paired.size + done
    invariant confirmed_taps(found) == confirmed_taps(paired) + unused[..done]
    invariant reported_taps(found) == reported_taps(paired)
    invariant every entry in found { entry.finding is not :unchecked }

    found.push(Entry { id: unused_id(found), tap, finding: :confirmed, is_added: true })
  }

  prove every tap: Tap {
    confirmed_taps(paired).count(it => it == tap) + unused.count(it => it == tap)
      == recorded.count(it => it == tap)
  }

  prove every tap: Tap {
    confirmed_taps(found).count(it => it == tap) == recorded.count(it => it == tap)
  }

  found
}

type Pairing = corrected_by_hand | equal | nearest

// Lets each tap that's still not found, in replay order, take one of the unused recorded ones.
// `own` has the same taps as `found`, with the findings that they had before.
fn pair_up(pairing: Pairing, own: [Entry], edit found: List<Entry>, edit unused: List<Tap>) {
  proved require has_same_taps(found, own)
  claim has_same_taps(found, own)
  claim every tap: Tap { uses(found, unused, tap) == uses(old found, old unused, tap) }
  claim count_found(found) + unused.size == count_found(old found) + (old unused).size
  claim every tap in unused { (old unused).has(tap) }
  claim every at in 0..own.size {
    found[at] == (old found)[at] or pairing is :nearest or is_known(own[at], old unused)
  }

  positions = List.filled_by(own.size, at => at)
  for at in positions.sorted_by(it => (own[it].tap.place_in_day(), own[it].id)) {
    invariant has_same_taps(found, own)
    invariant every tap: Tap { uses(found, unused, tap) == uses(old found, old unused, tap) }
    invariant count_found(found) + unused.size == count_found(old found) + (old unused).size
    invariant every tap in unused { (old unused).has(tap) }
    invariant every i in 0..own.size {
      found[i] == (old found)[i] or pairing is :nearest or is_known(own[i], old unused)
    }

    if found[at].finding is not :not_found { continue }
    tap = unused.remove(pairing.partner(own[at], unused) else continue)
    found[at].finding = if tap == found[at].tap { :confirmed } else { :corrected(tap) }
  }
}

// Gives a position in `unused`, which is in replay order, so that a tie goes to the first.
fn Pairing.partner(self, entry: Entry, unused: [Tap]) -> Int? {
  match self {
    :corrected_by_hand => unused.find_where(tap => entry.finding == :corrected(tap))
    :equal => unused.find(entry.tap)
    :nearest => {
      near = unused.filter(
        tap => tap.service == entry.tap.service and minutes_apart(tap, entry.tap) <= max_minutes_off
      )
      unused.find(try near.min_by(tap => minutes_apart(tap, entry.tap)))
    }
  }
}

fn minutes_apart(one: Tap, other: Tap) -> Int { (one.minute() - other.minute()).abs() }

// ## What the claims mean

// Whether the records have this tap, as it was reported or as a clerk corrected it.
spec fn is_known(entry: Entry, recorded: [Tap]) -> Bool {
  recorded.has(entry.tap) or (entry.finding is :corrected(tap) and recorded.has(tap))
}

// Whether `found` is `own` with a finding on each tap.
spec fn has_same_taps(found: [Entry], own: [Entry]) -> Bool {
  found.size == own.size and every at in 0..own.size {
    found[at] == Entry { ..own[at], finding: found[at].finding }
      and found[at].finding is not :unchecked
  }
}

// How many times a tap is either paired or still unused.
spec fn uses(found: [Entry], unused: [Tap], tap: Tap) -> Int {
  found.count(entry => entry.confirmed_tap() == tap) + unused.count(it => it == tap)
}

spec fn count_found(found: [Entry]) -> Int { found.count(entry => entry.finding is not :not_found) }

proof fn found_are_known(own: [Entry], found: [Entry], recorded: [Tap]) {
  require found.size == own.size
  require every at in 0..own.size {
    found[at].finding is :not_found or is_known(own[at], recorded)
  }

  claim count_found(found) <= own.count(entry => is_known(entry, recorded))

  if own.size > 0 {
    found_are_known(own[..own.size - 1], found[..own.size - 1], recorded)
  }
}
