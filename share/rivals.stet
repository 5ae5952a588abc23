// A card's day gets one refund, so granting it shuts out the other open complaints about that day.
import ./taps { Tap }

// One of those, as a decision rests on it. It's a different OpenRival once it lists different taps:
// `revision` counts its rider's changes, and `desk_taps` are those that clerks corrected or added.
pub data OpenRival { id: Text, revision: Int, desk_taps: List<Tap> }

// One that has gone doesn't count, since it can't be shut out.
pub fn has_newcomer(current: [OpenRival], seen: [OpenRival]) -> Bool {
  claim result == any rival in current { not seen.has(rival) }

  known = Set.of(seen)
  current.any(rival => not known.has(rival))
}
