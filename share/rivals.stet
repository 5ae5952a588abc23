// A card's day gets one refund, so granting it shuts out the other open complaints about that day.
import ./taps { Tap }

// One of those. It's a different Rival once it lists different taps: `revision` counts its rider's
// changes, and `desk_taps` are the ones that clerks corrected or added.
pub data Rival { id: Text, revision: Int, desk_taps: List<Tap> }

// One that has gone doesn't count, since it can't be shut out.
pub fn has_newcomer(current: [Rival], seen: [Rival]) -> Bool {
  claim result == any rival in current { not seen.has(rival) }

  known = Set.of(seen)
  current.any(rival => not known.has(rival))
}
