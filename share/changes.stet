// What may have changed since a clerk looked, and what they read when that stops their press.
pub table Change | notice: Str {
  report         | "The rider has changed this complaint since you looked. Read it again."
  replay         | "The taps or the fares have changed since you looked. Check the replay again."
  records        | "This complaint's records have changed since you looked. Compare them again."
  refunded       | "This card's day has been refunded under another complaint."
  rivals         | "The other open complaints about this card's day have changed since you looked: one is new, or lists different taps."
}
