// What stops each of a clerk's buttons. stops.stet applies this to their page.
import ../../share/changes { Change }
import ../../share/rivals { OpenRival, has_newcomer }
import ../../src/complaint { CardDay }
import ../../src/review { Review }

// `mark` and `undo` have their tap's id.
pub type Press = mark(SafeInt) | undo(SafeInt) | confirm_or_add | match_records | accept | decline

// Something that a press rests on. The last two name their day, so that a rider who changes to
// another card and back doesn't hide what came meanwhile.
type Basis =
  | finding_on(SafeInt)  // one tap's finding
  | report               // the rider's card, day, taps and story
  | replay               // every finding, and the fares
  | agreement            // whether the records rule the findings out
  | unrefunded           // that no other complaint has had the day's refund
  | records(CardDay)     // which load the records came from
  | rivals(CardDay)      // the other open complaints, which a refund would shut out

// A press is stopped if any of these has changed since the clerk looked.
table Press.rests_on(self, day: CardDay) -> List<Basis> {
  :mark(id) or :undo(id) | _ => [:finding_on(id)]
  :confirm_or_add        | _ => [:report, :replay]
  :match_records         | _ => [:report, :replay, :records(day)]
  :accept                | _ => [:report, :replay, :unrefunded, :rivals(day)]
  :decline               | _ => [:report, :replay, :agreement, :unrefunded, :rivals(day)]
}

table Basis.told_as(self) -> Change {
  :report                   => :report
  :finding_on(_) or :replay => :replay
  :agreement or :records(_) => :records
  :unrefunded               => :refunded
  :rivals(_)                => :rivals
}

// ## What has changed

// How a basis stood when the clerk looked at it.
data Look { times_changed: Int, load_id: Text?, rivals: List<OpenRival> }

pub type Watch {
  shown: Review,
  times_changed: Map<Basis, Int> = Map(),
  // Each button has its own looks, since each is stopped once.
  looks: Map<(Press, Basis), Look> = Map(),
}

fn Watch.look_at(self, basis: Basis) -> Look {
  Look {
    times_changed: @times_changed.get(basis) else 0,
    load_id: @shown.records?.load_id,
    rivals: @shown.case.rivals,
  }
}

fn Watch.has_changed(self, basis: Basis, then: Look) -> Bool {
  now = @look_at(basis)
  match basis {
    :records(_) => now.load_id != then.load_id
    :rivals(_) =>
      @shown.case.proposal is :close(:refunded(_)) and has_newcomer(now.rivals, then.rivals)
    else => now.times_changed != then.times_changed
  }
}

// Gives the changes that count even if they're undone again. `is_saving` says that this page has a
// save under way, so the reader's new findings are its own.
fn changes_between(before: Review, after: Review, is_saving: Bool) -> List<Basis> {
  // The history only shrinks if a backup is restored.
  new_checks = after.history[min(before.history.size, after.history.size)..]
  checks = new_checks.filter(it => not (it.is_readers and is_saving))
  var changed = checks.map(it => Basis.finding_on(it.entry.id))

  (was, now) = (before.case, after.case)
  if after.revision != before.revision or now.details.story != was.details.story {
    changed.push(:report)
  }

  if not checks.is_empty() or now.details.tariff != was.details.tariff { changed.push(:replay) }
  if (now.proposal is :differs_from_records) != (was.proposal is :differs_from_records)
      and after.records != before.records {
    changed.push(:agreement)
  }

  if now.proposal is :close(:already_refunded)
      and not before.related.any(it => it.status is :refunded) {
    changed.push(:unrefunded)
  }

  changed
}

// ## What counts as looking

pub fn Watch.of(first: Review) -> Watch { Watch { shown: first } }

fn Watch.card_day(self) -> CardDay { (Text(@shown.case.details.card), @shown.case.details.day) }

// The page now shows this. A button's first look is when it first appears, so the change that
// brings it doesn't stop it.
pub fn Watch.see(edit self, review: Review, is_saving: Bool) {
  for basis in changes_between(@shown, review, is_saving) {
    @times_changed.get_or_insert(basis, 0) += 1
  }

  @shown = review
  for button in offered(review) {
    for basis in button.rests_on(@card_day()) { @look_if_new(button, basis) }
  }

  // A complaint that comes before the Grant button does still stops it.
  @look_if_new(:accept, :rivals(@card_day()))
}

fn Watch.look_if_new(edit self, button: Press, basis: Basis) {
  if not @looks.has((button, basis)) { @look_again(button, basis) }
}

fn Watch.look_again(edit self, button: Press, basis: Basis) {
  @looks[(button, basis)] = @look_at(basis)
}

fn offered(review: Review) -> List<Press> {
  var buttons: List<Press> = [:confirm_or_add, :decline]
  for entry in review.case.details.entries {
    buttons.push(if entry.finding is :unchecked { :mark(entry.id) } else { :undo(entry.id) })
  }

  if review.records is not none { buttons.push(:match_records) }
  if review.case.proposal is :close(_) and not review.must_leave_to_colleague {
    buttons.push(:accept)
  }

  buttons
}

// Gives what stops this press. Being told is a look, so the next press works.
pub fn Watch.take_news(edit self, button: Press) -> List<Change> {
  changed = button.rests_on(@card_day()).filter(basis => {
    @looks.get((button, basis)) is some(then) and @has_changed(basis, then)
  })

  for basis in changed { @look_again(button, basis) }

  // A Decline that's stopped for the records is a look at the other complaints too.
  if changed.has(:agreement) { @look_again(button, :rivals(@card_day())) }
  Change.all.filter(change => changed.any(basis => basis.told_as() == change))
}

// "Check it as it is now" is a look for the checklist's buttons, at everything but the records.
pub fn Watch.look_at_taps_again(edit self) {
  for (button, basis) in @looks.keys() {
    if button is not :accept | :decline and basis is not :records(_) { @look_again(button, basis) }
  }
}
