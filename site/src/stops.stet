// Stops a clerk's press, once, if something that it rests on has changed while their page was open.
// The server only catches what the page hasn't had yet.
//
// calls.deciding_on isn't enough for this. It misses a change that comes with a sign-in or another
// save, or that gives a button a new label, and it starts over with a button that goes and comes
// back.
import calls { CallError, Seen }
import router
import time
import ../../share/card { CardNumber }
import ../../share/changes { Change }
import ../../share/rivals { has_newcomer }
import ../../src/review { Review }
import ./double_press { double_press_guard }

// What the clerk is told of the rider's changes to the card, the day or the taps.
pub type Warning = absent | changed | changed_again

// `mark` and `undo` have their tap's id.
pub type Press = mark(SafeInt) | undo(SafeInt) | confirm_or_add | match_records | accept | decline

// By the complaint's id. These are kept out of the screen, since an error can take its place for a
// while. Going to another address starts afresh.
var watches = Map<Text, Watch>()

task start_afresh {
  restart on router.segments()

  @watches = Map()
}

pub helper stopping(current: fn() -> Review) {
  live id = current().case.details.id
  var running_saves = 0

  pub live guard = double_press_guard()
  pub live warning = @watches.get(@id)?.warning() else Warning.absent

  task follow {
    restart on current(), router.segments()

    catch_up()
  }

  fn catch_up() {
    (review, is_saving) = (current(), @running_saves > 0)
    @watches.get_or_insert(@id, Watch.of(review)).see(review, is_saving)
  }

  // Calls `save` with what the button shows, unless it has to stop them.
  pub fn press<T: Copy + Owned>(button: Press, shown: T, save: fn(Seen<T>) fails CallError) {
    @guard.stop_second_half()
    stop_if_changed(button)

    // allow(unchecked-edit): the line above has stopped them if a refresh changed it
    await save_as_own(() => await save(Seen.of(shown))) catch refusal {
      // The change has now reached the page too, and mustn't stop them a second time.
      if refusal.code == "changed_elsewhere" { stop_if_changed(button) }
      fail refusal
    }
  }

  fn save_as_own(save: fn() fails CallError) {
    @running_saves += 1
    on_exit(() => {
      catch_up()
      @running_saves -= 1
    })

    await save()
  }

  fn stop_if_changed(button: Press) {
    edit watch = @watches.get(@id) else return  // They've left the screen.
    news = watch.take_news(button)
    if news.is_empty() { return }
    stop = calls.invalid(news.map(change => change.notice).join(" "))
    @guard.note_stop(stop)
    fail stop
  }

  pub fn check_as_it_is_now() {
    if edit @watches.get(@id) is some(watch) { watch.check_as_it_is_now() }
  }
}

type Watch {
  shown: Review,
  // The rider's revision that the clerk is checking, and the last that they were told to look up
  // again.
  looked_up: Int,
  told_again: Int? = none,
  // For each button that the page has had, the changes since then that haven't yet stopped it.
  unnoticed: Map<Press, Set<Change>> = Map(),
  // How a card's day first looked, or looked when that button was last stopped. This is for its
  // records and its other complaints, which outlast the buttons and the rider's changes.
  looked_at: Map<(Press, CardNumber, time.Date), Review> = Map(),
}

fn Watch.of(first: Review) -> Watch { Watch { shown: first, looked_up: first.revision } }

fn Watch.see(edit self, review: Review, is_saving: Bool) {
  for button, edit changes in @unnoticed {
    for change in changes_for(button, @shown, review, is_saving) { changes.add(change) }
  }

  @shown = review
  for button in offered(review) { _ = @unnoticed.get_or_insert(button, Set()) }
  for button in [Press.accept, :decline, :match_records] {
    if button is :match_records and review.records is none { continue }
    _ = @looked_at.get_or_insert(@on_this_day(button), review)
  }
}

fn Watch.on_this_day(self, button: Press) -> (Press, CardNumber, time.Date) {
  (button, @shown.case.details.card, @shown.case.details.day)
}

// Gives what stops this press, and then counts that as seen.
fn Watch.take_news(edit self, button: Press) -> List<Change> {
  var news = replace(edit @unnoticed.get_or_insert(button, Set()), Set())
  if @looked_at.get(@on_this_day(button)) is some(earlier) {
    if button is :match_records {
      if earlier.records != @shown.records { news.add(:records) }
    } else if @shown.case.proposal is :close(:refunded(_))
        and has_newcomer(@shown.case.rivals, earlier.case.rivals) {
      news.add(:rivals)
    }
  }

  if news.has(:records) or news.has(:rivals) { @looked_at[@on_this_day(button)] = @shown }
  Change.all.filter(change => news.has(change))
}

fn Watch.warning(self) -> Warning {
  if @shown.revision == @looked_up { return :absent }
  if @shown.revision == @told_again { :changed_again } else { :changed }
}

fn Watch.check_as_it_is_now(edit self) {
  if @shown.revision > @looked_up + 1 and @shown.revision != @told_again {
    @told_again = @shown.revision
    return
  }

  // This is a fresh look at the taps, so it does for the checklist's buttons too.
  @looked_up = @shown.revision
  for button, edit changes in @unnoticed {
    if button is not :accept | :decline { changes = Set() }
  }
}

// A button that a change brings is only stopped by later ones.
fn offered(review: Review) -> List<Press> {
  var buttons: List<Press> = [:confirm_or_add, :decline]
  for entry in review.case.details.entries {
    buttons.push(if entry.finding is :unchecked { :mark(entry.id) } else { :undo(entry.id) })
  }

  if review.records is not none { buttons.push(:match_records) }
  if review.case.proposal is :close(_) and not review.must_leave_to_colleague {
    buttons.push(:accept)
  }

  buttons
}

// Gives what has changed between two showings of a complaint, of the things that a button rests on.
fn changes_for(button: Press, before: Review, after: Review, is_saving: Bool) -> List<Change> {
  // The history has even a finding that was undone again. It only shrinks if a backup is restored.
  new_checks = after.history[min(before.history.size, after.history.size)..]
  checks = new_checks.filter(it => not (it.is_readers and is_saving))
  if button is :mark(id) | :undo(id) {
    return if checks.any(it => it.entry.id == id) { [:replay] } else { [] }
  }

  (was, now) = (before.case, after.case)
  var changes = List<Change>()
  if after.revision != before.revision or now.details.story != was.details.story {
    changes.push(:report)
  }

  if not checks.is_empty() or now.details.tariff != was.details.tariff { changes.push(:replay) }
  is_overruled = now.proposal is :differs_from_records
  if button is :decline
      and after.records != before.records
      and is_overruled != (was.proposal is :differs_from_records) {
    changes.push(:records)
  }

  is_too_late = now.proposal is :close(:already_refunded)
    and not before.related.any(it => it.status is :refunded)
  if button is :accept | :decline and is_too_late { changes.push(:refunded) }
  changes
}
