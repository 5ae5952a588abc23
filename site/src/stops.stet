// Stops a clerk's press, once, if something that it rests on has changed while their page was open.
// stop_rules.stet says what each rests on. The server only catches what the page hasn't had yet.
//
// calls.deciding_on isn't enough for this. It misses a change that comes with a sign-in or another
// save, or that gives a button a new label, and it starts over with a button that goes and comes
// back.
import calls { CallError, Seen }
import router
import ../../src/review { Review }
import ./double_press { double_press_guard }
import ./rider_warning { Revisions, Warning }
import ./stop_rules { Press, Watch }

// What's kept while a clerk has a complaint open.
data Visit { watch: Watch, revisions: Revisions }

// By the complaint's id. These are kept out of the screen, since an error can take its place for a
// while. Going to another address starts afresh.
var visits = Map<Text, Visit>()

task start_afresh {
  restart on router.segments()

  @visits = Map()
}

pub helper stopping(current: fn() -> Review) {
  live id = current().case.details.id
  var running_saves = 0

  pub live guard = double_press_guard()
  pub live warning = @visits.get(@id)?.revisions.warning() else Warning.absent

  task follow {
    restart on current(), router.segments()

    catch_up()
  }

  fn catch_up() {
    (review, is_saving) = (current(), @running_saves > 0)
    first = Visit { watch: Watch.of(review), revisions: Revisions.of(review.revision) }
    edit visit = @visits.get_or_insert(@id, first)
    visit.watch.see(review, is_saving)
    visit.revisions.see(review.revision)
  }

  // Calls `save` with what the button shows, unless it has to stop them.
  pub fn press<T: Copy + Owned>(button: Press, shown: T, save: fn(Seen<T>) fails CallError) {
    @guard.stop_second_half()
    stop_if_changed(button)

    // allow(unchecked-edit): the line above has stopped them if a refresh changed it
    await save_as_own(() => await save(Seen.of(shown))) catch refusal {
      // The change has now reached the page too, and mustn't stop them a second time.
      if refusal.code == "changed_elsewhere" { stop_if_changed(button) }
      fail refusal
    }
  }

  fn save_as_own(save: fn() fails CallError) {
    @running_saves += 1
    on_exit(() => {
      catch_up()
      @running_saves -= 1
    })

    await save()
  }

  fn stop_if_changed(button: Press) {
    edit visit = @visits.get(@id) else return  // They've left the screen.
    news = visit.watch.take_news(button)
    if news.is_empty() { return }
    stop = calls.invalid(news.map(change => change.notice).join(" "))
    @guard.note_stop(stop)
    fail stop
  }

  pub fn check_as_it_is_now() {
    edit visit = @visits.get(@id) else return
    if visit.revisions.check_as_it_is_now() { visit.watch.look_at_taps_again() }
  }
}
