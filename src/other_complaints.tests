// Other complaints about a card's day come and change while a clerk has "Grant" on the screen.
import calls { Edit, Seen }
import random
import test_tabs
import server/scenarios { TestClient, wait }
import ../share/money { Pesos }
import ../share/samples { full_day, morning, other_card, tap_at, usual_card }
import ./checks
import ./complaints
import ./decisions
import ./helpers {
  amend_to, complain, confirm_all, details_of, joined, look_up, open_desk, press_grant, report_of,
  seen_case, settle,
}
import ./main { play }
import ./report { Report }

test "a first press doesn't shut out a complaint that has come or changed, if others were open too"
    with scenarios, test_tabs {
  set_time_limit(2m)
  (change, is_stopped) = each(
    ("Caro files", true),
    ("Beto withdraws and Caro files", true),
    ("Beto lists the full day", true),
    ("Caro changes to this card", true),
    ("Beto changes his story", false),
    ("Caro files about another card", false),
  )
  play(() => {
    ((_, cata, ana), beto, caro) = (open_desk(), joined("beto"), joined("caro"))
    (id, betos) = (complain(ana, morning()), complain(beto, morning()))
    tab = cata.open_tab("/desk/{id}")
    tab.click("Confirm all 2")
    fuller = report_of(full_day())
    if change.starts_with("Beto withdraws") { beto.send(Server.complaints.withdraw(betos)) }
    wait(15s)
    match change {
      "Beto lists the full day" => amend_to(beto, betos, fuller)
      "Beto changes his story" =>
        amend_to(beto, betos, Report { ..report_of(morning()), story: "Oh." })
      "Caro changes to this card" =>
        amend_to(caro, complain(caro, full_day(), card: other_card), fuller)
      "Caro files about another card" => _ = complain(caro, full_day(), card: other_card)
      else => _ = complain(caro, full_day())
    }

    wait(15s)
    if is_stopped {
      expect press_grant(tab) is some(why) and why.contains("other open complaints")
      expect details_of(cata, id).answer is none
    }

    expect press_grant(tab) is none and details_of(cata, id).answer?.outcome == :refunded(3000)
  })
}

// ## Random changes

type Change = move | relist | retell | withdraw | confirm | add_tap | correct | decline

// Another rider's complaint. It's news if it has come or changed since the clerk looked.
data Other { id: Text, rider: Int, report: Report, is_checked: Bool = false, is_news: Bool = true }

// One day's other complaints, and who changes them.
type Crowd {
  rng: random.Rng,
  date: Text,
  riders: List<TestClient>,
  colleague: TestClient,
  open: List<Other> = [],
}

fn Crowd.change_something(edit self) {
  (change, rider) = (Change.all[@rng.below(Change.all.size)], @rng.below(@riders.size))
  at = @open.find_where(it => it.rider == rider) else {
    report = report_of(morning(), @date, if @rng.below(4) == 0 { other_card } else { usual_card })
    @open.push(Other { id: @riders[rider].send(Server.complaints.file(report)), rider, report })
    return
  }

  Other { id, report, is_checked, .. } = copy @open[at]
  match change {
    :move | :relist | :retell if not is_checked => {
      edit changed = @open[at].report
      if change is :move {
        changed.card = if report.card == usual_card { other_card } else { usual_card }
      }

      if change is :relist {
        changed.taps = report_of(if report.taps.size == 2 { full_day() } else { morning() }).taps
      }

      if change is :retell { changed.story = "{report.story}!" }
      _ = @riders[rider].send(Server.complaints.amend(id, Edit.of(report, changed)))
      if change is not :retell { @open[at].is_news = true }
    }
    :withdraw | :decline => {
      if change is :withdraw {
        @riders[rider].send(Server.complaints.withdraw(id))
      } else {
        @colleague.send(Server.decisions.decline(seen_case(@colleague, id), "No."))
      }

      _ = @open.remove(at)
    }
    :confirm | :add_tap | :correct => {
      confirm_all(@colleague, id)
      tap = tap_at("23:00", :cable, Pesos(1 + @rng.below(100_000)))
      if change is :add_tap {
        @colleague.send(Server.checks.add_tap(Seen.of(details_of(@colleague, id)), tap))
      }

      if change is :correct {
        @colleague.send(Server.checks.mark(look_up(@colleague, id, 0), :corrected(tap)))
      }

      @open[at].is_checked = true
      if change is not :confirm { @open[at].is_news = true }
    }
    else => {}
  }
}

test "a grant is refused just when an open complaint about its day has come or changed since" (
  seed: u16,
) with scenarios {
  set_time_limit(2m)
  play(() => {
    (admin, cata, ana) = open_desk()
    riders = ["beto", "caro", "dario"].map(name => joined(name))
    var crowd = Crowd { rng: random.new(seed), date: "", riders, colleague: admin }
    for round in 10..16 {
      (crowd.date, crowd.open) = ("2026-03-{round}", [])
      id = complain(ana, morning(), crowd.date)
      confirm_all(cata, id)
      for _ in 0..crowd.rng.below(8) { crowd.change_something() }
      grant = Server.decisions.accept(seen_case(cata, id), "")
      for edit other in crowd.open { other.is_news = false }
      for _ in 0..=crowd.rng.below(3) { crowd.change_something() }

      if crowd.open.any(it => it.is_news and it.report.card == usual_card) {
        expect cata.send(grant) fails e and e.message.contains("other open complaints")
        expect settle(cata, id) == :refunded(3000)
      } else {
        cata.send(grant)
      }
    }
  })
}
