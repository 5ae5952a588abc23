// A rider changes a complaint while a clerk has it open.
import random
import test_tabs
import server/scenarios
import ../share/samples { day, full_day, morning, other_card, usual_card, usual_day }
import ./complaints
import ./helpers {
  amend_to, changed_again, check_button, complain, details_of, is_warned, load_day, open_desk,
  report_of,
}
import ./main { play }
import ./report { Report, ReportedTap }

test "after a rider's second change, the clerk has to look it up once more"
    with scenarios, test_tabs {
  moved = Report { ..report_of(morning()), card: other_card }
  (second, is_changed_again) = each(
    (report_of(morning()), true),
    (Report { ..moved, card: "1010000177770003" }, true),
    (Report { ..moved, day: day("2026-03-05") }, true),
    (Report { ..moved, story: "It was raining." }, false),
    (moved, false),
  )
  play(() => {
    (admin, cata, ana) = open_desk()
    id = complain(ana, morning())
    load_day(admin, morning())
    tab = cata.open_tab("/desk/{id}")
    amend_to(ana, id, moved)
    amend_to(ana, id, second)
    expect is_warned(tab)

    tab.click(check_button)
    expect tab.is_visible(changed_again) == is_changed_again and is_warned(tab) == is_changed_again
    if is_changed_again { tab.click(check_button) }
    expect not is_warned(tab) and not tab.is_visible(changed_again)
    tab.click("Confirm all 2")
    tab.click("Grant $3,000")
    expect details_of(cata, id).answer?.outcome == :refunded(3000)
  })
}

test "a double click doesn't get past the second warning" with scenarios, test_tabs {
  play(() => {
    (_, cata, ana) = open_desk()
    id = complain(ana, morning())
    tab = cata.open_tab("/desk/{id}")
    amend_to(ana, id, Report { ..report_of(morning()), card: other_card })
    amend_to(ana, id, report_of(morning()))
    tab.double_click(check_button)
    expect is_warned(tab) and tab.is_visible(changed_again)
  })
}

type Step = card | day | taps | story | retype | press

// With two of each, a change is often a change back.
test "a clerk only checks a complaint once they've been told of its rider's last change" (seed: u16)
    with scenarios, test_tabs {
  set_time_limit(2m)
  play(() => {
    (_, cata, ana) = open_desk()
    var rng = random.new(seed), report = report_of(morning())
    id = ana.send(Server.complaints.file(report))
    tab = cata.open_tab("/desk/{id}")
    var has_warning = false, is_changed_again = false
    for _ in 0..20 {
      step = if rng.below(3) == 0 { Step.press } else { Step.all[rng.below(Step.all.size)] }
      match step {
        :card => report.card = if report.card == usual_card { other_card } else { usual_card }
        :day =>
          report.day = day(if report.day == day(usual_day) { "2026-03-05" } else { usual_day })
        :taps =>
          report.taps = report_of(if report.taps.size == 2 { full_day() } else { morning() }).taps
        :story => report.story = if report.story == "" { "It was raining." } else { "" }
        :retype =>
          report.taps = report.taps.reversed().map(it => ReportedTap { ..it, id: it.id + 10 })
        :press => if has_warning {
          tab.click(check_button)
          expect tab.is_visible(changed_again) == is_changed_again
          (has_warning, is_changed_again) = (is_changed_again, false)
        }
      }

      if step is not :press { amend_to(ana, id, report) }
      if step is :card | :day | :taps {
        (has_warning, is_changed_again) = (true, has_warning)

        // Otherwise the next press would seem to do nothing.
        expect not tab.is_visible(changed_again)
      }

      expect is_warned(tab) == has_warning
    }
  })
}
