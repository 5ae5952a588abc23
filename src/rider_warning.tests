// A clerk is warned if the rider changes the card, the day or the taps while the complaint is open.
import calls { Edit }
import random
import test_tabs { BrowserTab, css }
import server/scenarios { becomes_true, wait }
import ../share/samples {
  day, full_day, morning, other_card, tap_at, trunk, usual_card, usual_day, zonal,
}
import ./complaints
import ./helpers {
  amend_to, complain, details_of, joined, load_day, match_button, open_desk, press_grant, report_of,
  set_fares, type_tap, while_signed_out,
}
import ./main { play }
import ./report { Report, ReportedTap }

const check_button = "Check it as it is now"
const changed_again = "The rider has changed it again. Look it up once more."

// Whether the warning stands in place of every button that would mark or match a tap.
fn is_warned(tab: BrowserTab) -> Bool {
  has_warning = tab.screen().contains("The rider has changed the card, the day or the taps")
  expect has_warning == (tab.texts(css(".with-aside > div button")) == [check_button])
  has_warning
}

test "a tap isn't confirmed for a card that the rider swapped in while the clerk looked it up"
    with scenarios, test_tabs {
  play(() => {
    (clerk, ana) = (set_fares(), joined("ana"))
    id = complain(ana, morning())
    (desk, phone) = (clerk.open_tab("/desk/{id}"), ana.open_tab("/complaints/{id}/change"))
    phone.type("Card number", "1010 0001 5555 0042")
    phone.click("Remove tap 1")
    phone.click("Add a tap")
    type_tap(phone, "Tap 2", "07:00", "trunk", "3200")
    phone.click("Save changes")
    expect becomes_true(15s, () => desk.is_visible("1010 0001 5555 0042"))

    button = "Confirm the 07:00 trunk bus"
    if desk.is_visible(button) { desk.click(button) }
    expect details_of(clerk, id).entries.map(it => it.finding) == [:unchecked, :unchecked]
  })
}

test "whatever a rider changes, the clerk is told before any finding is saved"
    with scenarios, test_tabs {
  set_time_limit(2m)
  var changed = each(
    report_of(morning(), card: other_card),
    report_of(morning(), "2026-03-03"),
    report_of([trunk("07:00", 2900), zonal("07:30")]),
    report_of([trunk("06:59"), zonal("07:30")]),
    report_of([tap_at("05:00", :cable, 3500)] + morning()),
  )

  is_retyped = each(false, true)
  for edit row in changed.taps {
    if is_retyped { row.id += 10 }
  }

  button = each(
    css(".entry:first-child button", text: "Confirm"),
    css(".entry:first-child button", text: "Not found"),
    css("button", text: "Confirm all {changed.taps.size}"),
  )

  play(() => {
    (clerk, ana) = (set_fares(), joined("ana"))
    id = complain(ana, morning())
    desk = clerk.open_tab("/desk/{id}")
    _ = ana.send(Server.complaints.amend(id, Edit.of(report_of(morning()), changed)))
    wait(15s)
    if desk.is_visible(button) { desk.click(button) }
    expect details_of(clerk, id).status is :waiting
    expect desk.has_text(css("[role=alert]"), "changed")

    desk.click(check_button)
    desk.click(button)
    expect details_of(clerk, id).status is :checking
  })
}

test "after a rider's second change, the clerk has to look it up once more"
    with scenarios, test_tabs {
  moved = Report { ..report_of(morning()), card: other_card }
  (second, is_changed_again) = each(
    (report_of(morning()), true),
    (Report { ..moved, card: "1010000177770003" }, true),
    (Report { ..moved, day: day("2026-03-05") }, true),
    (Report { ..moved, story: "It was raining." }, false),
    (moved, false),
  )
  play(() => {
    (admin, cata, ana) = open_desk()
    id = complain(ana, morning())
    load_day(admin, morning())
    tab = cata.open_tab("/desk/{id}")
    amend_to(ana, id, moved)
    amend_to(ana, id, second)
    expect is_warned(tab)

    tab.click(check_button)
    expect tab.is_visible(changed_again) == is_changed_again and is_warned(tab) == is_changed_again
    if is_changed_again { tab.click(check_button) }
    expect not is_warned(tab) and not tab.is_visible(changed_again)
    tab.click("Confirm all 2")
    tab.click("Grant $3,000")
    expect details_of(cata, id).answer?.outcome == :refunded(3000)
  })
}

test "a double click doesn't get past the second warning" with scenarios, test_tabs {
  play(() => {
    (_, cata, ana) = open_desk()
    id = complain(ana, morning())
    tab = cata.open_tab("/desk/{id}")
    amend_to(ana, id, Report { ..report_of(morning()), card: other_card })
    amend_to(ana, id, report_of(morning()))
    tab.double_click(check_button)
    expect is_warned(tab) and tab.is_visible(changed_again)
  })
}

test "a rider's changes count while the clerk is signed out, and don't hide new records"
    with scenarios, test_tabs {
  play(() => {
    (admin, cata, ana) = open_desk()
    id = complain(ana, morning())
    load_day(admin, morning())
    tab = cata.open_tab("/desk/{id}")
    while_signed_out(tab, "cata", () => {
      amend_to(ana, id, Report { ..report_of(morning()), card: other_card })
      load_day(admin, full_day())
      amend_to(ana, id, report_of(morning()))
    })

    tab.click(check_button)
    expect is_warned(tab) and tab.is_visible(changed_again)
    tab.click(check_button)
    tab.click(match_button)
    expect tab.texts(css("[role=alert]")).any(it => it.starts_with("This complaint's records have"))
    tab.click(match_button)
    expect press_grant(tab, "$6,000") is none
  })
}

type Step = card | day | taps | story | retype | press

// With two of each, a change is often a change back.
test "a clerk only checks a complaint once they've been told of its rider's last change" (seed: u16)
    with scenarios, test_tabs {
  set_time_limit(2m)
  play(() => {
    (_, cata, ana) = open_desk()
    var rng = random.new(seed), report = report_of(morning())
    id = ana.send(Server.complaints.file(report))
    tab = cata.open_tab("/desk/{id}")
    var has_warning = false, is_changed_again = false
    for _ in 0..20 {
      step = if rng.below(3) == 0 { Step.press } else { Step.all[rng.below(Step.all.size)] }
      match step {
        :card => report.card = if report.card == usual_card { other_card } else { usual_card }
        :day =>
          report.day = day(if report.day == day(usual_day) { "2026-03-05" } else { usual_day })
        :taps =>
          report.taps = report_of(if report.taps.size == 2 { full_day() } else { morning() }).taps
        :story => report.story = if report.story == "" { "It was raining." } else { "" }
        :retype =>
          report.taps = report.taps.reversed().map(it => ReportedTap { ..it, id: it.id + 10 })
        :press => if has_warning {
          tab.click(check_button)
          expect tab.is_visible(changed_again) == is_changed_again
          (has_warning, is_changed_again) = (is_changed_again, false)
        }
      }

      if step is not :press { amend_to(ana, id, report) }
      if step is :card | :day | :taps {
        (has_warning, is_changed_again) = (true, has_warning)

        // Otherwise the next press would seem to do nothing.
        expect not tab.is_visible(changed_again)
      }

      expect is_warned(tab) == has_warning
    }
  })
}
