// A rider changes a complaint while a clerk has it open.
import calls { Edit }
import test_tabs { BrowserTab, css }
import server/scenarios { TestClient, wait }
import ../share/bogota { day }
import ../share/card { other_card }
import ./checks { details_of }
import ./complaints { report_of }
import ./main { play }
import ./records { complain_of, flat_desk, load_day, morning }
import ./report { Report }

pub const check_button = "Check it as it is now"
pub const changed_again = "The rider has changed it again. Look it up once more."

pub fn morning_report() -> Report { report_of(morning(), "2026-03-04") }

// Gives an open page time to show the change.
pub fn amend_to(rider: TestClient, id: Str, report: Report) {
  was = rider.send(Server.complaints.report_to_amend(id))
  _ = rider.send(Server.complaints.amend(id, Edit.of(was, report)))
  wait(15s)
}

// Whether the warning stands in place of every button that would mark or match a tap.
pub fn is_warned(tab: BrowserTab) -> Bool {
  has_warning = tab.screen().contains("The rider has changed the card, the day or the taps")
  expect has_warning == (tab.texts(css(".with-aside > div button")) == [check_button])
  has_warning
}

test "after a rider's second change, the clerk has to look it up once more"
    with scenarios, test_tabs {
  moved = Report { ..morning_report(), card: other_card }
  (second, is_changed_again) = each(
    (morning_report(), true),
    (Report { ..moved, card: "1010000177770003" }, true),
    (Report { ..moved, day: day("2026-03-05") }, true),
    (Report { ..moved, story: "It was raining." }, false),
    (moved, false),
  )
  play(() => {
    (admin, cata, ana) = flat_desk()
    id = complain_of(ana, morning())
    load_day(admin, morning())
    tab = cata.open_tab("/desk/{id}")
    amend_to(ana, id, moved)
    amend_to(ana, id, second)
    expect is_warned(tab)

    tab.click(check_button)
    expect tab.is_visible(changed_again) == is_changed_again and is_warned(tab) == is_changed_again
    if is_changed_again { tab.click(check_button) }
    expect not is_warned(tab) and not tab.is_visible(changed_again)
    tab.click("Confirm all 2")
    tab.click("Grant $3,000")
    expect details_of(cata, id).answer?.outcome == :refunded(3000)
  })
}
