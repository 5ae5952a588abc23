// Other complaints about a card's day come and change while a clerk has "Grant" on the screen.
import test_tabs { BrowserTab, css }
import server/scenarios { TestClient, wait }
import ../share/card { other_card }
import ./account { joined }
import ./checks { details_of }
import ./complaints { report_of }
import ./main { play }
import ./records { complain_of, flat_desk, full_day, morning }
import ./report { Report }
import ./rider_changes { amend_to, morning_report }

// Presses it, and returns what the clerk is told if that stops them.
pub fn press_grant(tab: BrowserTab, amount: Str = "$3,000") -> Text? {
  tab.click("Grant {amount}")
  if tab.texts(css("header .badge")) == ["Refunded"] { return none }
  tab.texts(css("[role=alert]")).join(" ")
}

test "a first press doesn't shut out a complaint that has come or changed, if others were open too"
    with scenarios, test_tabs {
  set_time_limit(2m)
  (change, is_stopped) = each(
    ("Caro files", true),
    ("Beto withdraws and Caro files", true),
    ("Beto lists the full day", true),
    ("Caro changes to this card", true),
    ("Beto changes his story", false),
    ("Caro files about another card", false),
  )
  play(() => {
    ((_, cata, ana), beto, caro) = (flat_desk(), joined("beto"), joined("caro"))
    (id, betos) = (complain_of(ana, morning()), complain_of(beto, morning()))
    tab = cata.open_tab("/desk/{id}")
    tab.click("Confirm all 2")
    fuller = report_of(full_day(), "2026-03-04")
    if change.starts_with("Beto withdraws") { beto.send(Server.complaints.withdraw(betos)) }
    wait(15s)
    match change {
      "Beto lists the full day" => amend_to(beto, betos, fuller)
      "Beto changes his story" => amend_to(beto, betos, Report { ..morning_report(), story: "Oh." })
      "Caro changes to this card" =>
        amend_to(caro, complain_of(caro, full_day(), other_card), fuller)
      "Caro files about another card" => _ = complain_of(caro, full_day(), other_card)
      else => _ = complain_of(caro, full_day())
    }

    wait(15s)
    if is_stopped {
      expect press_grant(tab) is some(why) and why.contains("changed since you")
      expect details_of(cata, id).answer is none
    }

    expect press_grant(tab) is none and details_of(cata, id).answer?.outcome == :refunded(3000)
  })
}
