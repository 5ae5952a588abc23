// What has changed since a clerk looked stops their press, whatever else happens to their page.
import calls { Edit, Seen }
import test_tabs { BrowserTab, css }
import server/scenarios { wait }
import ../share/bogota { day }
import ../share/taps { tap_at }
import ../share/tariff { Tariff, flat_tariff }
import ./account { joined, sign_in_by_form, signed_in }
import ./checks { details_of }
import ./fares
import ./main { play }
import ./other_complaints { press_grant }
import ./people { invited }
import ./records { complain_of, flat_desk, full_day, load_day, morning }
import ./records_cases { findings }

const match_button = "Match with the records"

// They change their password on another device, and the changes come before they sign in again.
fn while_signed_out(tab: BrowserTab, name: Str, make_changes: fn()) {
  signed_in(name).send(Server.account.change_password("a-password", "a-password"))
  wait(15s)
  expect tab.is_visible("Your session has ended.")
  make_changes()
  wait(15s)
  sign_in_by_form(tab, name, "a-password")
  wait(15s)
}

test "signing in again doesn't get a grant past what changed meanwhile" with scenarios, test_tabs {
  (change, amount, reason) = each(
    ("Beto files", "$3,000", "other open complaints"),
    ("a colleague adds a tap", "$6,000", "taps or the fares have changed"),
    ("nothing", "$3,000", ""),
  )
  play(() => {
    ((admin, cata, ana), beto) = (flat_desk(), joined("beto"))
    id = complain_of(ana, morning())
    tab = cata.open_tab("/desk/{id}")
    tab.click("Confirm all 2")
    while_signed_out(tab, "cata", () => {
      if change == "Beto files" { _ = complain_of(beto, full_day()) }
      if change == "a colleague adds a tap" {
        admin.send(
          Server.checks.add_tap(Seen.of(details_of(admin, id)), tap_at("08:00", :trunk, 3200))
        )
      }
    })

    if reason != "" {
      expect press_grant(tab, amount) is some(why) and why.contains(reason)
    }

    expect press_grant(tab, amount) is none and tab.texts(css(".amount")) == [amount]
  })
}

test "nor a match past records that were replaced" with scenarios, test_tabs {
  play(() => {
    (admin, cata, ana) = flat_desk()
    id = complain_of(ana, morning())
    load_day(admin, morning())
    tab = cata.open_tab("/desk/{id}")
    while_signed_out(tab, "cata", () => load_day(admin, full_day()))
    tab.click(match_button)
    expect findings(admin, id) == "07:00 unchecked, 07:30 unchecked"
    expect tab.has_text(css("[role=alert]"), "records have changed since you looked")
    tab.click(match_button)
    expect tab.count(css(".entry")) == 4 and press_grant(tab, "$6,000") is none
  })
}

test "nor the removal of fares past a colleague's correction" with scenarios, test_tabs {
  is_hidden = each(false, true)
  play(() => {
    ((admin, _, _), sofia) = (flat_desk(), invited("sofia", :supervisor).0)
    tab = sofia.open_tab("/fares")
    while_signed_out(tab, "sofia", () => {
      if is_hidden { tab.hide() }
      shorter = Tariff { ..flat_tariff, window_minutes: 90 }
      _ = admin.send(Server.fares.correct(day("2026-01-01"), Edit.of(flat_tariff, shorter)))
      if is_hidden { tab.show() }
    })

    for periods_left in [1, 0] {
      tab.click("Remove the fares from Jan 1, 2026")
      tab.click(css("dialog button", text: "Remove"))
      wait(1s)
      expect admin.send(Server.fares.periods()).size == periods_left
    }
  })
}
