// What has changed since a clerk looked stops their press, whatever else happens to their page.
import calls { Edit, Seen }
import test_tabs { BrowserTab, css }
import server/scenarios { TestClient, kill, start, wait }
import ../share/entries { Finding }
import ../share/samples {
  day, first_day_of_fares, full_day, morning, other_card, usual_tariff, zonal,
}
import ../share/tariff { Tariff }
import ./account
import ./checks
import ./complaints
import ./fares
import ./helpers {
  amend_to, changed_again, check_button, complain, confirm_all, details_of, findings, id_of,
  invited, is_warned, joined, load_day, look_up, match_button, open_desk, press_grant, report_of,
  sign_in_by_form, signed_in, taking_back, type_tap, while_signed_out,
}
import ./main { play }
import ./people
import ./report { Report }
import ./review

test "signing in again doesn't get a grant past what changed meanwhile" with scenarios, test_tabs {
  (change, amount, reason) = each(
    ("Beto files", "$3,000", "other open complaints"),
    ("a colleague adds a tap", "$6,000", "taps or the fares have changed"),
    ("nothing", "$3,000", ""),
  )
  play(() => {
    ((admin, cata, ana), beto) = (open_desk(), joined("beto"))
    id = complain(ana, morning())
    tab = cata.open_tab("/desk/{id}")
    tab.click("Confirm all 2")
    while_signed_out(tab, "cata", () => {
      if change == "Beto files" { _ = complain(beto, full_day()) }
      if change == "a colleague adds a tap" {
        admin.send(Server.checks.add_tap(Seen.of(details_of(admin, id)), zonal("08:00")))
      }
    })

    if reason != "" {
      expect press_grant(tab, amount) is some(why) and why.contains(reason)
    }

    expect press_grant(tab, amount) is none and tab.texts(css(".amount")) == [amount]
  })
}

test "nor a match past records that were replaced" with scenarios, test_tabs {
  play(() => {
    (admin, cata, ana) = open_desk()
    id = complain(ana, morning())
    load_day(admin, morning())
    tab = cata.open_tab("/desk/{id}")
    while_signed_out(tab, "cata", () => load_day(admin, full_day()))
    tab.click(match_button)
    expect findings(admin, id) == "07:00 unchecked, 07:30 unchecked"
    expect tab.has_text(css("[role=alert]"), "records have changed since you looked")
    tab.click(match_button)
    expect tab.count(css(".entry")) == 4 and press_grant(tab, "$6,000") is none
  })
}

fn shorten_window(supervisor: TestClient) {
  shorter = Tariff { ..usual_tariff, window_minutes: 90 }
  _ = supervisor.send(Server.fares.correct(day(first_day_of_fares), Edit.of(usual_tariff, shorter)))
}

test "nor the removal of fares past a colleague's correction" with scenarios, test_tabs {
  play(() => {
    ((admin, _, _), sofia) = (open_desk(), invited("sofia", :supervisor).0)
    tab = sofia.open_tab("/fares")
    while_signed_out(tab, "sofia", () => shorten_window(admin))

    for periods_left in [1, 0] {
      tab.click("Remove the fares from Jan 1, 2026")
      tab.click(css("dialog button", text: "Remove"))
      wait(1s)
      expect admin.send(Server.fares.periods()).size == periods_left
    }
  })
}

// ## Every press, after every change, whatever else has happened

type Button = grant | decline | match_records | confirm_all | add_tap | not_found | undo

// `tap` is the one that :not_found and :undo are for. A colleague changes a tap and changes it
// back.
type Change = nothing | tap | other_tap | fares | reloaded | taken_back_and_loaded | newcomer

table is_stopped(button: Button, change: Change) -> Bool {
  _                   | :tap                                => true
  :not_found or :undo | _                                   => false
  _                   | :other_tap or :fares                => true
  :match_records      | :reloaded or :taken_back_and_loaded => true
  :grant or :decline  | :newcomer                           => true
  _                   | _                                   => false
}

type Meanwhile = watching | signed_out | hidden | own_save_brings_it | own_save_later

// Ana and Beto have listed the full day, which is loaded, and Cata has Ana's complaint open.
data Scene { admin: TestClient, id: Text, tab: BrowserTab }

fn set_up(button: Button) -> Scene {
  (admin, cata, ana) = open_desk()
  (id, _) = (complain(ana, full_day()), complain(joined("beto"), full_day()))
  load_day(admin, full_day())
  if button is :grant | :decline | :add_tap | :undo { confirm_all(cata, id) }
  Scene { admin, id, tab: cata.open_tab("/desk/{id}") }
}

fn Scene.make(self, change: Change) {
  match change {
    :nothing => {}
    :tap | :other_tap => for _ in 0..2 {
      seen = look_up(@admin, @id, if change is :tap { 0 } else { 1 })
      finding = if seen.value.entry.finding is :unchecked { Finding.confirmed } else { :unchecked }
      @admin.send(Server.checks.mark(seen, finding))
      wait(3s)
    }
    :fares => shorten_window(@admin)
    :reloaded | :taken_back_and_loaded => {
      if change is :taken_back_and_loaded { @admin.send(taking_back(@admin)) }
      wait(3s)
      load_day(@admin, full_day())
    }
    :newcomer => _ = complain(joined("caro"), full_day())
  }

  wait(3s)
}

// Cata confirms it, or undoes that.
fn Scene.toggle_last_tap(self) {
  @tab.click(css(".entry:last-child button:first-child"))
  wait(1s)
}

// Returns whether it saved anything.
fn Scene.press(self, button: Button) -> Bool {
  before = @admin.send(Server.review.one(@id))
  if button is :decline and @tab.count(css("dialog")) == 0 {
    @tab.click("Decline…")
    @tab.type("Reason", "No.")
  }

  if button is :add_tap and @tab.count(css("dialog")) == 0 {
    @tab.click("Add a tap that was left out")
    type_tap(@tab, "Recorded", "12:00", "cable", "3200")
  }

  @tab.click(match button {
    :grant => "Grant $6,000"
    :decline => "Decline complaint"
    :match_records => match_button
    :confirm_all => "Confirm all 4"
    :add_tap => "Save tap"
    :not_found => "Not found: the 07:00 trunk bus"
    :undo => "Undo the 07:00 trunk bus"
  })

  wait(1s)
  @admin.send(Server.review.one(@id)) != before
}

test "a first press is stopped just by the changes that it rests on, and the second works"
    with scenarios, test_tabs {
  set_time_limit(15m)
  (button, change, meanwhile) = (each(Button.all), each(Change.all), each(Meanwhile.all))
  play(() => {
    scene = set_up(button)
    match meanwhile {
      :watching => scene.make(change)
      :signed_out => while_signed_out(scene.tab, "cata", () => scene.make(change))
      :hidden => {
        scene.tab.hide()
        scene.make(change)
        scene.tab.show()
        wait(15s)
      }
      :own_save_brings_it => {
        scene.tab.set_network(:lost_request(100))
        scene.toggle_last_tap()
        scene.make(change)
        scene.tab.set_network(:ok)
        wait(30s)
        scene.toggle_last_tap()
      }
      :own_save_later => {
        scene.make(change)
        scene.tab.hide()  // This only makes the wait cheaper.
        wait(11m)
        scene.tab.show()
        for _ in 0..2 { scene.toggle_last_tap() }
      }
    }

    if is_stopped(button, change) {
      expect not scene.press(button) and scene.tab.has_text(css("body"), "changed since you")
    }

    expect scene.press(button)
  })
}

// ## Other things that could happen to a stop

test "a stop names everything that has changed" with scenarios, test_tabs {
  play(() => {
    scene = set_up(:grant)
    for change in [Change.fares, :newcomer] { scene.make(change) }
    why = press_grant(scene.tab, "$6,000") else ""
    expect why.contains("the fares have changed") and why.contains("other open complaints")
    expect press_grant(scene.tab, "$6,000") is none
  })
}

test "a stop outlasts any break in the clerk's access" with scenarios, test_tabs {
  set_time_limit(3m)
  trouble = each("offline", "server down", "signed out unawares", "disabled", "demoted")
  change = each(Change.nothing, :newcomer)
  play(() => {
    Scene { admin, tab, .. } = set_up(:grant)
    cata_id = id_of(admin, "cata")
    match trouble {
      "offline" => tab.set_network(:offline)
      "server down" => {
        kill()
        wait(2m)
        start([])
      }
      "signed out unawares" => {
        tab.hide()
        signed_in("cata").send(Server.account.change_password("a-password", "a-password"))
        tab.show()
      }
      "disabled" => admin.send(Server.people.set_disabled(cata_id, true))
      else => admin.send(Server.people.set_role(cata_id, :rider))
    }

    wait(15s)
    if change is :newcomer { _ = complain(joined("caro"), full_day()) }
    wait(2m)
    tab.set_network(:ok)
    admin.send(Server.people.set_disabled(cata_id, false))
    admin.send(Server.people.set_role(cata_id, :clerk))
    if trouble is "signed out unawares" | "disabled" {
      for password in ["a-wrong-one", "a-password"] {
        sign_in_by_form(tab, "cata", password)
        wait(1s)
      }
    }

    wait(1m)
    if change is :newcomer { expect press_grant(tab, "$6,000") is not none }
    expect press_grant(tab, "$6,000") is none
  })
}

test "a double press doesn't get past a stop" with scenarios, test_tabs {
  is_mouse = each(true, false)
  play(() => {
    scene = set_up(:grant)
    scene.make(:newcomer)
    if is_mouse {
      scene.tab.double_click("Grant $6,000")
    } else {
      for _ in 0..2 { scene.tab.press_in("Grant $6,000", "enter") }
    }

    expect scene.tab.has_text(css("[role=alert]"), "other open complaints")
    wait(1s)
    scene.tab.press_in("Grant $6,000", "enter")
    expect details_of(scene.admin, scene.id).status is :refunded
  })
}

test "a complaint that came before the Grant button stops it, unless it has gone again"
    with scenarios, test_tabs {
  is_withdrawn = each(false, true)
  play(() => {
    (scene, caro) = (set_up(:confirm_all), joined("caro"))
    caros = complain(caro, full_day())
    wait(3s)
    expect scene.press(:confirm_all)
    if is_withdrawn { caro.send(Server.complaints.withdraw(caros)) }
    wait(3s)
    expect scene.press(:grant) == is_withdrawn
  })
}

test "a button that a colleague's work has brought isn't stopped by that"
    with scenarios, test_tabs {
  button = each(Button.grant, :undo)
  play(() => {
    scene = set_up(:confirm_all)
    confirm_all(scene.admin, scene.id)
    wait(3s)
    expect scene.press(button)
  })
}

test "a finding from the clerk's other tab stops a press in this one" with scenarios, test_tabs {
  play(() => {
    (scene, cata) = (set_up(:match_records), signed_in("cata"))
    cata.send(Server.checks.mark(look_up(cata, scene.id, 0), :not_found))
    wait(3s)
    expect not scene.press(:match_records) and scene.press(:match_records)
  })
}

test "records that now bear a complaint out stop it from being declined" with scenarios, test_tabs {
  play(() => {
    scene = set_up(:decline)
    load_day(scene.admin, morning())
    scene.tab.reload()
    scene.make(:reloaded)
    expect not scene.press(:decline) and scene.tab.has_text(css("dialog"), "records have changed")
    expect scene.press(:decline)
  })
}

test "a rider's changes count while the clerk is signed out, and don't hide new records"
    with scenarios, test_tabs {
  play(() => {
    (admin, cata, ana) = open_desk()
    id = complain(ana, morning())
    load_day(admin, morning())
    tab = cata.open_tab("/desk/{id}")
    while_signed_out(tab, "cata", () => {
      amend_to(ana, id, Report { ..report_of(morning()), card: other_card })
      load_day(admin, full_day())
      amend_to(ana, id, report_of(morning()))
    })

    tab.click(check_button)
    expect is_warned(tab) and tab.is_visible(changed_again)
    tab.click(check_button)
    tab.click(match_button)
    expect tab.texts(css("[role=alert]")).any(it => it.starts_with("This complaint's records have"))
    tab.click(match_button)
    expect press_grant(tab, "$6,000") is none
  })
}

test "opening a complaint afresh is a fresh look" with scenarios, test_tabs {
  play(() => {
    scene = set_up(:grant)
    scene.make(:newcomer)
    scene.tab.click("Desk")
    scene.tab.click(css("a[href='/desk/{scene.id}']"))
    scene.make(:fares)
    why = press_grant(scene.tab, "$6,000") else ""
    expect why.contains("the fares have changed") and not why.contains("other open complaints")
  })
}
