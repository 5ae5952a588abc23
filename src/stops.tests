// What has changed since a clerk looked stops their press, whatever else happens to their page.
// The warning that takes their buttons away is in rider_warning.tests.
import calls { Edit, Seen }
import random
import test_tabs { BrowserTab, css }
import server/scenarios { TestClient, becomes_true, kill, start, wait }
import ../share/entries { Finding }
import ../share/money { Pesos }
import ../share/samples {
  flat_tariff, full_day, morning, other_card, tap_at, trunk, usual_card, zonal,
}
import ./account
import ./checks
import ./complaints
import ./decisions { Case }
import ./fares
import ./helpers {
  amend_to, change_of_day, comparison, complain, confirm_all, details_of, findings, id_of, invited,
  joined, load_day, look_up, make_zonal_transfers_free, match_button, open_desk, outcome_of,
  press_grant, press_match, ready_to_accept, report_of, seen_case, set_fares, settle,
  shorten_window, sign_in_by_form, signed_in, taking_back, type_tap, while_signed_out,
}
import ./main { play }
import ./people
import ./report { Report }
import ./review

// ## Every press, after every change, whatever else has happened

type Button = grant | decline | match_records | confirm_all | add_tap | not_found | undo

// `tap` is the one that :not_found and :undo are for. A colleague changes a tap and changes it
// back.
type Change = nothing | tap | other_tap | fares | reloaded | taken_back_and_loaded | newcomer

table is_stopped(button: Button, change: Change) -> Bool {
  _                   | :tap                                => true
  :not_found or :undo | _                                   => false
  _                   | :other_tap or :fares                => true
  :match_records      | :reloaded or :taken_back_and_loaded => true
  :grant or :decline  | :newcomer                           => true
  _                   | _                                   => false
}

type Meanwhile = watching | signed_out | hidden | own_save_brings_it | own_save_later

// Ana and Beto have listed the full day, which is loaded, and Cata has Ana's complaint open.
data Scene { admin: TestClient, id: Text, tab: BrowserTab }

fn set_up(button: Button) -> Scene {
  (admin, cata, ana) = open_desk()
  (id, _) = (complain(ana, full_day()), complain(joined("beto"), full_day()))
  load_day(admin, full_day())
  if button is :grant | :decline | :add_tap | :undo { confirm_all(cata, id) }
  Scene { admin, id, tab: cata.open_tab("/desk/{id}") }
}

fn Scene.make(self, change: Change) {
  match change {
    :nothing => {}
    :tap | :other_tap => for _ in 0..2 {
      seen = look_up(@admin, @id, if change is :tap { 0 } else { 1 })
      finding = if seen.value.entry.finding is :unchecked { Finding.confirmed } else { :unchecked }
      @admin.send(Server.checks.mark(seen, finding))
      wait(3s)
    }
    :fares => shorten_window(@admin)
    :reloaded | :taken_back_and_loaded => {
      if change is :taken_back_and_loaded { @admin.send(taking_back(@admin)) }
      wait(3s)
      load_day(@admin, full_day())
    }
    :newcomer => _ = complain(joined("caro"), full_day())
  }

  wait(3s)
}

// Cata confirms it, or undoes that.
fn Scene.toggle_last_tap(self) {
  @tab.click(css(".entry:last-child button:first-child"))
  wait(1s)
}

// Returns whether it saved anything.
fn Scene.press(self, button: Button) -> Bool {
  before = @admin.send(Server.review.one(@id))
  if button is :decline and @tab.count(css("dialog")) == 0 {
    @tab.click("Decline…")
    @tab.type("Reason", "No.")
  }

  if button is :add_tap and @tab.count(css("dialog")) == 0 {
    @tab.click("Add a tap that was left out")
    type_tap(@tab, "Recorded", "12:00", "cable", "3200")
  }

  @tab.click(match button {
    :grant => "Grant $6,000"
    :decline => "Decline complaint"
    :match_records => match_button
    :confirm_all => "Confirm all 4"
    :add_tap => "Save tap"
    :not_found => "Not found: the 07:00 trunk bus"
    :undo => "Undo the 07:00 trunk bus"
  })

  wait(1s)
  @admin.send(Server.review.one(@id)) != before
}

test "a first press is stopped just by the changes that it rests on, and the second works"
    with scenarios, test_tabs {
  set_time_limit(15m)
  (button, change, meanwhile) = (each(Button.all), each(Change.all), each(Meanwhile.all))
  play(() => {
    scene = set_up(button)
    match meanwhile {
      :watching => scene.make(change)
      :signed_out => while_signed_out(scene.tab, "cata", () => scene.make(change))
      :hidden => {
        scene.tab.hide()
        scene.make(change)
        scene.tab.show()
        wait(15s)
      }
      :own_save_brings_it => {
        scene.tab.set_network(:lost_request(100))
        scene.toggle_last_tap()
        scene.make(change)
        scene.tab.set_network(:ok)
        wait(30s)
        scene.toggle_last_tap()
      }
      :own_save_later => {
        scene.make(change)
        scene.tab.hide()  // This only makes the wait cheaper.
        wait(11m)
        scene.tab.show()
        for _ in 0..2 { scene.toggle_last_tap() }
      }
    }

    if is_stopped(button, change) {
      expect not scene.press(button) and scene.tab.has_text(css("body"), "changed since you")
    }

    expect scene.press(button)
  })
}

// ## What counts as having looked

test "a new story stops Confirm all, but not one tap's button or the Grant that comes later"
    with scenarios, test_tabs {
  confirms_all = each(true, false)
  play(() => {
    (_, cata, ana) = open_desk(flat_tariff)
    id = complain(ana, morning())
    tab = cata.open_tab("/desk/{id}")
    amend_to(ana, id, Report { ..report_of(morning()), story: "It was raining." })
    expect tab.is_visible("It was raining.") and tab.count(css(".alert")) == 0

    if confirms_all {
      tab.click("Confirm all 2")
      expect tab.is_visible("The rider has changed this complaint since you looked. Read it again.")
      expect findings(cata, id) == "07:00 unchecked, 07:30 unchecked"
      tab.click("Confirm all 2")
      expect findings(cata, id) == "07:00 confirmed, 07:30 confirmed"
      expect press_grant(tab) is none
    } else {
      tab.click("Confirm the 07:00 trunk bus")
      expect findings(cata, id) == "07:00 confirmed, 07:30 unchecked"
    }
  })
}

test "fares that are removed and entered again stop a grant" with scenarios, test_tabs {
  play(() => {
    (admin, cata, ana) = open_desk(flat_tariff)
    id = complain(ana, morning())
    confirm_all(cata, id)
    tab = cata.open_tab("/desk/{id}")
    expect tab.is_visible("Grant $3,000")
    admin.send(Server.fares.remove(Seen.of(admin.send(Server.fares.periods())[0])))
    wait(15s)
    expect tab.texts(css(".verdict h2")) == ["No fares for this day"]
    expect tab.texts(css(".finding")) == ["Confirmed", "Confirmed"]
    expect tab.texts(css(".verdict button")) == ["Decline…"]

    _ = set_fares(flat_tariff)
    wait(15s)
    expect press_grant(tab)
      == "The taps or the fares have changed since you looked. Check the replay again."
    expect press_grant(tab) is none and outcome_of(cata, id) == :refunded(3000)
  })
}

test "a stop names everything that has changed" with scenarios, test_tabs {
  play(() => {
    scene = set_up(:grant)
    for change in [Change.fares, :newcomer] { scene.make(change) }
    why = press_grant(scene.tab, "$6,000") else ""
    expect why.contains("the fares have changed") and why.contains("other open complaints")
    expect press_grant(scene.tab, "$6,000") is none
  })
}

test "a button that a colleague's work has brought isn't stopped by that"
    with scenarios, test_tabs {
  button = each(Button.grant, :undo)
  play(() => {
    scene = set_up(:confirm_all)
    confirm_all(scene.admin, scene.id)
    wait(3s)
    expect scene.press(button)
  })
}

test "a finding from the clerk's other tab stops a press in this one" with scenarios, test_tabs {
  play(() => {
    (scene, cata) = (set_up(:match_records), signed_in("cata"))
    cata.send(Server.checks.mark(look_up(cata, scene.id, 0), :not_found))
    wait(3s)
    expect not scene.press(:match_records) and scene.press(:match_records)
  })
}

test "opening a complaint afresh is a fresh look" with scenarios, test_tabs {
  play(() => {
    scene = set_up(:grant)
    scene.make(:newcomer)
    scene.tab.click("Desk")
    scene.tab.click(css("a[href='/desk/{scene.id}']"))
    scene.make(:fares)
    why = press_grant(scene.tab, "$6,000") else ""
    expect why.contains("the fares have changed") and not why.contains("other open complaints")
  })
}

test "a double press doesn't get past a stop" with scenarios, test_tabs {
  is_mouse = each(true, false)
  play(() => {
    scene = set_up(:grant)
    scene.make(:newcomer)
    if is_mouse {
      scene.tab.double_click("Grant $6,000")
    } else {
      for _ in 0..2 { scene.tab.press_in("Grant $6,000", "enter") }
    }

    expect scene.tab.has_text(css("[role=alert]"), "other open complaints")
    wait(1s)
    scene.tab.press_in("Grant $6,000", "enter")
    expect details_of(scene.admin, scene.id).status is :refunded
  })
}

// ## Breaks in the clerk's access

test "signing in again doesn't get a grant past what changed meanwhile" with scenarios, test_tabs {
  (change, amount, reason) = each(
    ("Beto files", "$3,000", "other open complaints"),
    ("a colleague adds a tap", "$6,000", "taps or the fares have changed"),
    ("nothing", "$3,000", ""),
  )
  play(() => {
    ((admin, cata, ana), beto) = (open_desk(), joined("beto"))
    id = complain(ana, morning())
    tab = cata.open_tab("/desk/{id}")
    tab.click("Confirm all 2")
    while_signed_out(tab, "cata", () => {
      if change == "Beto files" { _ = complain(beto, full_day()) }
      if change == "a colleague adds a tap" {
        admin.send(Server.checks.add_tap(Seen.of(details_of(admin, id)), zonal("08:00")))
      }
    })

    if reason != "" {
      expect press_grant(tab, amount) is some(why) and why.contains(reason)
    }

    expect press_grant(tab, amount) is none and tab.texts(css(".amount")) == [amount]
  })
}

test "signing in again doesn't get a match past records that were replaced"
    with scenarios, test_tabs {
  play(() => {
    (admin, cata, ana) = open_desk()
    id = complain(ana, morning())
    load_day(admin, morning())
    tab = cata.open_tab("/desk/{id}")
    while_signed_out(tab, "cata", () => load_day(admin, full_day()))
    tab.click(match_button)
    expect findings(admin, id) == "07:00 unchecked, 07:30 unchecked"
    expect tab.has_text(css("[role=alert]"), "records have changed since you looked")
    tab.click(match_button)
    expect tab.count(css(".entry")) == 4 and press_grant(tab, "$6,000") is none
  })
}

test "a stop outlasts any break in the clerk's access" with scenarios, test_tabs {
  set_time_limit(3m)
  trouble = each("offline", "server down", "signed out unawares", "disabled", "demoted")
  change = each(Change.nothing, :newcomer)
  play(() => {
    Scene { admin, tab, .. } = set_up(:grant)
    cata_id = id_of(admin, "cata")
    match trouble {
      "offline" => tab.set_network(:offline)
      "server down" => {
        kill()
        wait(2m)
        start([])
      }
      "signed out unawares" => {
        tab.hide()
        signed_in("cata").send(Server.account.change_password("a-password", "a-password"))
        tab.show()
      }
      "disabled" => admin.send(Server.people.set_disabled(cata_id, true))
      else => admin.send(Server.people.set_role(cata_id, :rider))
    }

    wait(15s)
    if change is :newcomer { _ = complain(joined("caro"), full_day()) }
    wait(2m)
    tab.set_network(:ok)
    admin.send(Server.people.set_disabled(cata_id, false))
    admin.send(Server.people.set_role(cata_id, :clerk))
    if trouble is "signed out unawares" | "disabled" {
      for password in ["a-wrong-one", "a-password"] {
        sign_in_by_form(tab, "cata", password)
        wait(1s)
      }
    }

    wait(1m)
    if change is :newcomer { expect press_grant(tab, "$6,000") is not none }
    expect press_grant(tab, "$6,000") is none
  })
}

// ## New records

test "a clerk's first press is stopped if new records came while the page was open"
    with scenarios, test_tabs {
  play(() => {
    (admin, cata, ana) = open_desk()
    id = complain(ana, morning())
    load_day(admin, morning())
    tab = cata.open_tab("/desk/{id}")
    load_day(admin, full_day())
    wait(15s)
    tab.click(match_button)
    expect details_of(cata, id).status is :waiting and tab.has_text(css("body"), "changed")
    tab.click(match_button)
    expect tab.texts(css(".amount")) == ["$6,000"]
  })
}

test "records that now bear a complaint out stop it from being declined" with scenarios, test_tabs {
  play(() => {
    scene = set_up(:decline)
    load_day(scene.admin, morning())
    scene.tab.reload()
    scene.make(:reloaded)
    expect not scene.press(:decline) and scene.tab.has_text(css("dialog"), "records have changed")
    expect scene.press(:decline)
  })
}

test "a Decline that's stopped for new records counts as a look at the other complaints too"
    with scenarios, test_tabs {
  button = each(Button.decline, :grant)
  play(() => {
    scene = set_up(:decline)
    scene.make(:newcomer)
    load_day(scene.admin, full_day() + [trunk("21:00")])
    wait(3s)
    expect not scene.press(:decline) and scene.tab.has_text(css("dialog"), "records have changed")
    scene.tab.click("Cancel")
    expect not scene.press(:match_records) and scene.press(:match_records)
    expect scene.press(button) == (button is :decline)
  })
}

test "a take-back doesn't stop a grant that was already on the screen" with scenarios {
  play(() => {
    (admin, cata, ana) = open_desk()
    id = complain(ana, morning())
    load_day(admin, full_day())
    press_match(cata, id)
    grant = Server.decisions.accept(seen_case(cata, id), "")
    admin.send(taking_back(admin))
    cata.send(grant)
    expect details_of(cata, id).answer?.outcome == :refunded(6000)
  })
}

// ## Other complaints about the card's day

test "a clerk whose grant is overtaken is told that the day has been refunded"
    with scenarios, test_tabs {
  play(() => {
    (sara, cata, ana) = open_desk()
    (anas, betos) = (complain(ana, morning()), complain(joined("beto"), morning()))
    confirm_all(sara, betos)
    tab = cata.open_tab("/desk/{betos}")
    expect tab.has_text(css(".verdict"), "Another open complaint")
    expect tab.texts(css(".related a")) == [anas]

    tab.set_network(:late_request(2s))
    tab.click("Grant $3,000")
    _ = settle(sara, anas)
    expect becomes_true(
      10s,
      () => tab.has_text(css("body"), "has been refunded under another complaint"),
    )
    tab.set_network(:ok)
    wait(10s)
    tab.click("Close with no refund")
    expect tab.texts(css(".badge")) == ["Already refunded", "Refunded"]
  })
}

test "a first press grants a refund just when no other complaint has come to wait for that day"
    with scenarios, test_tabs {
  set_time_limit(2m)
  same = report_of(morning())
  reports = [same, report_of(morning(), "2026-03-03"), Report { ..same, card: other_card }]
  (filed, amended, is_withdrawn) = (each(reports), each(reports), each(false, true))
  has_reached_page = each(false, true)
  play(() => {
    (sara, beto) = (set_fares(), joined("beto"))
    id = complain(joined("ana"), morning())
    confirm_all(sara, id)
    desk = sara.open_tab("/desk/{id}")
    if not has_reached_page {
      desk.set_network(:late_request(2s))
      desk.click("Grant $3,000")
    }

    other_id = beto.send(Server.complaints.file(filed))
    _ = beto.send(Server.complaints.amend(other_id, Edit.of(filed, amended)))
    if is_withdrawn { beto.send(Server.complaints.withdraw(other_id)) }
    wait(15s)
    if has_reached_page { desk.click("Grant $3,000") }

    is_waiting = amended == same and not is_withdrawn
    expect (details_of(sara, id).status is :refunded) == not is_waiting
    if is_waiting {
      expect desk.has_text(css(".verdict"), "Another open complaint")
      desk.click("Grant $3,000")
      wait(15s)
      expect details_of(sara, id).status is :refunded
    }
  })
}

test "a first press doesn't shut out a complaint that has come or changed, if others were open too"
    with scenarios, test_tabs {
  set_time_limit(2m)
  (change, is_stopped) = each(
    ("Caro files", true),
    ("Beto withdraws and Caro files", true),
    ("Beto lists the full day", true),
    ("Caro changes to this card", true),
    ("Beto changes his story", false),
    ("Caro files about another card", false),
  )
  play(() => {
    ((_, cata, ana), beto, caro) = (open_desk(), joined("beto"), joined("caro"))
    (id, betos) = (complain(ana, morning()), complain(beto, morning()))
    tab = cata.open_tab("/desk/{id}")
    tab.click("Confirm all 2")
    fuller = report_of(full_day())
    if change.starts_with("Beto withdraws") { beto.send(Server.complaints.withdraw(betos)) }
    wait(15s)
    match change {
      "Beto lists the full day" => amend_to(beto, betos, fuller)
      "Beto changes his story" =>
        amend_to(beto, betos, Report { ..report_of(morning()), story: "Oh." })
      "Caro changes to this card" =>
        amend_to(caro, complain(caro, full_day(), card: other_card), fuller)
      "Caro files about another card" => _ = complain(caro, full_day(), card: other_card)
      else => _ = complain(caro, full_day())
    }

    wait(15s)
    if is_stopped {
      expect press_grant(tab) is some(why) and why.contains("other open complaints")
      expect details_of(cata, id).answer is none
    }

    expect press_grant(tab) is none and details_of(cata, id).answer?.outcome == :refunded(3000)
  })
}

test "another complaint that's withdrawn stays listed, and neither cautions nor stops a grant"
    with scenarios, test_tabs {
  play(() => {
    ((_, cata, ana), beto) = (open_desk(flat_tariff), joined("beto"))
    (id, betos) = (complain(ana, morning()), complain(beto, full_day()))
    confirm_all(cata, id)
    tab = cata.open_tab("/desk/{id}")
    expect tab.has_text(css(".verdict .alert"), "Another open complaint is about this card's day.")
    expect tab.is_visible("Same card, same day")
    expect tab.texts(css(".related a, .related .badge")) == [betos, "Waiting"]

    beto.send(Server.complaints.withdraw(betos))
    wait(15s)
    expect tab.count(css(".verdict .alert")) == 0
    expect tab.texts(css(".related a, .related .badge")) == [betos, "Withdrawn"]
    expect press_grant(tab) is none
  })
}

test "a complaint that came before the Grant button stops it, unless it has gone again"
    with scenarios, test_tabs {
  is_withdrawn = each(false, true)
  play(() => {
    (scene, caro) = (set_up(:confirm_all), joined("caro"))
    caros = complain(caro, full_day())
    wait(3s)
    expect scene.press(:confirm_all)
    if is_withdrawn { caro.send(Server.complaints.withdraw(caros)) }
    wait(3s)
    expect scene.press(:grant) == is_withdrawn
  })
}

type CrowdStep = move | relist | retell | withdraw | confirm | add_tap | correct | decline

// Another rider's complaint. It's news if it has come or changed since the clerk looked.
data Other { id: Text, rider: Int, report: Report, is_checked: Bool = false, is_news: Bool = true }

// One day's other complaints, and who changes them.
type Crowd {
  rng: random.Rng,
  date: Text,
  riders: List<TestClient>,
  colleague: TestClient,
  open: List<Other> = [],
}

fn Crowd.change_something(edit self) {
  (change, rider) = (CrowdStep.all[@rng.below(CrowdStep.all.size)], @rng.below(@riders.size))
  at = @open.find_where(it => it.rider == rider) else {
    report = report_of(morning(), @date, if @rng.below(4) == 0 { other_card } else { usual_card })
    @open.push(Other { id: @riders[rider].send(Server.complaints.file(report)), rider, report })
    return
  }

  Other { id, report, is_checked, .. } = copy @open[at]
  match change {
    :move | :relist | :retell if not is_checked => {
      edit changed = @open[at].report
      if change is :move {
        changed.card = if report.card == usual_card { other_card } else { usual_card }
      }

      if change is :relist {
        changed.taps = report_of(if report.taps.size == 2 { full_day() } else { morning() }).taps
      }

      if change is :retell { changed.story = "{report.story}!" }
      _ = @riders[rider].send(Server.complaints.amend(id, Edit.of(report, changed)))
      if change is not :retell { @open[at].is_news = true }
    }
    :withdraw | :decline => {
      if change is :withdraw {
        @riders[rider].send(Server.complaints.withdraw(id))
      } else {
        @colleague.send(Server.decisions.decline(seen_case(@colleague, id), "No."))
      }

      _ = @open.remove(at)
    }
    :confirm | :add_tap | :correct => {
      confirm_all(@colleague, id)
      tap = tap_at("23:00", :cable, Pesos(1 + @rng.below(100_000)))
      if change is :add_tap {
        @colleague.send(Server.checks.add_tap(Seen.of(details_of(@colleague, id)), tap))
      }

      if change is :correct {
        @colleague.send(Server.checks.mark(look_up(@colleague, id, 0), :corrected(tap)))
      }

      @open[at].is_checked = true
      if change is not :confirm { @open[at].is_news = true }
    }
    else => {}
  }
}

test "a grant is refused just when an open complaint about its day has come or changed since" (
  seed: u16,
) with scenarios {
  set_time_limit(2m)
  play(() => {
    (admin, cata, ana) = open_desk()
    riders = ["beto", "caro", "dario"].map(name => joined(name))
    var crowd = Crowd { rng: random.new(seed), date: "", riders, colleague: admin }
    for round in 10..16 {
      (crowd.date, crowd.open) = ("2026-03-{round}", [])
      id = complain(ana, morning(), crowd.date)
      confirm_all(cata, id)
      for _ in 0..crowd.rng.below(8) { crowd.change_something() }
      grant = Server.decisions.accept(seen_case(cata, id), "")
      for edit other in crowd.open { other.is_news = false }
      for _ in 0..=crowd.rng.below(3) { crowd.change_something() }

      if crowd.open.any(it => it.is_news and it.report.card == usual_card) {
        expect cata.send(grant) fails e and e.message.contains("other open complaints")
        expect settle(cata, id) == :refunded(3000)
      } else {
        cata.send(grant)
      }
    }
  })
}

// ## The server refuses what the page hasn't had yet

test "a clerk whose screen is out of date doesn't undo another's finding" with scenarios {
  play(() => {
    (cata, sara) = (invited("cata", :clerk).0, signed_in("admin"))
    id = complain(joined("ana"), morning())
    (first_tap, whole) = (look_up(cata, id, 0), Seen.of(details_of(cata, id)))
    sara.send(Server.checks.mark(first_tap, :not_found))
    expect cata.send(Server.checks.mark(first_tap, :confirmed)) fails e
      and e.code == "changed_elsewhere"
    expect cata.send(Server.checks.confirm_unchecked(whole)) fails e
      and e.code == "changed_elsewhere"
  })
}

test "a tap isn't confirmed if the rider has swapped the day under the clerk" with scenarios {
  play(() => {
    (clerk, ana) = (set_fares(), joined("ana"))
    id = complain(ana, morning())
    seen = look_up(clerk, id, 0)
    _ = ana.send(Server.complaints.amend(id, change_of_day()))
    expect clerk.send(Server.checks.mark(seen, :confirmed)) fails e
      and e.code == "changed_elsewhere"
  })
}

test "nothing is matched if the complaint or its records changed since the clerk looked"
    with scenarios {
  change = each("card", "finding", "records")
  play(() => {
    (admin, cata, ana) = open_desk()
    id = complain(ana, morning())
    for card in [usual_card, other_card] { load_day(admin, morning(), card: card) }
    seen = comparison(cata, id)
    if change == "card" {
      (was, moved) = (report_of(morning()), report_of(morning(), card: other_card))
      _ = ana.send(Server.complaints.amend(id, Edit.of(was, moved)))
    }

    if change == "finding" {
      admin.send(Server.checks.mark(look_up(admin, id, 0), :not_found))
    }

    if change == "records" { load_day(admin, full_day()) }
    before = cata.send(Server.review.one(id))
    expect cata.send(Server.checks.match_records(seen)) fails e and e.code == "changed_elsewhere"
    expect cata.send(Server.review.one(id)) == before
  })
}

test "a clerk can't choose the amount, or grant one that has changed since they looked"
    with scenarios {
  play(() => {
    (clerk, id) = (set_fares(), complain(joined("ana"), morning()))
    grant = ready_to_accept(clerk, id)
    forged = Case { ..seen_case(clerk, id).value, proposal: :close(:refunded(90_000)) }
    expect clerk.send(Server.decisions.accept(Seen.of(forged), "")) fails e
      and e.code == "changed_elsewhere"
    make_zonal_transfers_free(clerk)
    expect clerk.send(grant) fails e and e.message.contains("the fares have changed")
    expect settle(clerk, id) == :refunded(3200)
  })
}

test "a refund isn't granted by a clerk who hasn't been warned of another open complaint"
    with scenarios {
  play(() => {
    (clerk, id) = (set_fares(), complain(joined("ana"), morning()))
    grant = ready_to_accept(clerk, id)
    fuller = complain(joined("beto"), morning() + [tap_at("08:00", :cable, 3500)])
    expect clerk.send(grant) fails e and e.message.contains("other open complaints")
    expect settle(clerk, fuller) == :refunded(6000)
  })
}

test "a complaint isn't declined if it has changed since the clerk looked" with scenarios {
  play(() => {
    (clerk, ana) = (set_fares(), joined("ana"))
    id = complain(ana, morning())
    seen = seen_case(clerk, id)
    _ = ana.send(Server.complaints.amend(id, change_of_day()))
    expect clerk.send(Server.decisions.decline(seen, "That's the wrong day.")) fails e
      and e.code == "changed_elsewhere"
  })
}
