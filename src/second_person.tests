// A refund of over $20,000 takes a second person. state.tests breaks the store's own rule for that.
import calls { Seen }
import tasks
import test_tabs { css }
import server/scenarios { TestClient, kill, start, wait }
import ../share/entries { Finding }
import ../share/samples { flat_tariff, large_tap, morning, other_card, trunk, zonal }
import ./checks
import ./decisions
import ./helpers {
  complain, confirm_all, details_of, invited, joined, lines_of, load_day, loading, look_up,
  open_desk, outcome_of, press_grant, press_match, seen_case, set_fares, settle, taking_back,
  wanted,
}
import ./main { play }
import ./refunds

const second_person_notice = "A refund over $20,000 needs a second person"

// ## What staff see

test "a clerk grants $20,000 alone, and a colleague grants a peso more" with scenarios, test_tabs {
  play(() => {
    ((_, cata, ana), dario) = (open_desk(), invited("dario", :clerk).0)
    tab = cata.open_tab("/desk/{complain(ana, [trunk("07:00", 23_200)], "2026-03-03")}")
    tab.click("Confirm the 07:00 trunk bus")
    expect not tab.is_visible(second_person_notice)
    tab.click("Grant $20,000")

    id = complain(ana, [trunk("07:00", 23_201)])
    tab.visit("/desk/{id}")
    tab.click("Confirm the 07:00 trunk bus")
    expect tab.is_visible(second_person_notice)
      and tab.texts(css(".verdict button")) == ["Decline…"]
    expect cata.send(Server.decisions.accept(seen_case(cata, id), "")) fails e
      and e.message == second_person_notice
    expect not ana.open_tab("/complaints/{id}").screen().contains("second person")

    dario.open_tab("/desk/{id}").click("Grant $20,001")
    expect cata.send(Server.refunds.in_month(none)).refunds.map(it => (it.amount, it.granted_by))
      == [(20_001, "dario"), (20_000, "cata")]
  })
}

test "a clerk who can't grant a large refund can still decline it" with scenarios, test_tabs {
  play(() => {
    id = complain(joined("ana"), [large_tap()])
    tab = set_fares().open_tab("/desk/{id}")
    tab.click("Confirm the 07:00 trunk bus")
    tab.click("Decline…")
    tab.type("Reason", "That card was reported stolen.")
    tab.click("Decline complaint")
    expect tab.texts(css(".badge")) == ["Declined"]
  })
}

test "the open list marks just the proposed refunds of over $20,000" with scenarios, test_tabs {
  play(() => {
    (clerk, ana) = (set_fares(), joined("ana"))
    large = [trunk("07:00", 23_201)]
    marked = complain(ana, large, "2026-02-01")
    confirm_all(clerk, marked)
    confirm_all(clerk, complain(ana, [trunk("07:00", 23_200)], "2026-02-02"))
    _ = complain(ana, large, "2026-02-03")

    tab = clerk.open_tab("/desk")
    expect tab.texts(css("tbody .badge"))
      == ["Being checked", "Needs a second person", "Being checked", "Waiting"]
    clerk.send(Server.decisions.decline(seen_case(clerk, marked), "No."))
    tab.click("Closed")
    expect tab.texts(css("tbody .badge")) == ["Declined"]
  })
}

test "a supervisor who loaded the day of their own complaint is only told that it's their own"
    with scenarios, test_tabs {
  play(() => {
    (admin, cata, _) = open_desk()
    id = complain(admin, [large_tap()])
    load_day(admin, [large_tap()])
    confirm_all(cata, id)
    expect admin.open_tab("/desk/{id}").texts(css(".verdict .alert"))
      == ["This complaint is your own, so a colleague has to handle it."]
    expect settle(admin, id) fails e and e.kind is :forbidden
  })
}

// ## Whoever made a finding

fn try_to_grant(clerk: TestClient, id: Str) -> Int {
  clerk.post_call(Server.decisions.accept(seen_case(clerk, id), "")).status()
}

test "one clerk can't confirm taps worth millions and grant them too" with scenarios {
  play(() => {
    (supervisor, clerk) = (set_fares(), invited("cata", each(:clerk, :supervisor)).0)
    id = complain(joined("ana"), List.filled(30, trunk("06:00", 100_000)))
    expect settle(clerk, id) fails e and e.kind is :forbidden
    expect settle(supervisor, id) == :refunded(2_996_800)
  })
}

test "two clerks who each made a finding can't grant, until one has made them all" with scenarios {
  play(() => {
    ((_, cata, ana), dario) = (open_desk(), invited("dario", :clerk).0)
    id = complain(ana, [large_tap(), zonal("07:30")])
    cata.send(Server.checks.mark(look_up(cata, id, 0), :confirmed))
    dario.send(Server.checks.mark(look_up(dario, id, 1), :confirmed))
    expect try_to_grant(cata, id) == 403 and try_to_grant(dario, id) == 403

    dario.send(Server.checks.mark(look_up(dario, id, 0), :unchecked))
    dario.send(Server.checks.mark(look_up(dario, id, 0), :confirmed))
    expect try_to_grant(dario, id) == 403 and try_to_grant(cata, id) == 200
    expect outcome_of(cata, id) == some(:refunded(31_800))
  })
}

test "any kind of finding bars a large grant, unless it has been undone" with scenarios {
  evening = trunk("18:00")
  finding: Finding? =
    each(some(:confirmed), some(:corrected(trunk("18:05"))), some(:not_found), none)
  is_undone = each(false, true)
  play(() => {
    (sara, cata, ana) = open_desk()
    id = complain(ana, [large_tap(), evening])
    sara.send(Server.checks.mark(look_up(sara, id, 0), :confirmed))
    if finding is some(found) {
      cata.send(Server.checks.mark(look_up(cata, id, 1), found))
    } else {
      cata.send(Server.checks.add_tap(Seen.of(details_of(cata, id)), trunk("12:00")))
    }

    if is_undone {
      cata.send(Server.checks.mark(look_up(cata, id, 1), :unchecked))
    }

    confirm_all(sara, id)
    expect try_to_grant(cata, id) == if is_undone { 200 } else { 403 }
  })
}

test "every finding belongs to whoever matched last, even one that didn't change" with scenarios {
  play(() => {
    (admin, cata, ana) = open_desk()
    (dario, large) = (invited("dario", :clerk).0, [large_tap()])
    id = complain(ana, large)
    load_day(admin, large)
    confirm_all(cata, id)
    press_match(dario, id)
    expect settle(dario, id) fails e and e.kind is :forbidden
    expect settle(cata, id) == :refunded(28_800)
  })
}

test "a large grant races a finding by the same clerk, and just one of them is saved"
    with scenarios {
  play(() => {
    (sara, cata, ana) = open_desk()
    id = complain(ana, [large_tap()])
    confirm_all(sara, id)

    // Confirming it afresh leaves the complaint looking just as it did.
    racing = [
      Server.decisions.accept(seen_case(cata, id), ""),
      Server.checks.mark(look_up(cata, id, 0), :confirmed),
    ]
    statuses = simulate(only: [], () => tasks.map_index(2, i => cata.post_call(racing[i]).status()))
    expect statuses == [200, 400] or statuses == [403, 200]
    expect (outcome_of(sara, id) is not none) == (statuses[0] == 200)
  })
}

// ## Whoever loaded the records

test "whoever loaded the records grants $20,000, and not a peso more" with scenarios, test_tabs {
  play(() => {
    (admin, cata, ana) = open_desk()
    (small, large) = ([trunk("07:00", 23_200)], [trunk("07:00", 23_201)])
    ids = [complain(ana, small), complain(ana, large, card: other_card)]
    admin.send(loading(lines_of(small) + lines_of(large, card: other_card)))
    for id in ids { confirm_all(cata, id) }
    expect settle(admin, ids[0]) == :refunded(20_000)

    expect admin.open_tab("/desk/{ids[1]}").is_visible(second_person_notice)
    expect settle(admin, ids[1]) fails e and e.message == second_person_notice
    load_day(invited("sara", :supervisor).0, large, card: other_card)
    expect settle(admin, ids[1]) == :refunded(20_001)
  })
}

test "neither the loader nor the matcher grants a large refund" with scenarios {
  play(() => {
    ((admin, cata, ana), large) = (open_desk(), [large_tap()])
    id = complain(ana, large)
    load_day(admin, large)
    press_match(cata, id)
    for person in [admin, cata] { expect settle(person, id) fails e and e.kind is :forbidden }
    expect settle(invited("dario", :clerk).0, id) == :refunded(28_800)
  })
}

// ## Whoever has ever loaded the day, while it has no records

test "taking back their load doesn't let a supervisor grant a large refund that rests on it"
    with scenarios, test_tabs {
  (is_matched, way_out) = (each(true, false), each("colleague", "loaded again"))
  play(() => {
    ((admin, cata, ana), sara) = (open_desk(), invited("sara", :supervisor).0)
    id = complain(ana, [large_tap()])
    load_day(admin, [large_tap()])
    if is_matched { press_match(cata, id) } else { confirm_all(cata, id) }
    admin.send(taking_back(admin))
    expect admin.open_tab("/desk/{id}").is_visible(second_person_notice)
    expect settle(admin, id) fails e and e.message == second_person_notice

    cata.send(Server.checks.mark(look_up(cata, id, 0), :unchecked))
    confirm_all(cata, id)
    expect settle(admin, id) fails e and e.message == second_person_notice

    if way_out == "loaded again" { load_day(sara, [large_tap()]) }
    expect settle(if way_out == "colleague" { sara } else { admin }, id) == :refunded(28_800)
  })
}

test "a loader can't grant a large refund once a file that replaced theirs is taken back"
    with scenarios {
  is_own = each(true, false)
  play(() => {
    (admin, cata, ana) = open_desk()
    id = complain(ana, [large_tap()])
    load_day(admin, [large_tap()])
    press_match(cata, id)
    load_day(if is_own { copy admin } else { invited("sara", :supervisor).0 }, morning())
    admin.send(taking_back(admin))
    expect settle(admin, id) fails e and e.message == second_person_notice
  })
}

test "a loader can't grant a large refund that a clerk was copying as they took their load back"
    with scenarios, test_tabs {
  play(() => {
    ((admin, cata, ana), sofia) = (open_desk(), invited("sofia", :supervisor).0)
    id = complain(ana, morning()[..1])
    load_day(admin, [large_tap()], card: other_card)
    load_day(sofia, [large_tap()])
    tab = cata.open_tab("/desk/{id}")
    tab.click("Correct the 07:00 trunk bus")
    tab.type("Recorded amount", "32000")
    sofia.send(taking_back(sofia))
    wait(15s)
    tab.click("Save tap")
    expect tab.texts(css(".amount")) == ["$28,800"]
    expect sofia.open_tab("/desk/{id}").is_visible(second_person_notice)
    expect settle(sofia, id) fails e and e.message == second_person_notice

    for finding in [Finding.unchecked, :corrected(large_tap())] {
      cata.send(Server.checks.mark(look_up(cata, id, 0), finding))
    }

    kill()
    start([])
    expect settle(sofia, id) fails e and e.message == second_person_notice
    expect settle(admin, id) == :refunded(28_800)
  })
}

test "a loader can't grant a large refund once its own rider's load has replaced theirs"
    with scenarios, test_tabs {
  play(() => {
    ((admin, cata, _), sofia) = (open_desk(flat_tariff), invited("sofia", :supervisor).0)
    id = complain(sofia, [large_tap()])
    load_day(admin, [large_tap()])
    confirm_all(cata, id)
    desk = cata.open_tab("/desk")
    expect desk.is_visible("Has records") and wanted(cata) == ["Card,Day"]

    load_day(sofia, [large_tap()])
    wait(15s)
    expect not desk.is_visible("Has records")
    expect wanted(cata) == ["Card,Day", "1010 0001 2345 6789,2026-03-04"]
    tab = admin.open_tab("/desk/{id}")
    expect tab.is_visible(second_person_notice) and not tab.screen().contains("taken back")
    expect press_grant(invited("dario", :clerk).0.open_tab("/desk/{id}"), "$28,800") is none
    expect outcome_of(cata, id) == :refunded(28_800)
  })
}

test "whoever loaded a day can still grant $20,000 for it" with scenarios {
  play(() => {
    (admin, cata, ana) = open_desk()
    id = complain(ana, morning()[..1])
    load_day(admin, [large_tap()])
    admin.send(taking_back(admin))
    cata.send(Server.checks.mark(look_up(cata, id, 0), :corrected(trunk("07:00", 23_200))))
    expect settle(admin, id) == :refunded(20_000)
  })
}

test "a load counts against a finding that was made before it, until a colleague loads the day"
    with scenarios {
  is_taken_back_too = each(false, true)
  play(() => {
    ((admin, cata, ana), sofia) = (open_desk(), invited("sofia", :supervisor).0)
    id = complain(ana, [large_tap()])
    confirm_all(cata, id)
    load_day(sofia, morning())
    sofia.send(taking_back(sofia))
    expect settle(sofia, id) fails e and e.message == second_person_notice

    load_day(admin, [large_tap()])
    if is_taken_back_too {
      admin.send(taking_back(admin))
      expect settle(sofia, id) fails e and e.message == second_person_notice
    }

    expect settle(admin, id) fails e and e.message == second_person_notice
    granter = if is_taken_back_too { invited("dario", :clerk).0 } else { sofia }
    expect settle(granter, id) == :refunded(28_800)
  })
}
