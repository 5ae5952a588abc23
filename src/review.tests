// A clerk checks and decides a complaint on the page.
import test_tabs { css }
import server/scenarios { becomes_true, wait }
import ../share/samples { flat_tariff, morning, tap_at, trunk, zonal }
import ./helpers { complain, invited, joined, open_desk, set_fares, settle, type_tap }
import ./main { play }

test "the replay follows the records, and not the rider's account" with scenarios, test_tabs {
  play(() => {
    (_, cata, ana) = open_desk()
    id = complain(ana, morning() + [tap_at("08:00", :cable, 3500)])
    tab = cata.open_tab("/desk/{id}")
    expect tab.is_visible("0 of 3 checked") and tab.is_visible("There are no taps to replay.")
    expect tab.is_visible("1010 0001 2345 6789") and tab.is_visible("Wednesday, March 4, 2026")

    tab.click("Confirm the 07:00 trunk bus")
    tab.click("Not found: the 08:00 cable car")
    expect tab.is_visible("2 of 3 checked")
    tab.click("Correct the 07:30 zonal bus")
    tab.click("Save tap")
    expect tab.has_text(css("dialog"), "confirm it instead")
    tab.type("Recorded amount", "1200")
    tab.click("Save tap")
    expect tab.texts(css(".finding")) == ["Confirmed", "Corrected", "Not in the records"]
    expect tab.texts(css(".charged-tap:not(.struck)"))
      == ["07:00 Trunk bus $3,200", "07:30 Zonal bus $1,200"]
    expect tab.texts(css(".totals dd")) == ["$4,400", "$3,400", "$1,000"]
    expect tab.texts(css(".history p")) == [
      "cata confirmed the 07:00 trunk bus",
      "cata couldn't find the 08:00 cable car",
      "cata corrected the 07:30 zonal bus",
    ]
  })
}

test "a clerk pastes a correction with a no-break space" with scenarios, test_tabs {
  play(() => {
    id = complain(joined("ana"), [zonal("07:30", 9000)])
    tab = set_fares().open_tab("/desk/{id}")
    tab.click("Correct the 07:30 zonal bus")
    tab.type("Recorded amount", "$\u{a0}3.200")
    tab.click("Save tap")
    expect tab.texts(css(".charged-tap:not(.struck)")) == ["07:30 Zonal bus $3,200"]
  })
}

test "an earlier tap that the rider left out moves the window" with scenarios, test_tabs {
  play(() => {
    id = complain(joined("ana"), [trunk("07:00"), zonal("07:30", 2900)])
    tab = set_fares().open_tab("/desk/{id}")
    tab.click("Confirm all 2")
    tab.click("Add a tap that was left out")
    type_tap(tab, "Recorded", "05:30", "feeder", "1000")
    tab.click("Save tap")
    expect tab.texts(css(".wrong .clock")) == ["07:00"]
    expect tab.texts(css(".finding")) == ["Added from the records", "Confirmed", "Confirmed"]

    tab.click("Undo the 05:30 feeder bus")
    expect tab.texts(css(".wrong .clock")) == ["07:30"] and tab.is_visible("2 of 2 checked")
    tab.click("Undo the 07:00 trunk bus")
    expect tab.texts(css(".finding")) == ["Not checked", "Confirmed"]
  })
}

test "an undone check stays in the history, and the rider still can't change the complaint"
    with scenarios, test_tabs {
  play(() => {
    (_, cata, ana) = open_desk(flat_tariff)
    id = complain(ana, morning())
    desk = cata.open_tab("/desk/{id}")
    desk.click("Confirm the 07:00 trunk bus")
    desk.click("Undo the 07:00 trunk bus")
    expect desk.texts(css(".history p"))
      == ["cata confirmed the 07:00 trunk bus", "cata undid the check of the 07:00 trunk bus"]

    phone = ana.open_tab("/complaints/{id}")
    expect phone.texts(css(".badge")) == ["Being checked"]
    expect phone.is_visible("0 of 2 taps checked")
    expect phone.is_visible("Withdraw…") and not phone.is_visible("Change")
  })
}

test "a clerk gets no buttons on their own complaint, and a rider gets no desk"
    with scenarios, test_tabs {
  play(() => {
    (cata, ana) = (invited("cata", :clerk).0, joined("ana"))
    tab = cata.open_tab("/desk/{complain(cata, morning())}")
    expect tab.count(css(".entry")) == 2 and tab.count(css("main button")) == 0
    expect ana.send(Server.review.one(complain(ana, morning()))) fails e and e.kind is :forbidden
  })
}

test "a clerk grants the proposed refund while the rider watches" with scenarios, test_tabs {
  play(() => {
    (_, cata, ana) = open_desk()
    id = complain(ana, morning() + [tap_at("08:00", :cable, 3500)])
    (desk, phone) = (cata.open_tab("/desk/{id}"), ana.open_tab("/complaints/{id}"))
    desk.click("Not found: the 08:00 cable car")
    expect desk.is_visible("2 taps to check")
    expect becomes_true(15s, () => phone.is_visible("1 of 3 taps checked"))
    expect phone.texts(css(".totals dd")) == ["$6,400", "$3,400", "$3,000"]

    desk.click("Confirm all 2")
    expect desk.texts(css(".amount")) == ["$3,000"] and desk.count(css(".verdict .alert")) == 0
    desk.type("Note to the rider (optional)", "Sorry about that.")
    desk.set_network(each(:ok, :lost_reply(1)))
    desk.click("Grant $3,000")
    wait(45s)
    expect desk.is_visible("Closed on Mar 1, 2027 by cata")
      and desk.count(css(".entry button")) == 0
    expect phone.texts(css(".amount")) == ["$3,000"] and phone.is_visible("Sorry about that.")
    expect phone.texts(css(".wrong .clock")) == ["07:30"]
    phone.click("My complaints")
    expect phone.texts(css(".ticket .figure")) == ["$3,000"]
  })
}

test "a clerk is warned before refunding a day that isn't over" with scenarios, test_tabs {
  play(() => {
    id = complain(joined("ana"), [trunk("04:00", 6400)], "2027-03-01")
    tab = set_fares().open_tab("/desk/{id}")
    tab.click("Confirm the 04:00 trunk bus")
    expect tab.has_text(css(".verdict"), "This day isn't over.")
    tab.click("Undo the 04:00 trunk bus")
    tab.click("Not found: the 04:00 trunk bus")
    tab.click("Close with no refund")
    expect tab.texts(css(".badge")) == ["Not in the records"]
  })
}

test "declining takes a reason, which the rider reads" with scenarios, test_tabs {
  play(() => {
    ana = joined("ana")
    id = complain(ana, morning())
    desk = set_fares().open_tab("/desk/{id}")
    desk.click("Decline…")
    desk.click("Decline complaint")
    expect desk.is_visible("Tell the rider why.")
    desk.type("Reason", "That card was reported stolen.")
    desk.click("Decline complaint")
    phone = ana.open_tab("/complaints/{id}")
    expect phone.is_visible("That card was reported stolen.") and phone.count(css(".replay")) == 0
  })
}

test "after a decision, a clerk goes on to the oldest complaint that isn't theirs"
    with scenarios, test_tabs {
  play(() => {
    clerk = set_fares()
    _ = complain(clerk, morning())
    ids = ["ana", "beto", "ciro"].map(name => complain(joined(name), morning()))
    _ = settle(clerk, ids[0])
    tab = clerk.open_tab("/desk/{ids[0]}")
    tab.click("Next complaint")
    expect tab.address() == "/desk/{ids[1]}"
  })
}
