// Loading the operator's records, and holding a complaint's outcome to them. test/largest_file.sh
// loads the largest file.
import test_tabs { css }
import server/scenarios { TestClient, anonymous, kill, start, wait }
import ../share/samples {
  evening, flat_tariff, full_day, large_tap, morning, other_card, trunk, zonal,
}
import ./checks
import ./decisions
import ./helpers {
  after_matching, comparison, complain, confirm_all, details_of, differing, findings, invited,
  joined, lines_of, load_day, loading, loading_file, look_up, marks, match_button, open_desk,
  press_match, recorded, seen_case, settle, signed_in, wanted, with_heading,
}
import ./main { play }
import ./refunds
import ./review

// ## Loading

fn listed_loads(staff: TestClient) -> List<(Text, Int, Int)> {
  staff.send(Server.records.loads()).map(it => (it.loaded_by, it.days, it.taps))
}

test "each load is listed with its counts, even after a restart" with scenarios {
  play(() => {
    (admin, sara) = (signed_in("admin"), invited("sara", :supervisor).0)
    others = lines_of(morning(), card: other_card) + lines_of(morning(), "2026-03-05")
    admin.send(loading(lines_of(evening()) + others + lines_of(morning())))
    load_day(sara, morning())
    kill()
    start([])
    expect listed_loads(invited("cata", :clerk).0) == [("sara", 1, 2), ("Admin", 3, 8)]
  })
}

test "a day can be loaded from midnight in Bogotá" with scenarios {
  play(() => {
    admin = signed_in("admin")
    wait(19h + 55m)
    expect load_day(admin, morning(), "2027-03-01") fails e
      and e.message == "Nothing was loaded. Line 2: 2027-03-01 isn't over in Bogotá."
    wait(5m)
    load_day(admin, morning(), "2027-03-01")
    expect listed_loads(admin) == [("Admin", 1, 2)]
  })
}

test "a file with a bad line loads nothing" with scenarios {
  play(() => {
    (admin, cata, ana) = open_desk()
    id = complain(ana, morning())
    load_day(admin, evening())
    good = lines_of([trunk("07:00")])
    bad = good + good.replace("6789", "678") + good + good.replace("trunk", "metro")
    expect admin.send(loading(bad)) fails e
      and e.message == "Nothing was loaded. Line 3: the card must have 16 digits."
    for line in [good.replace("2026-03-04", "2027-03-01"), good.replace("07:00", "24:00")] {
      expect admin.send(loading(good + line)) fails e and e.message.contains("Line 3: ")
    }

    expect recorded(cata, id) == evening() and cata.send(Server.records.loads()).size == 1
    expect ana.send(Server.checks.match_records(comparison(cata, id))) fails e
      and e.kind is :forbidden

    text = "\u{feff}Card,Day,Time,Service,Charged\r\n\"1010 0001 2345 6789\",2026-03-04,07:00,trunk,\"3,200\"\r\n"
    admin.send(loading_file(text))
    expect recorded(cata, id) == [trunk("07:00")]
  })
}

test "only a supervisor loads a file" with scenarios {
  play(() => {
    for person in [joined("ana"), invited("cata", :clerk).0] {
      expect load_day(person, morning()) fails e and e.kind is :forbidden
    }

    expect listed_loads(signed_in("admin")) == []
  })
}

// ## Deciding

test "the open list marks the complaints whose day someone else last loaded"
    with scenarios, test_tabs {
  play(() => {
    (admin, cata, ana) = open_desk()
    _ = (complain(ana, morning()), complain(admin, morning()))
    _ = (complain(ana, morning(), card: other_card), complain(ana, morning(), "2026-03-05"))
    load_day(admin, full_day())
    tab = cata.open_tab("/desk")
    marks = css("tbody .badges")
    expect tab.texts(marks).map(it => it.contains("Has records")) == [true, false, false, false]
    load_day(invited("sara", :supervisor).0, full_day())
    tab.reload()
    expect tab.texts(marks).map(it => it.contains("Has records")) == [true, true, false, false]
  })
}

test "a supervisor's own load isn't records for their own complaint" with scenarios, test_tabs {
  play(() => {
    ((admin, cata, _), large) = (open_desk(), [large_tap()])
    id = complain(admin, large)
    load_day(admin, large)
    tab = cata.open_tab("/desk/{id}")
    expect marks(cata) == [false]
      and not tab.is_visible(match_button)
      and tab.count(css(".recorded")) == 0
    expect press_match(cata, id) fails e and e.message.contains("no records")
    tab.click("Confirm the 07:00 trunk bus")
    expect settle(invited("dario", :clerk).0, id) == :refunded(28_800)
  })
}

test "a refund or “Nothing owed” needs just the recorded taps" with scenarios, test_tabs {
  first = morning()[0]
  lists: List<List<Tap>> = [[first], [first, first], morning() + [first], full_day()]
  listed = each(lists)
  play(() => {
    (admin, cata, ana) = open_desk()
    id = complain(ana, listed)
    load_day(admin, morning())
    expect settle(cata, id) fails e and e.message == differing
    tab = cata.open_tab("/desk/{id}")
    expect tab.texts(css(".verdict h2")) == [differing]
    expect tab.texts(css(".verdict button")) == ["Decline…"]
    expect not ana.open_tab("/complaints/{id}").screen().contains("differ from")

    load_day(admin, listed.reversed())
    expect settle(cata, id) is :refunded(_) | :nothing_owed
  })
}

test "one tap confirmed twice isn't paid as a double charge" with scenarios, test_tabs {
  play(() => {
    ((admin, cata, ana), twice) = (open_desk(flat_tariff), List.filled(2, trunk("07:00")))
    id = complain(ana, twice)
    confirm_all(cata, id)
    grant = Server.decisions.accept(seen_case(cata, id), "")
    load_day(admin, twice[..1])
    expect cata.open_tab("/desk/{id}").is_visible(differing)
    expect cata.send(grant) fails e and e.message == differing
    expect settle(cata, id) fails e and e.message == differing
    expect after_matching(cata, id).texts(css(".verdict h2")) == ["Nothing owed"]
    expect findings(cata, id) == "07:00 confirmed, 07:00 not found"

    other = complain(ana, twice, card: other_card)
    for _ in 0..2 {
      load_day(admin, twice, card: other_card)
      expect after_matching(cata, other).is_visible("Grant $3,000")
      expect findings(cata, other) == "07:00 confirmed, 07:00 confirmed"
      expect recorded(cata, other) == twice
    }
  })
}

test "a later file stops a grant, and leaves a closed complaint as it was"
    with scenarios, test_tabs {
  play(() => {
    (admin, cata, ana) = open_desk()
    (id, other) = (complain(ana, morning()), complain(ana, morning(), card: other_card))
    admin.send(loading(lines_of(morning()) + lines_of(evening(), card: other_card)))
    expect after_matching(cata, id).is_visible("Grant $3,000")
    seen = seen_case(cata, id)
    load_day(admin, full_day())
    expect details_of(cata, id) == seen.value.details
    expect cata.send(Server.decisions.accept(seen, "")) fails e and e.message == differing
    after_matching(cata, id).click("Grant $6,000")

    (closed, ledger) = (cata.send(Server.review.one(id)), cata.send(Server.refunds.in_month(none)))
    expect ledger.refunds.map(it => it.amount) == [6000]
    load_day(admin, [trunk("07:00")])
    expect cata.send(Server.review.one(id)) == closed
    expect cata.send(Server.refunds.in_month(none)) == ledger
    expect recorded(cata, other) == evening()
  })
}

test "“Not in the records” needs none of the rider's taps to equal a recorded one" with scenarios {
  play(() => {
    (admin, cata, ana) = open_desk()
    id = complain(ana, morning())
    for position in [0, 1] {
      cata.send(Server.checks.mark(look_up(cata, id, position), :not_found))
    }

    load_day(admin, morning()[1..])
    expect settle(cata, id) fails e and e.message == differing
    load_day(admin, [trunk("07:00", 200), zonal("07:31")])
    expect settle(cata, id) == :not_in_records
  })
}

test "“Already refunded” needs no more than it does without records" with scenarios {
  play(() => {
    (admin, cata, ana) = open_desk()
    expect settle(cata, complain(ana, morning())) == :refunded(3000)
    load_day(admin, full_day())
    expect settle(cata, complain(ana, evening())) == :already_refunded
  })
}

// ## The Records screen

test "the download has each past day with an open complaint that lacks records, once"
    with scenarios {
  play(() => {
    (admin, cata, ana) = open_desk()
    expect wanted(cata) == ["Card,Day"]
    _ = (complain(ana, morning()), complain(admin, evening()))
    _ = complain(ana, [trunk("03:00")], "2027-03-01")
    _ = settle(cata, complain(ana, morning(), "2026-03-05"))
    _ = complain(ana, morning(), card: other_card)
    (usual, other) = ("1010 0001 2345 6789,2026-03-04", "1010 0001 5555 0042,2026-03-04")
    expect wanted(cata) == ["Card,Day", usual, other]

    // The supervisor's own complaint still has none.
    admin.send(loading(lines_of(full_day()) + lines_of(morning(), card: other_card)))
    wait(19h + 55m)
    expect wanted(cata) == ["Card,Day", usual]
    wait(5m)
    expect wanted(cata) == ["Card,Day", usual, "1010 0001 2345 6789,2027-03-01"]
  })
}

test "a supervisor loads a file on the page, and reads why another is refused"
    with scenarios, test_tabs {
  play(() => {
    tab = signed_in("admin").open_tab("/desk")
    tab.click("Records")
    expect tab.is_visible("No file has been loaded yet.")
    expect tab.attribute("Download", "href") == "/downloads/records"

    good = with_heading(lines_of(full_day()) + lines_of(morning(), card: other_card))
    tab.add_file("bad.csv", "text/csv", good.replace("zonal", "metro"))
    tab.type(css("[type=file]"), "bad.csv")
    expect tab.has_text(
      css(".uploads"),
      "Line 3: the service must be trunk, zonal, feeder or cable.",
    )

    tab.add_file("good.csv", "text/csv", good)
    tab.set_network(each(:ok, :lost_reply(1)))
    tab.type(css("[type=file]"), "good.csv")
    wait(45s)
    expect tab.texts(css("tbody td")) == ["Admin", "Mar 1, 2027, 4:00 AM", "2", "6", "Take back…"]
  })
}

test "a clerk gets no button to load, and a rider gets no Records screen"
    with scenarios, test_tabs {
  play(() => {
    (_, cata, ana) = open_desk()
    desk = cata.open_tab("/records")
    expect desk.is_visible("Download") and not desk.is_visible("Load a file…")
    expect not ana.open_tab("/complaints").is_visible("Records")
    expect not ana.open_tab("/records").is_visible("Download")
    expect ana.send(Server.records.loads()) fails e and e.kind is :forbidden
    expect ana.get("/downloads/records").status() == 403
    expect anonymous().get("/downloads/records").status() == 401
  })
}
