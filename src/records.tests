import test_tabs { css }
import server/scenarios { TestClient, anonymous, kill, start, wait }
import ../share/samples { evening, full_day, morning, other_card, trunk, zonal }
import ./checks
import ./helpers {
  complain, differing, invited, joined, lines_of, load_day, loading, look_up, open_desk, settle,
  signed_in, wanted, with_heading,
}
import ./main { play }

fn listed_loads(staff: TestClient) -> List<(Text, Int, Int)> {
  staff.send(Server.records.loads()).map(it => (it.loaded_by, it.days, it.taps))
}

test "each load is listed with its counts, even after a restart" with scenarios {
  play(() => {
    (admin, sara) = (signed_in("admin"), invited("sara", :supervisor).0)
    others = lines_of(morning(), card: other_card) + lines_of(morning(), "2026-03-05")
    admin.send(loading(lines_of(evening()) + others + lines_of(morning())))
    load_day(sara, morning())
    kill()
    start([])
    expect listed_loads(invited("cata", :clerk).0) == [("sara", 1, 2), ("Admin", 3, 8)]
  })
}

test "a day can be loaded from midnight in Bogotá" with scenarios {
  play(() => {
    admin = signed_in("admin")
    wait(19h + 55m)
    expect load_day(admin, morning(), "2027-03-01") fails e
      and e.message == "Nothing was loaded. Line 2: 2027-03-01 isn't over in Bogotá."
    wait(5m)
    load_day(admin, morning(), "2027-03-01")
    expect listed_loads(admin) == [("Admin", 1, 2)]
  })
}

test "only a supervisor loads a file" with scenarios {
  play(() => {
    for person in [joined("ana"), invited("cata", :clerk).0] {
      expect load_day(person, morning()) fails e and e.kind is :forbidden
    }

    expect listed_loads(signed_in("admin")) == []
  })
}

// ## Deciding

test "the open list marks the complaints whose day someone else last loaded"
    with scenarios, test_tabs {
  play(() => {
    (admin, cata, ana) = open_desk()
    _ = (complain(ana, morning()), complain(admin, morning()))
    _ = (complain(ana, morning(), card: other_card), complain(ana, morning(), "2026-03-05"))
    load_day(admin, full_day())
    tab = cata.open_tab("/desk")
    marks = css("tbody .badges")
    expect tab.texts(marks).map(it => it.contains("Has records")) == [true, false, false, false]
    load_day(invited("sara", :supervisor).0, full_day())
    tab.reload()
    expect tab.texts(marks).map(it => it.contains("Has records")) == [true, true, false, false]
  })
}

test "a refund or “Nothing owed” needs just the recorded taps" with scenarios, test_tabs {
  first = morning()[0]
  lists: List<List<Tap>> = [[first], [first, first], morning() + [first], full_day()]
  listed = each(lists)
  play(() => {
    (admin, cata, ana) = open_desk()
    id = complain(ana, listed)
    load_day(admin, morning())
    expect settle(cata, id) fails e and e.message == differing
    tab = cata.open_tab("/desk/{id}")
    expect tab.texts(css(".verdict h2")) == [differing]
    expect tab.texts(css(".verdict button")) == ["Decline…"]
    expect not ana.open_tab("/complaints/{id}").screen().contains("differ from")

    load_day(admin, listed.reversed())
    expect settle(cata, id) is :refunded(_) | :nothing_owed
  })
}

test "“Not in the records” needs none of the rider's taps to equal a recorded one" with scenarios {
  play(() => {
    (admin, cata, ana) = open_desk()
    id = complain(ana, morning())
    for position in [0, 1] {
      cata.send(Server.checks.mark(look_up(cata, id, position), :not_found))
    }

    load_day(admin, morning()[1..])
    expect settle(cata, id) fails e and e.message == differing
    load_day(admin, [trunk("07:00", 200), zonal("07:31")])
    expect settle(cata, id) == :not_in_records
  })
}

test "“Already refunded” needs no more than it does without records" with scenarios {
  play(() => {
    (admin, cata, ana) = open_desk()
    expect settle(cata, complain(ana, morning())) == :refunded(3000)
    load_day(admin, full_day())
    expect settle(cata, complain(ana, evening())) == :already_refunded
  })
}

// ## The Records screen

test "the download has each past day with an open complaint that lacks records, once"
    with scenarios {
  play(() => {
    (admin, cata, ana) = open_desk()
    expect wanted(cata) == ["Card,Day"]
    _ = (complain(ana, morning()), complain(admin, evening()))
    _ = complain(ana, [trunk("03:00")], "2027-03-01")
    _ = settle(cata, complain(ana, morning(), "2026-03-05"))
    _ = complain(ana, morning(), card: other_card)
    (usual, other) = ("1010 0001 2345 6789,2026-03-04", "1010 0001 5555 0042,2026-03-04")
    expect wanted(cata) == ["Card,Day", usual, other]

    // The supervisor's own complaint still has none.
    admin.send(loading(lines_of(full_day()) + lines_of(morning(), card: other_card)))
    wait(19h + 55m)
    expect wanted(cata) == ["Card,Day", usual]
    wait(5m)
    expect wanted(cata) == ["Card,Day", usual, "1010 0001 2345 6789,2027-03-01"]
  })
}

test "a supervisor loads a file on the page, and reads why another is refused"
    with scenarios, test_tabs {
  play(() => {
    tab = signed_in("admin").open_tab("/desk")
    tab.click("Records")
    expect tab.is_visible("No file has been loaded yet.")
    expect tab.attribute("Download", "href") == "/downloads/records"

    good = with_heading(lines_of(full_day()) + lines_of(morning(), card: other_card))
    tab.add_file("bad.csv", "text/csv", good.replace("zonal", "metro"))
    tab.type(css("[type=file]"), "bad.csv")
    expect tab.has_text(
      css(".uploads"),
      "Line 3: the service must be trunk, zonal, feeder or cable.",
    )

    tab.add_file("good.csv", "text/csv", good)
    tab.set_network(each(:ok, :lost_reply(1)))
    tab.type(css("[type=file]"), "good.csv")
    wait(45s)
    expect tab.texts(css("tbody td")) == ["Admin", "Mar 1, 2027, 4:00 AM", "2", "6", "Take back…"]
  })
}

test "a clerk gets no button to load, and a rider gets no Records screen"
    with scenarios, test_tabs {
  play(() => {
    (_, cata, ana) = open_desk()
    desk = cata.open_tab("/records")
    expect desk.is_visible("Download") and not desk.is_visible("Load a file…")
    expect not ana.open_tab("/complaints").is_visible("Records")
    expect not ana.open_tab("/records").is_visible("Download")
    expect ana.send(Server.records.loads()) fails e and e.kind is :forbidden
    expect ana.get("/downloads/records").status() == 403
    expect anonymous().get("/downloads/records").status() == 401
  })
}
