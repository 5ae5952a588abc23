import test_tabs { css, open_tab }
import server/scenarios { anonymous, wait }
import ../share/samples { day, first_day_of_fares, usual_tariff }
import ./helpers {
  invited, joined, open_desk, set_fares, shorten_window, signed_in, type_price, while_signed_out,
}
import ./main { play }

const short_window = Tariff { ..usual_tariff, window_minutes: 20 }

test "a new desk says that it has no fares" with scenarios, test_tabs {
  play(() => {
    expect joined("ana").open_tab("/fares").has_text(css(".empty"), "There are no fares yet.")
  })
}

test "a supervisor enters fares, and a rider reads each price" with scenarios, test_tabs {
  play(() => {
    office = signed_in("admin").open_tab("/fares")
    office.click("New fares")
    office.type("First day", "2027-01-15")
    office.type("Transfer window, in minutes", "125")
    type_price(office, "Trunk bus", "3.200", "3300")
    type_price(office, "Zonal bus", "2,900", "0")
    type_price(office, "Feeder bus", "1000", "50")
    type_price(office, "Cable car", "3500", "500")
    office.click("Save fares")
    expect office.has_text(css("dialog"), "A transfer can't cost more than the full fare.")
    office.type("Trunk bus transfer", "200")
    office.click("Save fares")

    tab = joined("ana").open_tab("/fares")
    expect tab.texts(css("h2")) == ["From Jan 15, 2027"]
    expect tab.texts(css(".figure")) == ["$3,200", "$2,900", "$1,000", "$3,500", "125 min"]
    expect tab.texts(css("dd.muted"))[..4]
      == ["Transfer: $200", "Transfer: Free", "Transfer: $50", "Transfer: $500"]
    expect tab.count(css("main button")) == 0
  })
}

test "a supervisor pastes a fare with a no-break space" with scenarios, test_tabs {
  play(() => {
    supervisor = set_fares()
    tab = supervisor.open_tab("/fares")
    tab.click("Correct the fares from Jan 1, 2026")
    tab.type("Zonal bus full fare", "$\u{a0}3.200")
    tab.click("Save fares")
    expect supervisor.send(Server.fares.periods())[0].tariff.zonal.full == 3200
  })
}

test "new fares come into force at midnight in Bogotá" with scenarios, test_tabs {
  play(() => {
    supervisor = set_fares()
    supervisor.send(Server.fares.add(day("2027-03-02"), short_window))
    wait(19h)
    tab = supervisor.open_tab("/fares")
    expect tab.texts(css("h2")) == ["From Mar 2, 2027", "Jan 1, 2026 to Mar 1, 2027"]
    expect tab.texts(css(".badge")) == ["Upcoming", "In force"]
    tab.close()
    wait(1h)
    expect supervisor.open_tab("/fares").texts(css(".badge")) == ["In force", "Past"]
  })
}

test "a supervisor copies fares, corrects them and removes them" with scenarios, test_tabs {
  play(() => {
    supervisor = set_fares()
    tab = supervisor.open_tab("/fares")
    tab.click("New fares")
    tab.type("First day", first_day_of_fares)
    tab.click("Save fares")
    expect tab.is_visible("Other fares already begin on that day. Correct those instead.")
    tab.type("First day", "2027-02-01")
    tab.click("Save fares")

    tab.click("Correct the fares from Feb 1, 2027")
    tab.type("Transfer window, in minutes", "20")
    tab.click("Save fares")
    expect supervisor.send(Server.fares.periods()).map(it => it.tariff)
      == [short_window, usual_tariff]

    tab.click("Remove the fares from Feb 1, 2027")
    tab.click(css("dialog .danger"))
    expect tab.texts(css("h2")) == ["From Jan 1, 2026"]
  })
}

test "fares aren't corrected or removed from a screen that's out of date" with scenarios {
  play(() => {
    supervisor = set_fares()
    seen = supervisor.send(Server.fares.periods())[0]
    _ = supervisor.send(Server.fares.correct(seen.first_day, Edit.of(usual_tariff, short_window)))
    late = Edit.of(usual_tariff, Tariff { ..usual_tariff, window_minutes: 90 })
    expect supervisor.send(Server.fares.correct(seen.first_day, late)) fails e
      and e.code == "changed_elsewhere"
    expect supervisor.send(Server.fares.remove(Seen.of(seen))) fails e
      and e.code == "changed_elsewhere"
  })
}

test "signing in again doesn't get the removal of fares past a colleague's correction"
    with scenarios, test_tabs {
  play(() => {
    ((admin, _, _), sofia) = (open_desk(), invited("sofia", :supervisor).0)
    tab = sofia.open_tab("/fares")
    while_signed_out(tab, "sofia", () => shorten_window(admin))

    for periods_left in [1, 0] {
      tab.click("Remove the fares from Jan 1, 2026")
      tab.click(css("dialog button", text: "Remove"))
      wait(1s)
      expect admin.send(Server.fares.periods()).size == periods_left
    }
  })
}

test "neither a rider nor a clerk can change the fares" with scenarios {
  play(() => {
    _ = set_fares()
    seen = anonymous().send(Server.fares.periods())[0]
    correction = Server.fares.correct(seen.first_day, Edit.of(usual_tariff, short_window))
    for caller in [joined("ana"), invited("cata", :clerk).0] {
      expect caller.send(Server.fares.add(day("2027-02-01"), short_window)) fails e
        and e.kind is :forbidden
      expect caller.send(correction) fails e and e.kind is :forbidden
      expect caller.send(Server.fares.remove(Seen.of(seen))) fails e and e.kind is :forbidden
    }
  })
}

test "a visitor is shown today's fares, and not next month's" with scenarios, test_tabs {
  play(() => {
    set_fares().send(Server.fares.add(day("2027-04-01"), short_window))
    tab = open_tab("/")
    expect tab.is_visible("110 min") and tab.texts(css(".excess")) == ["+$3,200"]
  })
}
