// A rider fills in the complaint form.
import test_tabs { BrowserTab, css }
import server/scenarios { wait }
import ../share/samples { morning, other_card, trunk, usual_day, zonal }
import ./complaints
import ./helpers { complain, joined, set_fares, settle, type_tap }
import ./main { play }

// The later tap comes first, and the two differ in every field.
fn fill_in(tab: BrowserTab) {
  tab.type("Card number", "1010-0001-2345-6789")
  tab.type("Day of travel", usual_day)
  type_tap(tab, "Tap 1", "07:30", "zonal", "2.900")
  type_tap(tab, "Tap 2", "07:00", "trunk", "3200")
}

test "a complaint is saved once, as it was typed, whatever the network does"
    with scenarios, test_tabs {
  play(() => {
    ana = joined("ana")
    tab = ana.open_tab("/")
    expect tab.is_visible("Did a trip cost more than it should?")
    tab.click("New complaint")
    fill_in(tab)
    tab.click("Add a tap")
    tab.click("Remove tap 3")
    tab.set_network(each(:ok, :lost_request(1), :lost_reply(1)))
    tab.click("Send complaint")
    wait(45s)
    mine = ana.send(Server.complaints.mine())
    expect mine.size == 1
      and mine[0].entries.map(it => it.tap) == [trunk("07:00"), zonal("07:30", 2900)]
  })
}

test "a card that's pasted with other spaces is the same card" with scenarios, test_tabs {
  pasted: Text = "1010 0001 2345 6789".replace(" ", each("\u{a0}", "\u{202f}", "\t"))
  play(() => {
    (clerk, ana) = (set_fares(), joined("ana"))
    _ = settle(clerk, complain(ana, morning()))
    tab = ana.open_tab("/complaints/new")
    fill_in(tab)
    tab.type("Card number", pasted)
    tab.type("Tap 1 amount", "$\u{a0}2.900")
    tab.click("Send complaint")
    expect tab.texts(css(".charged-tap")) == ["07:00 Trunk bus $3,200", "07:30 Zonal bus $2,900"]
    expect settle(clerk, ana.send(Server.complaints.mine())[0].id) == :already_refunded
  })
}

test "each mistake is explained, and what was typed stays" with scenarios, test_tabs {
  play(() => {
    tab = joined("ana").open_tab("/complaints/new")
    fill_in(tab)
    (field, typed, message) = each(
      ("Card number", "1010 0001", "the 16 digits on the card"),
      ("Card number", "1010\u{a0}0001\u{a0}2345\u{a0}678", "the 16 digits on the card"),
      ("Tap 1 amount", "3.2", "whole pesos"),
      ("Tap 1 amount", "3 200", "whole pesos"),
      ("Tap 1 amount", "3\u{a0}200", "whole pesos"),
      ("Day of travel", "2027-03-02", "That day hasn't come yet."),
      ("Day of travel", "2027-03-01", "That time hasn't come yet."),
    )
    tab.type(field, typed)
    tab.click("Send complaint")
    expect tab.has_text(css(".field-error"), message) and tab.value(field) == typed
  })
}

test "a story holds 1,000 characters, however many bytes they take" with scenarios, test_tabs {
  play(() => {
    ana = joined("ana")
    tab = ana.open_tab("/complaints/new")
    fill_in(tab)
    tab.type("What happened? (optional)", "ñ".repeat(1_001))
    tab.click("Send complaint")
    expect tab.texts(css(".field-error")) == ["Keep this to 1,000 characters."]
    expect ana.send(Server.complaints.mine()).is_empty()

    tab.type("What happened? (optional)", "ñ".repeat(1_000))
    tab.click("Send complaint")
    expect ana.send(Server.complaints.mine()).map(it => it.story) == ["ñ".repeat(1_000)]
  })
}

test "a rider's list has their newest complaint first, and the form recalls its card"
    with scenarios, test_tabs {
  play(() => {
    ana = joined("ana")
    first = complain(ana, morning())
    wait(1m)
    second = complain(ana, morning()[..1], "2026-02-20", other_card)
    tab = ana.open_tab("/complaints")
    expect tab.texts(css(".about strong"))
      == ["Friday, February 20, 2026", "Wednesday, March 4, 2026"]
    expect tab.texts(css(".about small"))
      == ["Card ending 0042 · 1 tap · {second}", "Card ending 6789 · 2 taps · {first}"]
    expect tab.texts(css(".badge")) == ["Waiting", "Waiting"]
    tab.click("New complaint")
    expect tab.value("Card number") == "1010 0001 5555 0042"
  })
}

test "the form replays the taps as they're typed" with scenarios, test_tabs {
  play(() => {
    (_, tab) = (set_fares(), joined("ana").open_tab("/complaints/new"))
    fill_in(tab)
    expect tab.texts(css(".totals dd")) == ["$6,100", "$3,400", "$2,700"]
    tab.type("Tap 1 time", "08:51")
    expect tab.texts(css(".totals dd")) == ["$6,100", "$6,100", "$0"]
    type_tap(tab, "Tap 2", "00:10", "trunk", "0")
    expect tab.texts(css(".totals dd")) == ["$2,900", "$2,900", "$0"]
    tab.type("Day of travel", "2025-12-31")
    expect tab.is_visible("The desk hasn't entered that day's fares yet.")
  })
}

test "a rider changes a complaint, and then withdraws it" with scenarios, test_tabs {
  play(() => {
    ana = joined("ana")
    tab = ana.open_tab("/complaints/{complain(ana, morning())}")
    tab.click("Change")
    tab.click("Remove tap 1")
    tab.click("Add a tap")
    type_tap(tab, "Tap 2", "08:10", "cable", "3500")
    tab.click("Save changes")
    expect tab.texts(css(".charged-tap")) == ["07:30 Zonal bus $3,200", "08:10 Cable car $3,500"]
    tab.click("Withdraw…")
    tab.click("Withdraw")
    expect tab.texts(css(".badge")) == ["Withdrawn"] and not tab.is_visible("Change")
    _ = complain(ana, morning())
  })
}

test "a half-written complaint comes back after a reload" with scenarios, test_tabs {
  play(() => {
    tab = joined("ana").open_tab("/complaints/new")
    fill_in(tab)
    tab.click("Add a tap")
    type_tap(tab, "Tap 3", "08:10", "cable", "3500")
    tab.reload()
    tab.click("Send complaint")
    expect tab.texts(css(".charged-tap"))
      == ["07:00 Trunk bus $3,200", "07:30 Zonal bus $2,900", "08:10 Cable car $3,500"]
  })
}
