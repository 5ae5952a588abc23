// These read a replay back from the page, and compare it with one that was worked out by hand.
import test_tabs { BrowserTab, css }
import server/scenarios
import ../share/samples {
  flat_tariff, large_tap, morning, night_and_morning, tap_at, trunk, usual_day, zonal,
}
import ../share/taps { Tap }
import ./checks
import ./helpers { charges, complain, confirm_all, joined, look_up, set_fares, settle }
import ./main { play }

fn page_for(taps: [Tap], date: Str = usual_day) -> BrowserTab {
  _ = set_fares()
  ana = joined("ana")
  ana.open_tab("/complaints/{complain(ana, taps, date)}")
}

test "the replay points to each wrong charge, and adds up the day" with scenarios, test_tabs {
  play(() => {
    tab = page_for([
      tap_at("08:00", :cable, 3600),
      trunk("06:00"),
      tap_at("08:30", :feeder, 0),
      zonal("06:55", 2900),
    ])
    expect charges(tab) == [
      "06:00 Trunk bus | Full fare | $3,200 | $3,200 | None",
      "06:55 Zonal bus | Transfer | $2,900 | $200 | $2,700 over",
      "08:00 Cable car | Full fare | $3,600 | $3,500 | $100 over",
      "08:30 Feeder bus | Transfer | $0 | $50 | $50 under",
    ]
    expect tab.texts(css(".totals dd")) == ["$9,700", "$6,950", "$2,750"]
    expect tab.texts(css(".reason")) == [
      "The 06:55 tap on the zonal bus was a transfer, 55 minutes into the 110-minute window. It should have cost $200, not $2,900.",
      "The 08:00 tap on the cable car was charged more than the full fare. It should have cost $3,500, not $3,600.",
    ]
  })
}

test "each trip is drawn as its window, with its taps where they fell" with scenarios, test_tabs {
  play(() => {
    tab = page_for([trunk("06:00"), zonal("06:54", 200), zonal("06:55"), trunk("22:30")])
    expect tab.texts(css(".window"))
      == ["Transfer window 06:00 to 07:50", "Transfer window 22:30 to midnight"]
    expect tab.texts(css(".trip:first-child .clock")) == ["06:00", "06:54", "06:55"]
    expect tab.texts(css(".wrong .excess")) == ["+$3,000"]
    style = tab.attribute(css(".stop.wrong"), "style") else ""
    expect style.contains("margin-left: 50%") and style.contains("grid-row: 2")
  })
}

test "a transfer from the day before is named, and the day's first trip comes after it"
    with scenarios, test_tabs {
  is_closed = each(false, true)
  play(() => {
    (clerk, ana) = (set_fares(flat_tariff), joined("ana"))
    id = complain(ana, night_and_morning("00:10"))
    if is_closed { expect settle(clerk, id) == :refunded(3000) } else { confirm_all(clerk, id) }
    for tab in [ana.open_tab("/complaints/{id}"), clerk.open_tab("/desk/{id}")] {
      expect charges(tab) == [
        "00:10 Zonal bus | Transfer from the day before | $200 | $200 | None",
        "07:00 Trunk bus | Full fare | $3,200 | $3,200 | None",
        "07:30 Zonal bus | Transfer | $3,200 | $200 | $3,000 over",
      ]
      expect tab.texts(css(".totals dd")) == ["$6,600", "$3,600", "$3,000"]
      expect tab.texts(css(".trip strong")) == ["Transfer from the day before", "Trip 1"]
      expect tab.texts(css(".window"))
        == ["The trip began before midnight", "Transfer window 07:00 to 08:50"]
      expect tab.texts(css(".trip:first-child .clock")) == ["00:10"]
    }
  })
}

test "a transfer from the day before leaves room for every amount beside the form"
    with scenarios, test_tabs {
  play(() => {
    tab = page_for([tap_at("00:10", :feeder, 50), large_tap()])
    tab.resize(1200, 900)
    tab.click("Change")
    expect tab.has_text(css(".charges"), "Transfer from the day before")
    expect not tab.overflows_horizontally(css(".charges"))
  })
}

test "the longest complaint shows every tap" with scenarios, test_tabs {
  play(() => {
    expect page_for(List.filled(30, zonal("06:00", 2900))).count(css(".overcharged")) == 29
  })
}

test "a day before the earliest fares isn't replayed" with scenarios, test_tabs {
  play(() => {
    expect page_for(morning(), "2025-12-31")
      .is_visible("The desk hasn't entered that day's fares yet.")
  })
}

test "a rider is shown why nothing is owed, but no sum for a day that was already refunded"
    with scenarios, test_tabs {
  play(() => {
    (clerk, ana) = (set_fares(), joined("ana"))
    totals = [1, 2, 2].map(tap_count => {
      id = complain(ana, morning()[..tap_count])
      _ = settle(clerk, id)
      ana.open_tab("/complaints/{id}").texts(css(".totals dd")).join(" ")
    })

    expect totals == ["$3,200 $3,200 $0", "$6,400 $3,400 $3,000", ""]
  })
}

test "a replay is called an estimate only until the last tap is checked" with scenarios, test_tabs {
  play(() => {
    (clerk, ana) = (set_fares(), joined("ana"))
    id = complain(ana, morning())
    headings = [0, 1].map(position => {
      clerk.send(Server.checks.mark(look_up(clerk, id, position), :confirmed))
      ana.open_tab("/complaints/{id}").texts(css(".replay hgroup > *")).join(": ")
    })

    expect headings == [
      "If the records agree with you: This is an estimate until a clerk has checked each tap.",
      "Your taps as checked: Every tap has been checked. The desk has yet to decide.",
    ]
  })
}

test "on a phone, the table names each service, and Withdraw looks like a button"
    with scenarios, test_tabs {
  play(() => {
    tab = page_for(morning() + [tap_at("08:00", :feeder, 32_000)])
    tab.resize(each(390, 360), 800)
    expect tab.texts(css(".charges tbody td:first-child"))
      == ["07:00 Trunk bus", "07:30 Zonal bus", "08:00 Feeder bus"]
    expect not tab.overflows_horizontally(css(".charges"))
    expect tab.texts(css("main > header button:not(.ghost)")) == ["Withdraw…"]
  })
}
