// A clerk presses "Match with the records".
import tasks
import test_tabs { css }
import server/scenarios { wait }
import ../share/samples {
  evening, flat_tariff, full_day, morning, other_card, tap_at, trunk, zonal,
}
import ../share/taps { Tap, clock_text }
import ../share/tariff { Service }
import ./checks
import ./complaints
import ./decisions
import ./helpers {
  after_matching, comparison, complain, details_of, differing, findings, in_words, joined, load_day,
  look_up, marks, match_button, open_desk, press_match, seen_case, settle, wanted,
}
import ./main { play }
import ./review

test "a rider who lists only the morning is refunded for the evening too"
    with scenarios, test_tabs {
  play(() => {
    ((admin, cata, ana), beto) = (open_desk(), joined("beto"))
    (first, second) = (complain(ana, morning()), complain(beto, evening()))
    _ = complain(ana, [trunk("03:00")], "2027-03-01")
    expect wanted(cata) == ["Card,Day", "1010 0001 2345 6789,2026-03-04"]
    replies = [ana.send(Server.complaints.mine()), beto.send(Server.complaints.mine())]

    load_day(admin, full_day())
    expect wanted(cata) == ["Card,Day"] and marks(cata) == [true, true, false]
    expect [ana.send(Server.complaints.mine()), beto.send(Server.complaints.mine())] == replies

    tab = after_matching(cata, first)
    expect findings(cata, first) == "07:00 confirmed, 07:30 confirmed, 17:00 added, 17:40 added"
    expect tab.texts(css(".totals dd")) == ["$12,800", "$6,800", "$6,000"]
    tab.click("Grant $6,000")
    expect after_matching(cata, second).texts(css(".verdict h2")) == ["Already refunded"]
  })
}

test "matching confirms, corrects, adds and marks not found" with scenarios, test_tabs {
  (noon, expected) = each(
    ("12:11", "07:00 confirmed, 07:30 to 07:26, 07:34 added, 12:00 not found, 12:11 added"),
    ("12:10", "07:00 confirmed, 07:30 to 07:26, 07:34 added, 12:00 to 12:10"),
  )
  play(() => {
    ((admin, cata, ana), cable) = (open_desk(flat_tariff), tap_at("18:00", :cable, 3200))
    id = complain(ana, morning() + [trunk("12:00"), cable])
    transfer = zonal("07:34", 200)
    load_day(admin, [trunk("07:00"), zonal("07:26"), transfer, trunk(noon), cable])
    tab = after_matching(cata, id)
    expect findings(cata, id) == "{expected}, 18:00 confirmed"
    expect tab.texts(css(".totals dd")) == ["$13,000", "$10,000", "$3,000"]
    once = details_of(cata, id)
    tab.click(match_button)
    expect details_of(cata, id) == once and tab.is_visible("Grant $3,000")
  })
}

test "the records stand beside the rider's taps, and matching is in the history"
    with scenarios, test_tabs {
  play(() => {
    (admin, cata, ana) = open_desk()
    id = complain(ana, morning())
    load_day(admin, evening() + [zonal("07:32", 200)] + morning()[..1])
    press_match(admin, id)
    load_day(admin, evening()[..1] + morning())
    tab = cata.open_tab("/desk/{id}")
    expect tab.texts(css(".recorded tbody td")).chunks(2).map(it => it.join(" "))
      == ["07:00 Trunk bus $3,200", "07:30 Zonal bus $3,200", "17:00 Trunk bus $3,200"]

    tab.set_network(each(:ok, :lost_reply(1)))
    tab.click(match_button)
    wait(45s)
    expect tab.texts(css(".history p")) == [
      "Admin confirmed the 07:00 trunk bus",
      "Admin corrected the 07:30 zonal bus",
      "Admin added the 17:00 trunk bus",
      "Admin added the 17:40 zonal bus",
      "cata removed the 17:40 zonal bus",
      "cata confirmed the 07:00 trunk bus",
      "cata confirmed the 07:30 zonal bus",
      "cata added the 17:00 trunk bus",
    ]
  })
}

test "Match is the main button just while a tap is unchecked" with scenarios, test_tabs {
  play(() => {
    (admin, cata, ana) = open_desk()
    load_day(admin, morning())
    (tab, main_button) = (cata.open_tab("/desk/{complain(ana, morning())}"), css("main .primary"))
    expect tab.texts(main_button) == [match_button]
    tab.click("Confirm the 07:00 trunk bus")
    expect tab.texts(main_button) == [match_button]
    tab.click(match_button)
    expect tab.texts(main_button) == ["Grant $3,000"] and tab.is_visible(match_button)
    tab.click("Undo the 07:30 zonal bus")
    expect tab.texts(main_button) == [match_button]
  })
}

test "near guesses aren't matched until a clerk has corrected half" with scenarios, test_tabs {
  play(() => {
    (admin, cata, ana) = open_desk()
    id = complain(ana, [trunk("07:01"), zonal("07:31")])
    load_day(admin, full_day())
    expect after_matching(cata, id).has_text(css("body"), "Too few taps match the records (0 of 2)")
    expect details_of(cata, id).status is :waiting
    cata.send(Server.checks.mark(look_up(cata, id, 0), :corrected(trunk("07:00"))))
    press_match(cata, id)
    expect findings(cata, id) == "07:01 to 07:00, 07:31 to 07:30, 17:00 added, 17:40 added"
    expect settle(cata, id) == :refunded(6000)
  })
}

test "one tap in three is too few to match, and too many for “Not in the records”" with scenarios {
  play(() => {
    (admin, cata, ana) = open_desk()
    id = complain(ana, [trunk("07:00"), trunk("09:00"), trunk("11:00")])
    load_day(admin, full_day())
    expect press_match(cata, id) fails e and e.message.contains("(1 of 3)")
    for at in 0..3 {
      cata.send(Server.checks.mark(look_up(cata, id, at), :not_found))
    }

    expect settle(cata, id) fails e and e.message == differing
    cata.send(Server.decisions.decline(seen_case(cata, id), "These aren't your taps."))
    expect details_of(cata, id).status is :declined
  })
}

fn each_minute(hour: Int, count: Int, service: Service) -> List<Tap> {
  List.filled_by(count, minute => tap_at(clock_text(hour * 60 + minute), service, 3200))
}

test "matching can make 50 taps, and no more" with scenarios {
  play(() => {
    (admin, cata, ana) = open_desk(flat_tariff)
    listed = each_minute(5, 15, :trunk) + each_minute(15, 15, :cable)
    (id, other) = (complain(ana, listed), complain(ana, listed, card: other_card))
    load_day(admin, each_minute(5, 35, :trunk))
    press_match(cata, id)
    found = details_of(cata, id).entries.map(in_words)
    expect ["confirmed", "not found", "added"].map(word => found.count(it => it.ends_with(word)))
      == [15, 15, 20]
    expect seen_case(cata, id).value.proposal == :close(:refunded(102_000))

    load_day(admin, each_minute(5, 36, :trunk), card: other_card)
    expect press_match(cata, other) fails e
      and e.message == "Matching would make 51 taps, and a complaint holds at most 50."
    expect details_of(cata, other).status is :waiting
  })
}

test "two clerks who match at once add each tap once" with scenarios {
  play(() => {
    (admin, cata, ana) = open_desk()
    (id, clerks) = (complain(ana, morning()), [copy admin, copy cata])
    load_day(admin, full_day())
    call = Server.checks.match_records(comparison(cata, id))
    expect tasks.map_index(2, i => clerks[i].post_call(call).status()).sorted() == [200, 400]
    expect details_of(cata, id).entries.map(it => it.tap) == full_day()
  })
}

test "staff neither see nor match the records of their own complaint" with scenarios, test_tabs {
  play(() => {
    (admin, cata, _) = open_desk()
    id = complain(cata, morning())
    load_day(admin, full_day())
    expect cata.send(Server.review.one(id)).records is none
    expect not cata.open_tab("/desk/{id}").is_visible(match_button)
    expect cata.send(Server.checks.match_records(comparison(admin, id))) fails e
      and e.kind is :forbidden
  })
}

test "a day with more taps than a complaint holds is shown a page at a time"
    with scenarios, test_tabs {
  play(() => {
    (admin, cata, ana) = open_desk()
    load_day(admin, List.filled(50, morning()[0]) + evening())
    tab = cata.open_tab("/desk/{complain(ana, morning())}")
    expect tab.count(css(".recorded tbody tr")) == 50
    tab.click("Next page")
    expect tab.texts(css(".recorded .tap-name")) == ["17:00 Trunk bus", "17:40 Zonal bus"]
  })
}
