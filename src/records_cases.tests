// The owner's eight cases for loading and matching. test/largest_file.sh has the end of the last.
import test_tabs { css }
import server/scenarios
import ../share/samples {
  evening, flat_tariff, full_day, large_tap, morning, other_card, tap_at, trunk, zonal,
}
import ../share/taps { Tap, clock_text }
import ../share/tariff { Service }
import ./checks
import ./complaints
import ./decisions
import ./helpers {
  after_matching, comparison, complain, confirm_all, details_of, differing, findings, in_words,
  invited, joined, lines_of, load_day, loading, loading_file, look_up, marks, match_button,
  open_desk, press_match, recorded, seen_case, settle, wanted,
}
import ./main { play }
import ./records
import ./refunds
import ./review

test "1. a rider who lists only the morning is refunded for the evening too"
    with scenarios, test_tabs {
  play(() => {
    ((admin, cata, ana), beto) = (open_desk(), joined("beto"))
    (first, second) = (complain(ana, morning()), complain(beto, evening()))
    _ = complain(ana, [trunk("03:00")], "2027-03-01")
    expect wanted(cata) == ["Card,Day", "1010 0001 2345 6789,2026-03-04"]
    replies = [ana.send(Server.complaints.mine()), beto.send(Server.complaints.mine())]

    load_day(admin, full_day())
    expect wanted(cata) == ["Card,Day"] and marks(cata) == [true, true, false]
    expect [ana.send(Server.complaints.mine()), beto.send(Server.complaints.mine())] == replies

    tab = after_matching(cata, first)
    expect findings(cata, first) == "07:00 confirmed, 07:30 confirmed, 17:00 added, 17:40 added"
    expect tab.texts(css(".totals dd")) == ["$12,800", "$6,800", "$6,000"]
    tab.click("Grant $6,000")
    expect after_matching(cata, second).texts(css(".verdict h2")) == ["Already refunded"]
  })
}

test "2. matching confirms, corrects, adds and marks not found" with scenarios, test_tabs {
  (noon, expected) = each(
    ("12:11", "07:00 confirmed, 07:30 to 07:26, 07:34 added, 12:00 not found, 12:11 added"),
    ("12:10", "07:00 confirmed, 07:30 to 07:26, 07:34 added, 12:00 to 12:10"),
  )
  play(() => {
    ((admin, cata, ana), cable) = (open_desk(flat_tariff), tap_at("18:00", :cable, 3200))
    id = complain(ana, morning() + [trunk("12:00"), cable])
    transfer = zonal("07:34", 200)
    load_day(admin, [trunk("07:00"), zonal("07:26"), transfer, trunk(noon), cable])
    tab = after_matching(cata, id)
    expect findings(cata, id) == "{expected}, 18:00 confirmed"
    expect tab.texts(css(".totals dd")) == ["$13,000", "$10,000", "$3,000"]
    once = details_of(cata, id)
    tab.click(match_button)
    expect details_of(cata, id) == once and tab.is_visible("Grant $3,000")
  })
}

test "3. one tap confirmed twice isn't paid as a double charge" with scenarios, test_tabs {
  play(() => {
    ((admin, cata, ana), twice) = (open_desk(flat_tariff), List.filled(2, trunk("07:00")))
    id = complain(ana, twice)
    confirm_all(cata, id)
    grant = Server.decisions.accept(seen_case(cata, id), "")
    load_day(admin, twice[..1])
    expect cata.open_tab("/desk/{id}").is_visible(differing)
    expect cata.send(grant) fails e and e.message == differing
    expect settle(cata, id) fails e and e.message == differing
    expect after_matching(cata, id).texts(css(".verdict h2")) == ["Nothing owed"]
    expect findings(cata, id) == "07:00 confirmed, 07:00 not found"

    other = complain(ana, twice, card: other_card)
    for _ in 0..2 {
      load_day(admin, twice, card: other_card)
      expect after_matching(cata, other).is_visible("Grant $3,000")
      expect findings(cata, other) == "07:00 confirmed, 07:00 confirmed"
      expect recorded(cata, other) == twice
    }
  })
}

test "4. near guesses aren't matched until a clerk has corrected half" with scenarios, test_tabs {
  play(() => {
    (admin, cata, ana) = open_desk()
    id = complain(ana, [trunk("07:01"), zonal("07:31")])
    load_day(admin, full_day())
    expect after_matching(cata, id).has_text(css("body"), "Too few taps match the records (0 of 2)")
    expect details_of(cata, id).status is :waiting
    cata.send(Server.checks.mark(look_up(cata, id, 0), :corrected(trunk("07:00"))))
    press_match(cata, id)
    expect findings(cata, id) == "07:01 to 07:00, 07:31 to 07:30, 17:00 added, 17:40 added"
    expect settle(cata, id) == :refunded(6000)
  })
}

test "4. one tap in three is too few to match, and too many for “Not in the records”"
    with scenarios {
  play(() => {
    (admin, cata, ana) = open_desk()
    id = complain(ana, [trunk("07:00"), trunk("09:00"), trunk("11:00")])
    load_day(admin, full_day())
    expect press_match(cata, id) fails e and e.message.contains("(1 of 3)")
    for at in 0..3 {
      cata.send(Server.checks.mark(look_up(cata, id, at), :not_found))
    }

    expect settle(cata, id) fails e and e.message == differing
    cata.send(Server.decisions.decline(seen_case(cata, id), "These aren't your taps."))
    expect details_of(cata, id).status is :declined
  })
}

test "5. a file with a bad line loads nothing" with scenarios {
  play(() => {
    (admin, cata, ana) = open_desk()
    id = complain(ana, morning())
    load_day(admin, evening())
    good = lines_of([trunk("07:00")])
    bad = good + good.replace("6789", "678") + good + good.replace("trunk", "metro")
    expect admin.send(loading(bad)) fails e
      and e.message == "Nothing was loaded. Line 3: the card must have 16 digits."
    for line in [good.replace("2026-03-04", "2027-03-01"), good.replace("07:00", "24:00")] {
      expect admin.send(loading(good + line)) fails e and e.message.contains("Line 3: ")
    }

    expect recorded(cata, id) == evening() and cata.send(Server.records.loads()).size == 1
    expect ana.send(Server.checks.match_records(comparison(cata, id))) fails e
      and e.kind is :forbidden

    text = "\u{feff}Card,Day,Time,Service,Charged\r\n\"1010 0001 2345 6789\",2026-03-04,07:00,trunk,\"3,200\"\r\n"
    admin.send(loading_file(text))
    expect recorded(cata, id) == [trunk("07:00")]
  })
}

test "6. a later file stops a grant, and leaves a closed complaint as it was"
    with scenarios, test_tabs {
  play(() => {
    (admin, cata, ana) = open_desk()
    (id, other) = (complain(ana, morning()), complain(ana, morning(), card: other_card))
    admin.send(loading(lines_of(morning()) + lines_of(evening(), card: other_card)))
    expect after_matching(cata, id).is_visible("Grant $3,000")
    seen = seen_case(cata, id)
    load_day(admin, full_day())
    expect details_of(cata, id) == seen.value.details
    expect cata.send(Server.decisions.accept(seen, "")) fails e and e.message == differing
    after_matching(cata, id).click("Grant $6,000")

    (closed, ledger) = (cata.send(Server.review.one(id)), cata.send(Server.refunds.in_month(none)))
    expect ledger.refunds.map(it => it.amount) == [6000]
    load_day(admin, [trunk("07:00")])
    expect cata.send(Server.review.one(id)) == closed
    expect cata.send(Server.refunds.in_month(none)) == ledger
    expect recorded(cata, other) == evening()
  })
}

test "7. a supervisor's own load isn't records for their own complaint" with scenarios, test_tabs {
  play(() => {
    ((admin, cata, _), large) = (open_desk(), [large_tap()])
    id = complain(admin, large)
    load_day(admin, large)
    tab = cata.open_tab("/desk/{id}")
    expect marks(cata) == [false]
      and not tab.is_visible(match_button)
      and tab.count(css(".recorded")) == 0
    expect press_match(cata, id) fails e and e.message.contains("no records")
    tab.click("Confirm the 07:00 trunk bus")
    expect settle(invited("dario", :clerk).0, id) == :refunded(28_800)
  })
}

fn each_minute(hour: Int, count: Int, service: Service) -> List<Tap> {
  List.filled_by(count, minute => tap_at(clock_text(hour * 60 + minute), service, 3200))
}

test "8. matching can make 50 taps, and no more" with scenarios {
  play(() => {
    (admin, cata, ana) = open_desk(flat_tariff)
    listed = each_minute(5, 15, :trunk) + each_minute(15, 15, :cable)
    (id, other) = (complain(ana, listed), complain(ana, listed, card: other_card))
    load_day(admin, each_minute(5, 35, :trunk))
    press_match(cata, id)
    found = details_of(cata, id).entries.map(in_words)
    expect ["confirmed", "not found", "added"].map(word => found.count(it => it.ends_with(word)))
      == [15, 15, 20]
    expect seen_case(cata, id).value.proposal == :close(:refunded(102_000))

    load_day(admin, each_minute(5, 36, :trunk), card: other_card)
    expect press_match(cata, other) fails e
      and e.message == "Matching would make 51 taps, and a complaint holds at most 50."
    expect details_of(cata, other).status is :waiting
  })
}
