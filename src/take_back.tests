// A supervisor takes a load back.
import tasks
import test_tabs { BrowserTab, css, role }
import server/scenarios { TestClient, wait }
import ../share/samples { full_day, morning, other_card, tap_at }
import ./checks
import ./complaints
import ./helpers {
  comparison, complain, details_of, differing, findings, invited, joined, lines_of, load_day,
  loading, look_up, marks, match_button, open_desk, press_match, recorded, seen_case, settle,
  taking_back, wanted,
}
import ./main { play }
import ./records
import ./refunds
import ./review

fn takers(staff: TestClient) -> List<Text?> {
  staff.send(Server.records.loads()).map(it => it.taken_back?.by)
}

const notice = "The records of this day were taken back"

fn has_notice(staff: TestClient, id: Str) -> Bool {
  staff.send(Server.review.one(id)).was_taken_back
}

test "a complaint whose wrong records are taken back is finished by hand"
    with scenarios, test_tabs {
  play(() => {
    (admin, cata, ana) = open_desk()
    id = complain(ana, morning())
    load_day(admin, [tap_at("11:00", :cable, 3200)])
    tab = cata.open_tab("/desk/{id}")
    tab.click("Confirm all 2")
    expect tab.is_visible(differing) and not tab.is_visible(notice)
    expect wanted(cata) == ["Card,Day"]

    invited("sara", :supervisor).0.send(taking_back(admin))
    tab.reload()
    expect marks(cata) == [false] and not tab.is_visible(match_button)
    expect tab.is_visible(notice)
    expect not ana.open_tab("/complaints/{id}").screen().contains("taken back")
    expect wanted(cata) == ["Card,Day", "1010 0001 2345 6789,2026-03-04"]
    expect findings(cata, id) == "07:00 confirmed, 07:30 confirmed"
    tab.click("Grant $3,000")
    expect details_of(cata, id).answer?.outcome == :refunded(3000) and not tab.is_visible(notice)
  })
}

// The first file has the full day for cards A and B, and the second has the morning for B. Returns
// a complaint about each card.
fn overlapping_files(supervisor: TestClient, rider: TestClient) -> (Text, Text) {
  supervisor.send(loading(lines_of(full_day()) + lines_of(full_day(), card: other_card)))
  load_day(supervisor, morning(), card: other_card)
  (complain(rider, morning()), complain(rider, morning(), card: other_card))
}

test "a day that a later file replaced keeps the later records" with scenarios {
  play(() => {
    (admin, cata, ana) = open_desk()
    (a, b) = overlapping_files(admin, ana)
    was = copy cata.send(Server.records.loads())[1]
    invited("sara", :supervisor).0.send(taking_back(cata, 1))
    expect marks(cata) == [false, true] and recorded(cata, b) == morning()
    expect has_notice(cata, a) and not has_notice(cata, b)
    press_match(cata, b)
    expect settle(cata, b) == :refunded(3000)

    first = copy cata.send(Server.records.loads())[1]
    expect (first.loaded_by, first.loaded_at, first.days, first.taps)
      == ("Admin", was.loaded_at, 2, 8)
    expect takers(cata) == [none, "sara"]
  })
}

test "the records that a load had replaced don't come back" with scenarios {
  play(() => {
    (admin, cata, ana) = open_desk()
    (a, b) = overlapping_files(admin, ana)
    admin.send(taking_back(admin))
    expect marks(cata) == [true, false] and recorded(cata, a) == full_day()
    expect has_notice(cata, b) and not has_notice(cata, a)
    press_match(cata, a)
    expect settle(cata, a) == :refunded(6000)
  })
}

test "a load with nothing left to remove is taken back too" with scenarios {
  lines: Text = each("", lines_of(full_day()))
  play(() => {
    (admin, cata, ana) = open_desk()
    admin.send(loading(lines))
    load_day(admin, morning())
    admin.send(taking_back(admin, 1))
    expect takers(cata) == [none, "Admin"]
    expect recorded(cata, complain(ana, morning())) == morning()
  })
}

test "a refund stands when its records are taken back" with scenarios {
  play(() => {
    (admin, cata, ana) = open_desk()
    id = complain(ana, morning())
    load_day(admin, full_day())
    press_match(cata, id)
    expect settle(cata, id) == :refunded(6000)
    (closed, ledger) = (cata.send(Server.review.one(id)), cata.send(Server.refunds.in_month(none)))
    admin.send(taking_back(admin))
    expect cata.send(Server.review.one(id)) == closed
    expect cata.send(Server.refunds.in_month(none)) == ledger

    second = complain(joined("beto"), morning())
    cata.send(Server.checks.mark(look_up(cata, second, 0), :confirmed))
    expect seen_case(cata, second).value.proposal == :close(:already_refunded)
  })
}

test "a match that comes after the take-back is refused, and the file loads afresh" with scenarios {
  play(() => {
    (admin, cata, ana) = open_desk()
    id = complain(ana, morning())
    replies = (ana.send(Server.complaints.mine()), ana.send(Server.complaints.one(id)))
    load_day(admin, full_day())
    late_match = Server.checks.match_records(comparison(cata, id))
    admin.send(taking_back(admin))
    expect cata.send(late_match) fails e and e.message.contains("no records")
    expect findings(cata, id) == "07:00 unchecked, 07:30 unchecked" and has_notice(cata, id)
    expect (ana.send(Server.complaints.mine()), ana.send(Server.complaints.one(id))) == replies

    load_day(admin, full_day())
    expect takers(cata) == [none, "Admin"] and not has_notice(cata, id)
    press_match(cata, id)
    expect settle(cata, id) == :refunded(6000)
  })
}

test "each open complaint about the day has the notice, until anyone loads that day"
    with scenarios {
  play(() => {
    (admin, cata, ana) = open_desk()
    load_day(admin, full_day())
    admin.send(taking_back(admin))
    ids = [
      complain(ana, morning()),
      complain(admin, morning()),
      complain(ana, morning(), card: other_card),
      complain(ana, morning(), "2026-03-05"),
    ]
    expect ids.map(id => has_notice(admin, id)) == [true, true, false, false]
    load_day(admin, full_day())
    expect ids.all(id => not has_notice(cata, id))
  })
}

test "neither a clerk nor a rider takes a load back" with scenarios {
  play(() => {
    (admin, cata, ana) = open_desk()
    load_day(admin, morning())
    for person in [copy cata, copy ana] {
      expect person.send(taking_back(admin)) fails e and e.kind is :forbidden
    }

    expect admin.send(Server.records.take_back("none")) fails e and e.kind is :not_found
    expect takers(cata) == [none] and recorded(cata, complain(ana, morning())) == morning()
  })
}

test "of two supervisors who take back a load at once, one is refused" with scenarios {
  play(() => {
    (admin, cata, _) = open_desk()
    load_day(admin, morning())
    (call, supervisors) = (taking_back(cata), [copy admin, invited("sara", :supervisor).0])
    statuses = tasks.map_index(2, i => supervisors[i].post_call(call).status())
    expect statuses.sorted() == [200, 400]
    expect takers(cata) == [if statuses[0] == 200 { "Admin" } else { "sara" }]
  })
}

test "a match that races a take-back is made whole or refused" with scenarios {
  play(() => {
    (admin, cata, ana) = open_desk()
    id = complain(ana, morning())
    load_day(admin, full_day())
    people = [copy admin, copy cata]
    sent = [taking_back(admin), Server.checks.match_records(comparison(cata, id))]
    statuses = tasks.map_index(2, i => people[i].post_call(sent[i]).status())
    taps = details_of(cata, id).entries.map(it => it.tap)
    expect statuses == [200, 200] and taps == full_day()
      or statuses == [200, 400] and taps == morning()
    expect marks(cata) == [false]
  })
}

// ## The Records screen

const first_button = "Take back the load of Mar 1, 2027, 4:00 AM"

fn rows(tab: BrowserTab) -> List<Text> {
  tab.texts(css("tbody td")).chunks(5).map(it => it.join(" | "))
}

test "a supervisor is asked first, and the list then says who took it back and when"
    with scenarios, test_tabs {
  play(() => {
    ((admin, cata, ana), sara) = (open_desk(), invited("sara", :supervisor).0)
    _ = overlapping_files(admin, ana)
    wait(1h)
    load_day(admin, morning(), "2026-03-05")
    admin.send(taking_back(admin, 1))
    wait(1h)
    tab = sara.open_tab("/records")
    tab.click(first_button)
    expect tab.has_text(css("dialog"), "It had 2 cards' days and 8 taps.")
    tab.click("Cancel")
    expect takers(cata) == [none, "Admin", none] and marks(cata) == [true, false]

    tab.click(first_button)
    tab.set_network(each(:ok, :lost_reply(1)))
    tab.click("Take back")
    wait(45s)
    expect marks(cata) == [false, false] and not tab.has_text(css("body"), "already")
    taken_back: List<Text> = [
      "Admin | Mar 1, 2027, 4:00 AM | 1 | 2 | Taken back by Admin, Mar 1, 2027, 5:00 AM",
      "Admin | Mar 1, 2027, 4:00 AM | 2 | 8 | Taken back by sara, Mar 1, 2027, 6:00 AM",
    ]
    expect rows(tab) == ["Admin | Mar 1, 2027, 5:00 AM | 1 | 2 | Take back…"] + taken_back
    expect rows(cata.open_tab("/records"))
      == ["Admin | Mar 1, 2027, 5:00 AM | 1 | 2 | –"] + taken_back
  })
}

test "a supervisor whose colleague got there first is told so" with scenarios, test_tabs {
  play(() => {
    ((admin, cata, _), sara) = (open_desk(), invited("sara", :supervisor).0)
    load_day(admin, morning())
    tab = sara.open_tab("/records")
    tab.click(first_button)
    admin.send(taking_back(admin))
    tab.click("Take back")
    expect tab.has_text(css("body"), "That load has already been taken back.")
    expect takers(cata) == ["Admin"]
  })
}

test "the question goes once the screen shows that a colleague has taken the load back"
    with scenarios, test_tabs {
  play(() => {
    ((admin, _, _), sara) = (open_desk(), invited("sara", :supervisor).0)
    load_day(admin, morning())
    tab = sara.open_tab("/records")
    tab.click(first_button)
    admin.send(taking_back(admin))
    wait(15s)
    expect not tab.is_visible(role(:button, "Take back"))
      and rows(tab)[0].contains("Taken back by Admin")
  })
}
