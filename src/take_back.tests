// A supervisor takes a load back. The numbered tests are the owner's cases.
import calls { ExportCall }
import tasks
import server/scenarios { TestClient }
import ../share/card { other_card }
import ./account { joined }
import ./checks { comparison, details_of, look_up, press_match }
import ./decisions { seen_case, settle }
import ./main { play }
import ./people { invited }
import ./records { complain_of, flat_desk, full_day, load_day, loading, morning }
import ./records_cases { marks, recorded }
import ./records_file { lines_of }
import ./refunds
import ./review

// `position` counts down the list, from the newest load at 0.
pub fn taking_back(staff: TestClient, position: Int = 0) -> ExportCall<()> {
  Server.records.take_back(staff.send(Server.records.loads())[position].id)
}

fn takers(staff: TestClient) -> List<Text?> {
  staff.send(Server.records.loads()).map(it => it.taken_back_by)
}

// The first file has the full day for cards A and B, and the second has the morning for B. Returns
// a complaint about each card.
fn overlapping_files(supervisor: TestClient, rider: TestClient) -> (Text, Text) {
  supervisor.send(loading(lines_of(full_day()) + lines_of(full_day(), card: other_card)))
  load_day(supervisor, morning(), card: other_card)
  (complain_of(rider, morning()), complain_of(rider, morning(), other_card))
}

test "2. a day that a later file replaced keeps the later records" with scenarios {
  play(() => {
    (admin, cata, ana) = flat_desk()
    (_, b) = overlapping_files(admin, ana)
    was = copy cata.send(Server.records.loads())[1]
    invited("sara", :supervisor).0.send(taking_back(cata, 1))
    expect marks(cata) == [false, true] and recorded(cata, b) == morning()
    press_match(cata, b)
    expect settle(cata, b) == :refunded(3000)

    first = copy cata.send(Server.records.loads())[1]
    expect (first.loaded_by, first.loaded_at, first.days, first.taps)
      == ("Admin", was.loaded_at, 2, 8)
    expect takers(cata) == [none, "sara"]
  })
}

test "2. the records that a load had replaced don't come back" with scenarios {
  play(() => {
    (admin, cata, ana) = flat_desk()
    (a, _) = overlapping_files(admin, ana)
    admin.send(taking_back(admin))
    expect marks(cata) == [true, false] and recorded(cata, a) == full_day()
    press_match(cata, a)
    expect settle(cata, a) == :refunded(6000)
  })
}

test "a load with nothing left to remove is taken back too" with scenarios {
  lines: Text = each("", lines_of(full_day()))
  play(() => {
    (admin, cata, ana) = flat_desk()
    admin.send(loading(lines))
    load_day(admin, morning())
    admin.send(taking_back(admin, 1))
    expect takers(cata) == [none, "Admin"]
    expect recorded(cata, complain_of(ana, morning())) == morning()
  })
}

test "3. a refund stands when its records are taken back" with scenarios {
  play(() => {
    (admin, cata, ana) = flat_desk()
    id = complain_of(ana, morning())
    load_day(admin, full_day())
    press_match(cata, id)
    expect settle(cata, id) == :refunded(6000)
    (closed, ledger) = (cata.send(Server.review.one(id)), cata.send(Server.refunds.in_month(none)))
    admin.send(taking_back(admin))
    expect cata.send(Server.review.one(id)) == closed
    expect cata.send(Server.refunds.in_month(none)) == ledger

    second = complain_of(joined("beto"), morning())
    cata.send(Server.checks.mark(look_up(cata, second, 0), :confirmed))
    expect seen_case(cata, second).value.proposal == :close(:already_refunded)
  })
}

test "5. neither a clerk nor a rider takes a load back" with scenarios {
  play(() => {
    (admin, cata, ana) = flat_desk()
    load_day(admin, morning())
    for person in [copy cata, copy ana] {
      expect person.send(taking_back(admin)) fails e and e.kind is :forbidden
    }

    expect admin.send(Server.records.take_back("none")) fails e and e.kind is :not_found
    expect takers(cata) == [none] and recorded(cata, complain_of(ana, morning())) == morning()
  })
}

test "5. of two supervisors who take back a load at once, one is refused" with scenarios {
  play(() => {
    (admin, cata, _) = flat_desk()
    load_day(admin, morning())
    (call, supervisors) = (taking_back(cata), [copy admin, invited("sara", :supervisor).0])
    statuses = tasks.map_index(2, i => supervisors[i].post_call(call).status())
    expect statuses.sorted() == [200, 400]
    expect takers(cata) == [if statuses[0] == 200 { "Admin" } else { "sara" }]
  })
}

test "a match that races a take-back is made whole or refused" with scenarios {
  play(() => {
    (admin, cata, ana) = flat_desk()
    id = complain_of(ana, morning())
    load_day(admin, full_day())
    people = [copy admin, copy cata]
    sent = [taking_back(admin), Server.checks.match_records(comparison(cata, id))]
    statuses = tasks.map_index(2, i => people[i].post_call(sent[i]).status())
    taps = details_of(cata, id).entries.map(it => it.tap)
    expect statuses == [200, 200] and taps == full_day()
      or statuses == [200, 400] and taps == morning()
    expect marks(cata) == [false]
  })
}
