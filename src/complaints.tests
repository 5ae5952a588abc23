import server/scenarios { anonymous, kill, start, wait }
import ../share/samples { day, morning, trunk, usual_tariff }
import ../share/tariff { Tariff }
import ./checks
import ./fares
import ./helpers { change_of_day, complain, joined, look_up, report_of, set_fares, settle }
import ./main { play }
import ./report { ReportedTap }

test "a rider sees only their own complaints, even about the same card" with scenarios {
  play(() => {
    (ana, beto) = (joined("ana"), joined("beto"))
    (anas, betos) = (complain(ana, morning()), complain(beto, morning()))
    expect beto.send(Server.complaints.mine()).map(it => it.id) == [betos]
    expect beto.send(Server.complaints.one(anas)) fails e and e.kind is :not_found
    expect anonymous().send(Server.complaints.one(anas)) fails e and e.kind is :signed_out
  })
}

test "a complaint goes by the fares of its own day" with scenarios {
  play(() => {
    february = Tariff { ..usual_tariff, window_minutes: 20 }
    set_fares().send(Server.fares.add(day("2026-02-01"), february))
    ana = joined("ana")
    windows = ["2025-12-31", "2026-01-01", "2026-01-31", "2026-02-01"].map(date => {
      ana.send(Server.complaints.one(complain(ana, morning(), date))).tariff?.window_minutes else 0
    })

    expect windows == [0, 110, 110, 20]
  })
}

test "a tap that hasn't happened yet in Bogotá is refused" with scenarios {
  play(() => {
    ana = joined("ana")
    expect complain(ana, morning(), "2027-03-02") fails e
      and e.message == "That day hasn't come yet."
    expect complain(ana, [trunk("04:30")], "2027-03-01") fails e
      and e.message == "That time hasn't come yet."
    _ = complain(ana, [trunk("04:00")], "2027-03-01")
  })
}

test "a complaint lists from 1 to 30 taps, each with its own id" with scenarios {
  play(() => {
    (ana, tap) = (joined("ana"), trunk("06:00"))
    expect complain(ana, []) fails e and e.message == "List at least one tap."
    expect complain(ana, List.filled(31, tap)) fails e and e.message == "List at most 30 taps."
    twins = Report { ..report_of([]), taps: List.filled(2, ReportedTap { id: 1, tap }) }
    expect ana.send(Server.complaints.file(twins)) fails e
      and e.message == "Two taps have the same id."
    _ = complain(ana, List.filled(30, tap))
  })
}

test "a rider has one open complaint for a card's day, and 20 in all" with scenarios {
  play(() => {
    ana = joined("ana")
    for number in 10..30 { _ = complain(ana, morning(), "2026-01-{number}") }
    expect complain(ana, morning(), "2026-01-10") fails e and e.message.contains("already have")
    expect complain(ana, morning()) fails e and e.message.contains("20 open complaints")
  })
}

test "a complaint is filed once, even if it's sent again after a restart" with scenarios {
  play(() => {
    ana = joined("ana")
    same_call = ana.with_header("idempotency-key", "first-complaint")
    id = complain(same_call, morning())
    kill()
    start([])
    expect complain(same_call, morning()) == id
    expect ana.send(Server.complaints.mine()).size == 1
  })
}

test "changing a complaint doesn't give a rider two open ones about a card's day" with scenarios {
  play(() => {
    ana = joined("ana")
    (id, other_id) = (complain(ana, morning()), complain(ana, morning(), "2026-03-03"))
    expect ana.send(Server.complaints.amend(id, change_of_day())) fails e
      and e.message.contains("already have")
    ana.send(Server.complaints.withdraw(other_id))
    expect ana.send(Server.complaints.amend(id, change_of_day())).day == day("2026-03-03")
  })
}

test "nobody else can change or withdraw a rider's complaint" with scenarios {
  play(() => {
    id = complain(joined("ana"), morning())
    for other in [joined("beto"), set_fares()] {
      expect other.send(Server.complaints.amend(id, change_of_day())) fails e
        and e.kind is :not_found
      expect other.send(Server.complaints.report_to_amend(id)) fails e and e.kind is :not_found
      expect other.send(Server.complaints.withdraw(id)) fails e and e.kind is :not_found
    }
  })
}

test "a complaint can't be changed once checking begins, or withdrawn once it's decided"
    with scenarios {
  play(() => {
    (clerk, ana) = (set_fares(), joined("ana"))
    id = complain(ana, morning())
    clerk.send(Server.checks.mark(look_up(clerk, id, 0), :confirmed))
    expect ana.send(Server.complaints.amend(id, change_of_day())) fails e
      and e.message.contains("A clerk has begun")
    _ = settle(clerk, id)
    expect ana.send(Server.complaints.withdraw(id)) fails e and e.message.contains("is closed")
  })
}

test "a complaint whose id is taken gets a spare one" {
  var db = State {}
  db.complaints.insert("CCCC-CCCC", Private("ana", report_of([]).to_complaint(Moment.epoch())))
  ids: List<Text> = ["CCCC-CCCC", "DDDD-DDDD"]
  expect first_unused(db, ids) == "DDDD-DDDD"
}

test "withdrawing complaints doesn't let a rider file without end" with scenarios {
  play(() => {
    ana = joined("ana")
    for _ in 0..30 {
      ana.send(Server.complaints.withdraw(complain(ana, morning())))
    }

    expect complain(ana, morning()) fails e and e.message.contains("try again tomorrow")
    wait(24h)
    _ = complain(ana, morning())
  })
}
