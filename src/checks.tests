import tasks
import extra/data_table { Query }
import server/scenarios { TestClient }
import ../share/samples { morning, trunk, zonal }
import ./complaints
import ./desk
import ./helpers {
  complain, confirm_all, details_of, invited, joined, look_up, set_fares, signed_in,
}
import ./main { play }
import ./review

test "confirming the rest leaves earlier findings as they were" with scenarios {
  play(() => {
    (clerk, id) = (invited("cata", :clerk).0, complain(joined("ana"), morning()))
    clerk.send(Server.checks.mark(look_up(clerk, id, 0), :not_found))
    confirm_all(clerk, id)
    expect details_of(clerk, id).entries.map(it => it.finding) == [:not_found, :confirmed]
  })
}

test "nobody checks their own taps, whatever their role" with scenarios {
  play(() => {
    (ana, other) = (invited("ana", each(:rider, :clerk, :supervisor)).0, signed_in("admin"))
    id = complain(ana, morning())
    seen = Seen.of(details_of(other, id))
    expect ana.send(Server.checks.mark(look_up(other, id, 0), :confirmed)) fails e
      and e.kind is :forbidden
    expect ana.send(Server.checks.confirm_unchecked(seen)) fails e and e.kind is :forbidden
    expect ana.send(Server.checks.add_tap(seen, trunk("07:00"))) fails e and e.kind is :forbidden
  })
}

test "two clerks who add the same tap at once add it once" with scenarios {
  play(() => {
    clerks = [invited("cata", :clerk).0, signed_in("admin")]
    id = complain(joined("ana"), morning())
    confirm_all(clerks[0], id)
    adding = Server.checks.add_tap(Seen.of(details_of(clerks[0], id)), trunk("18:00"))
    _ = tasks.map_index(2, i => clerks[i].post_call(adding))
    expect details_of(clerks[0], id).entries.size == 3
  })
}

test "a tap is only added beside a confirmed one, and never in the future" with scenarios {
  play(() => {
    (clerk, id) =
      (signed_in("admin"), complain(joined("ana"), [zonal("03:50", 2900)], "2027-03-01"))
    (past, future) = (trunk("03:55"), trunk("05:00"))
    expect clerk.send(Server.checks.add_tap(Seen.of(details_of(clerk, id)), past)) fails e
      and e.message == "Confirm one of the rider's own taps first."
    confirm_all(clerk, id)
    for call in [
      Server.checks.add_tap(Seen.of(details_of(clerk, id)), future),
      Server.checks.mark(look_up(clerk, id, 0), :corrected(future)),
    ] {
      expect clerk.send(call) fails e and e.message == "That time hasn't come yet."
    }
  })
}

// Confirms the rider's only tap, and adds two that were overcharged by $3,000.
fn with_added_taps(rider: TestClient, clerk: TestClient) -> Text {
  id = complain(rider, [trunk("03:00")])
  confirm_all(clerk, id)
  for tap in morning() {
    clerk.send(Server.checks.add_tap(Seen.of(details_of(clerk, id)), tap))
  }

  id
}

test "added taps aren't sent or counted while none of the rider's own is confirmed" with scenarios {
  play(() => {
    (clerk, ana) = (set_fares(), joined("ana"))
    id = with_added_taps(ana, clerk)
    finding = each(Finding.not_found, Finding.unchecked)
    clerk.send(Server.checks.mark(look_up(clerk, id, 0), finding))
    expect ana.send(Server.complaints.one(id)).entries.map(it => it.finding) == [finding]
    expect ana.send(Server.complaints.mine())[0].entries.size == 1
    expect clerk.send(Server.desk.list(:open, Query {})).rows[0].taps == 1
    expect clerk.send(Server.review.one(id)).case.proposal
      == if finding is :unchecked { :check_taps } else { :close(:not_in_records) }

    ana.send(Server.complaints.withdraw(id))
    expect ana.send(Server.complaints.one(id)).entries.size == 1
  })
}

test "a clerk who undoes a tap to correct it doesn't lose those that were added" with scenarios {
  play(() => {
    (clerk, ana) = (set_fares(), joined("ana"))
    id = with_added_taps(ana, clerk)
    clerk.send(Server.checks.mark(look_up(clerk, id, 0), :unchecked))
    clerk.send(Server.checks.mark(look_up(clerk, id, 0), :corrected(trunk("03:05"))))
    expect ana.send(Server.complaints.one(id)).entries.size == 3
    expect clerk.send(Server.review.one(id)).case.proposal == :close(:refunded(3000))
  })
}

test "a clerk can bring a complaint to 50 taps, and no further" with scenarios {
  play(() => {
    (clerk, tap) = (signed_in("admin"), trunk("06:00"))
    id = complain(joined("ana"), List.filled(30, tap))
    confirm_all(clerk, id)
    for _ in 30..50 {
      clerk.send(Server.checks.add_tap(Seen.of(details_of(clerk, id)), tap))
    }

    expect clerk.send(Server.checks.add_tap(Seen.of(details_of(clerk, id)), tap)) fails e
      and e.message == "A complaint holds at most 50 taps."
  })
}
