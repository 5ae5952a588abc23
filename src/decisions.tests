import tasks
import server/scenarios { kill, start }
import ../share/samples { morning, other_card, tap_at, trunk }
import ./checks
import ./complaints
import ./helpers {
  complain, details_of, invited, joined, look_up, make_zonal_transfers_free, open_desk, outcome_of,
  ready_to_accept, seen_case, set_fares, settle, signed_in,
}
import ./main { play }

test "a card's day is refunded once, whoever asks, and even after a restart" with scenarios {
  play(() => {
    (clerk, ana, beto) = (set_fares(), joined("ana"), joined("beto"))
    expect settle(clerk, complain(ana, morning())) == :refunded(3000)
    kill()
    start([])
    expect settle(clerk, complain(ana, morning())) == :already_refunded
    expect settle(clerk, complain(beto, [trunk("18:00", 9000)])) == :already_refunded
    expect settle(clerk, complain(ana, morning(), "2026-03-03")) == :refunded(3000)
    expect settle(clerk, complain(ana, morning(), card: other_card)) == :refunded(3000)
  })
}

test "someone who only knows a card's number isn't told that its day was refunded" with scenarios {
  play(() => {
    (clerk, eva) = (set_fares(), joined("eva"))
    _ = settle(clerk, complain(joined("ana"), morning()))
    id = complain(eva, [tap_at("12:34", :cable, 1)])
    expect clerk.send(Server.decisions.accept(seen_case(clerk, id), "")) fails e
      and e.message == "Check every tap first."
    clerk.send(Server.checks.mark(look_up(clerk, id, 0), :not_found))
    clerk.send(Server.decisions.accept(seen_case(clerk, id), ""))
    expect eva.send(Server.complaints.one(id)).status is :not_in_records
  })
}

test "a complaint that's owed nothing doesn't use up the day's refund" with scenarios {
  play(() => {
    (clerk, ana) = (set_fares(), joined("ana"))
    expect settle(clerk, complain(ana, morning()[..1])) == :nothing_owed
    expect settle(clerk, complain(ana, morning())) == :refunded(3000)
  })
}

test "two clerks race to grant two complaints about one day, and one grant succeeds"
    with scenarios {
  play(() => {
    (admin, cata, ana) = open_desk()
    clerks = [admin, cata]
    ids = [ana, joined("beto")].map(rider => complain(rider, morning()))
    grants = ids.map(id => ready_to_accept(clerks[0], id))
    simulate(only: [], () => {
      replies = tasks.map_index(4, i => clerks[i / 2].post_call(grants[i % 2]))
      expect replies.count(reply => reply.status() == 200) == 1
      expect replies.all(reply => reply.status() < 500)
    })

    expect ids.filter_map(id => outcome_of(clerks[0], id)) == [:refunded(3000)]
  })
}

test "a refund is granted once, even if the server crashes or its disk fails" with scenarios {
  play(() => {
    (clerk, ana) = (set_fares(), joined("ana"))
    id = complain(ana, morning())
    (grant, same_call) = (ready_to_accept(clerk, id), clerk.with_header("idempotency-key", "grant"))
    _ = simulate(() => same_call.post_call(grant))
    same_call.send(grant)
    expect outcome_of(clerk, id) == some(:refunded(3000))
    expect settle(clerk, complain(ana, morning())) == :already_refunded
  })
}

test "nothing is granted until every tap is checked and the day has fares" with scenarios {
  play(() => {
    (clerk, id) = (signed_in("admin"), complain(joined("ana"), morning()))
    clerk.send(Server.checks.mark(look_up(clerk, id, 0), :confirmed))
    expect clerk.send(Server.decisions.accept(seen_case(clerk, id), "")) fails e
      and e.message == "Check every tap first."
    expect settle(clerk, id) fails e and e.message.contains("enter that day's fares")
  })
}

test "a grant races a withdrawal or an undone tap, and just one of them is saved" with scenarios {
  play(() => {
    (sara, cata, ana) = open_desk()
    id = complain(ana, morning())
    grant = ready_to_accept(sara, id)
    (rival, rival_call) = if each(true, false) {
      (ana, Server.complaints.withdraw(id))
    } else {
      (cata, Server.checks.mark(look_up(sara, id, 1), :unchecked))
    }

    is_saved = simulate(only: [], () => tasks.map_index(2, i => {
      reply = if i == 0 { sara.post_call(grant) } else { rival.post_call(rival_call) }
      expect reply.status() < 500
      reply.status() == 200
    }))

    expect is_saved[0] != is_saved[1]
    expect (outcome_of(sara, id) == some(:refunded(3000))) == is_saved[0]
    expect settle(sara, complain(joined("beto"), morning()))
      == if is_saved[0] { :already_refunded } else { :refunded(3000) }
  })
}

test "a closed complaint stays as it was decided" with scenarios {
  play(() => {
    (clerk, id) = (set_fares(), complain(joined("ana"), morning()))
    _ = settle(clerk, id)
    decided = details_of(clerk, id)
    make_zonal_transfers_free(clerk)
    for call in [
      Server.checks.mark(look_up(clerk, id, 0), :not_found),
      Server.decisions.decline(seen_case(clerk, id), "No."),
      Server.decisions.accept(seen_case(clerk, id), ""),
    ] {
      expect clerk.send(call) fails e
        and e.message == "This complaint is closed. It was marked “Refunded”."
    }

    expect details_of(clerk, id) == decided
  })
}

test "nobody decides their own complaint, whatever their role" with scenarios {
  play(() => {
    (other, ana) = (set_fares(), invited("ana", each(:rider, :clerk, :supervisor)).0)
    id = complain(ana, morning())
    expect ana.send(ready_to_accept(other, id)) fails e and e.kind is :forbidden
    expect ana.send(Server.decisions.decline(seen_case(other, id), "No.")) fails e
      and e.kind is :forbidden
  })
}
