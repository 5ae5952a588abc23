import calls { Edit, Seen }
import server/access_test { Customer }
import server/request_search
import server/scenarios { TestClient, anonymous }
import server/two_worlds
import ../share/entries { Finding }
import ../share/samples { day, morning, tap_at, trunk, usual_tariff, zonal }
import ../share/tariff { Service }
import ./checks
import ./complaints
import ./fares
import ./helpers {
  change_of_day, complain, confirm_all, details_of, invited, joined, lines_of, load_day, loading,
  look_up, press_match, report_of, seen_case, set_fares, settle, signed_in, taking_back,
}
import ./main { play }
import ./people
import ./report { Report }

// This finds each export by itself, and fails if a rider can see or change what's another's, or use
// what's only for staff.
test "each route keeps users apart" with scenarios {
  set_time_limit(5m)
  access_test.run(play, set_up_users, [
    :shared("/_calls/account/join"),
    :shared("/_calls/reset/*"),
    :shared("/_calls/fares/periods"),
    :shared("/_calls/fares/on_day"),
  ])
}

// The test above lets a `:shared` route send anything. This one plays a scene twice, changing only
// a secret, and fails if any route then sends an outsider something different.
test "a rider can't tell what anyone else's email address is" with scenarios {
  set_time_limit(5m)
  two_worlds.run(play, worlds => {
    (admin, (bo, _)) = (signed_in("admin"), invited("bo"))
    _ = worlds.secretly_either(
      owner: admin,
      outsiders: [bo, anonymous()],
      () => admin.post_call(Server.people.invite("Ann", "ann@example.com", :rider)),
      () => admin.post_call(Server.people.invite("Ann", "amy@example.com", :rider)),
    )
  })
}

test "a rider can't tell that someone else has complained about a card" with scenarios {
  set_time_limit(5m)
  is_refunded = each(false, true)
  two_worlds.run(play, worlds => {
    (clerk, ana, beto) = (set_fares(), joined("ana"), joined("beto"))
    _ = worlds.secretly(owner: ana, outsiders: [beto, anonymous()], () => {
      id = complain(ana, morning())
      if is_refunded { _ = settle(clerk, id) }
      ana.post_call(Server.complaints.one(id))
    })

    _ = beto.send(Server.complaints.amend(complain(beto, morning()), change_of_day()))
    _ = complain(beto, morning())
  })
}

test "a rider can't tell that the records of their card's day are loaded" with scenarios {
  set_time_limit(5m)
  recorded = lines_of(morning()[..each(1, 2)])
  two_worlds.run(play, worlds => {
    (admin, ana) = (set_fares(), joined("ana"))
    (checked, waiting) = (complain(ana, morning()), complain(ana, morning(), "2026-02-24"))
    confirm_all(admin, checked)
    _ = worlds.secretly(
      owner: admin,
      outsiders: [ana, anonymous()],
      () => admin.post_call(loading(recorded)),
    )
    _ = ana.send(Server.complaints.one(checked))
    ana.send(Server.complaints.withdraw(waiting))
  })
}

test "a rider can't tell that the records of their card's day were taken back" with scenarios {
  set_time_limit(5m)
  two_worlds.run(play, worlds => {
    (admin, ana) = (set_fares(), joined("ana"))
    id = complain(ana, morning())
    load_day(admin, morning())
    press_match(admin, id)
    _ = worlds.secretly(
      owner: admin,
      outsiders: [ana, anonymous()],
      () => admin.post_call(taking_back(admin)),
    )
    _ = ana.send(Server.complaints.one(id))
  })
}

// A seed takes about a minute, so this tries two and not all 128.
test "no request breaks a rule or crashes" with scenarios {
  set_time_limit(10m)
  request_search.run(play, each(1, 2), set_up_users)
}

// List what a lower role may use after `except`, so that a route that's added later is refused too.
const only_for_supervisors = "/_calls/fares/* /_calls/people/* /_calls/records/load /_calls/records/take_back except /_calls/fares/periods /_calls/fares/on_day"

// This is called for each of two users, on one server. If the test can't make an export work, it
// prints a line to add here, and a release waits for that.
fn set_up_users(name: Str) -> Customer {
  (user, signed_out, admin) = (joined(name), joined("old-{name}"), signed_in("admin"))
  expect signed_out.post("/_calls/sign_out", "").status() == 204
  ((clerk, _), (leaver, leaver_id)) =
    (invited("clerk-{name}", :clerk), invited("left-{name}", :clerk))
  first_day = day(if name == access_test.names[0] { "2026-01-01" } else { "2025-01-01" })
  admin.send(Server.fares.add(first_day, usual_tariff))
  _ = admin.send(Server.fares.correct(first_day, Edit.of(usual_tariff, usual_tariff)))

  // This one is left ready to grant. The access test only finds it if it's filed first.
  confirm_all(clerk, complain(user, morning(), "2026-02-19"))
  id = complain(user, morning())
  _ = user.send(Server.complaints.amend(id, change_of_day()))
  _ = complain(user, Service.all.map(service => tap_at("06:00", service, 3200)))
  _ = settle(clerk, id)
  declined = complain(user, morning(), "2026-02-20")
  clerk.send(Server.decisions.decline(seen_case(clerk, declined), "No, {name}."))
  amend_and_undo(user, name)
  check_and_undo(user, clerk)
  load_day(admin, morning(), "2026-02-21")
  admin.send(taking_back(admin))
  load_day(admin, morning(), "2026-02-18")

  // Matching this one again leaves it looking the same, so the search can replay that.
  matched = complain(user, morning(), "2026-02-18")
  for _ in 0..2 { press_match(clerk, matched) }
  Customer {
    people: [user],
    staff: [copy admin, copy clerk],  // They may see every user's data.
    staff_only: [
      "/_calls/checks/*", "/_calls/decisions/*", "/_calls/desk/*", "/_calls/refunds/*",
      "/downloads/*", "/_calls/review/*", "/_calls/people/*", "/_calls/fares/add",
      "/_calls/fares/correct", "/_calls/fares/remove", "/_calls/records/*",
    ],
    refused: [(signed_out, "/_calls/account/me"), (clerk, only_for_supervisors)],
    leavers: [(leaver, admin.new_call(Server.people.set_disabled(leaver_id, true)))],
  }
}

// A write says what its sender saw, so the search can only replay one on a complaint that still
// looks like that. These two leave theirs open, and as they found it.
fn amend_and_undo(rider: TestClient, name: Str) {
  report = Report { ..report_of(morning(), "2026-02-21"), story: "I'm {name}." }
  moved = Report { ..report, day: day("2026-02-22") }
  id = rider.send(Server.complaints.file(report))
  _ = rider.send(Server.complaints.amend(id, Edit.of(report, moved)))
  _ = rider.send(Server.complaints.amend(id, Edit.of(moved, report)))
}

fn check_and_undo(rider: TestClient, clerk: TestClient) {
  // On the morning's taps, the access test can't get every kind of finding to work.
  id = complain(rider, [zonal("06:00", 2900), trunk("06:40")], "2026-02-23")
  clerk.send(Server.checks.mark(look_up(clerk, id, 0), :confirmed))
  findings: List<Finding> = [:not_found, :corrected(zonal("06:45", 2900)), :confirmed]
  for finding in findings {
    clerk.send(Server.checks.mark(look_up(clerk, id, 1), finding))
    clerk.send(Server.checks.mark(look_up(clerk, id, 1), :unchecked))
  }

  confirm_all(clerk, id)
  clerk.send(Server.checks.mark(look_up(clerk, id, 1), :unchecked))
  for service in Service.all {
    clerk.send(
      Server.checks.add_tap(Seen.of(details_of(clerk, id)), tap_at("18:00", service, 3500))
    )
    clerk.send(Server.checks.mark(look_up(clerk, id, 2), :unchecked))
  }
}
