// Starts the server on stores that earlier releases wrote.
import test_tabs { css }
import server/scenarios { TestClient, anonymous, checkpoint }
import ../share/samples { day, night_and_morning, trunk }
import ./complaints
import ./helpers {
  charges, complain, findings, invited, mailed_code, marks, recorded, settle, signed_in,
  taking_back,
}
import ./main { play_on_store }
import ./records
import ./refunds
import ./reset
import ./review

// No password matches a hash that was made outside a test.
fn returning(name: Str) -> TestClient {
  since = checkpoint()
  anonymous().send(Server.reset.send_link("{name}@example.com"))
  anonymous().send(Server.reset.set_password(mailed_code(name, since), "a-password"))
  signed_in(name)
}

// ## The first release

// It knew of no transfers from the day before. Its store has the flat fares, and Ana's complaints
// with every tap confirmed by Admin.
const first_store = embed "../test/support/first_release/"

// These have the taps of `night_and_morning`.
const nothing_owed = "TGGC-92FM"  // about 2026-12-01
const declined = "M38N-QPX9"
const still_open = "5GMF-V39M"

// This has 00:10 zonal $200, 00:40 trunk $3,200 and 01:00 cable $3,200.
const refunded = "4T7J-4537"

// These have one trunk bus at $32,000.
const refunded_alone = "5XFT-2729"
const large_and_open = "J3R8-P82F"

test "a complaint that the first release closed shows the same replay and outcome"
    with scenarios, test_tabs {
  (name, screen, id, status) = each(
    ("ana", "complaints", nothing_owed, "Nothing owed"),
    ("admin", "desk", nothing_owed, "Nothing owed"),
    ("admin", "desk", declined, "Declined"),
  )
  play_on_store(first_store, () => {
    tab = returning(name).open_tab("/{screen}/{id}")
    expect tab.texts(css(".verdict h2")) == [status]
    expect charges(tab) == [
      "00:10 Zonal bus | Full fare | $200 | $3,200 | $3,000 under",
      "07:00 Trunk bus | Full fare | $3,200 | $3,200 | None",
      "07:30 Zonal bus | Transfer | $3,200 | $200 | $3,000 over",
    ]
    expect tab.texts(css(".totals dd")) == ["$6,600", "$6,600", "$0"]
    expect tab.texts(css(".window"))
      == ["Transfer window 00:10 to 02:00", "Transfer window 07:00 to 08:50"]
  })
}

test "a complaint that the first release left open, or that's sent again, gets today's replay"
    with scenarios {
  play_on_store(first_store, () => {
    (clerk, ana) = (returning("admin"), returning("ana"))
    expect settle(clerk, still_open) == :refunded(3000)
    expect settle(clerk, complain(ana, night_and_morning("00:10"), "2026-12-01")) == :refunded(3000)
    expect ana.send(Server.complaints.one(nothing_owed)).status is :nothing_owed
  })
}

test "a finding that the first release saved counts toward the need for a second person"
    with scenarios {
  play_on_store(first_store, () => {
    expect settle(returning("admin"), large_and_open) fails e and e.kind is :forbidden
    expect settle(invited("cata", :clerk).0, large_and_open) == :refunded(28_800)
  })
}

test "the ledger has the first release's refunds, and their overcharges as they were found"
    with scenarios {
  play_on_store(first_store, () => {
    ledger = returning("admin").send(Server.refunds.in_month(day("2027-01-08").year_month()))
    expect ledger.refunds.map(it => (it.complaint_id, it.amount, it.granted_by))
      == [(refunded_alone, 28_800, "Admin"), (refunded, 3000, "Admin")]
    expect ledger.by_service.map(it => it.amount) == [31_800, 0, 0, 3000]
  })
}

// ## Before a load could be taken back

// This has the flat fares, and Ana's complaints of one trunk bus at $32,000 on each of two cards.
// Admin loaded that tap for both cards, and then a $3,200 one for the second. Cata matched the
// first complaint.
const store_with_loads = embed "../test/support/before_take_back/"

const matched = "NVXP-WNVW"
const replaced = "V7J8-9MRD"

test "a load that an earlier release saved is taken back" with scenarios {
  play_on_store(store_with_loads, () => {
    admin = returning("admin")
    expect marks(admin) == [true, true]
    admin.send(taking_back(admin, 1))
    expect admin.send(Server.records.loads()).map(it => (it.days, it.taken_back?.by))
      == [(1, none), (2, "Admin")]
    expect marks(admin) == [false, true] and admin.send(Server.review.one(matched)).was_taken_back
    expect recorded(admin, replaced) == [trunk("07:00")]

    expect findings(admin, matched) == "07:00 confirmed"
    expect settle(admin, matched) fails e and e.kind is :forbidden
    expect settle(invited("dario", :clerk).0, matched) == :refunded(28_800)
  })
}
