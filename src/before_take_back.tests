// Starts the server on a store that was written before a load could be taken back. It has the flat
// fares, and Ana's complaints of one trunk bus at $32,000 on each of two cards. Admin loaded that
// tap for both cards, and then a $3,200 one for the second. Cata matched the first complaint.
import server/scenarios
import ../share/samples { trunk }
import ./first_release { returning }
import ./helpers { findings, invited, marks, recorded, settle, taking_back }
import ./main { play_on_store }
import ./records
import ./review

const saved = embed "../test/support/before_take_back/"

const matched = "NVXP-WNVW"
const replaced = "V7J8-9MRD"

test "6. a load that an earlier release saved is taken back" with scenarios {
  play_on_store(saved, () => {
    admin = returning("admin")
    expect marks(admin) == [true, true]
    admin.send(taking_back(admin, 1))
    expect admin.send(Server.records.loads()).map(it => (it.days, it.taken_back_by))
      == [(1, none), (2, "Admin")]
    expect marks(admin) == [false, true] and admin.send(Server.review.one(matched)).was_taken_back
    expect recorded(admin, replaced) == [trunk("07:00")]

    expect findings(admin, matched) == "07:00 confirmed"
    expect settle(admin, matched) fails e and e.kind is :forbidden
    expect settle(invited("dario", :clerk).0, matched) == :refunded(28_800)
  })
}
