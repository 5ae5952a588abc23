import calls { Seen }
import test_tabs { css, open_tab }
import server/scenarios { checkpoint, last_as_reply, wait }
import ../share/samples { flat_tariff, morning }
import ./decisions
import ./helpers { complain, id_of, joined, open_desk, set_fares, settle, sign_in_by_form }
import ./main { play }
import ./people
import ./refunds
import ./review

test "a rider is mailed one link when their complaint is granted or declined" with scenarios {
  play(() => {
    (clerk, id) = (set_fares(), complain(joined("ana"), morning()))
    since = checkpoint()
    if each(true, false) {
      _ = settle(clerk, id)
    } else {
      clerk.send(Server.decisions.decline(Seen.of(clerk.send(Server.review.one(id)).case), "No."))
    }

    wait(1m)
    mails = since.outgoing_calls("MAIL ana@example.com")
    expect mails.size == 1 and last_as_reply(mails).contains("https://app.example/complaints/{id}")

    // It names no card, trip or amount.
    expect last_as_reply(mails).body.lines().map(line => Text(line.trim())).join(" ").trim()
      == "The desk has decided complaint {id}. Read the answer here:  https://app.example/complaints/{id}"
  })
}

test "a disabled rider is refunded, and isn't mailed even once they're enabled"
    with scenarios, test_tabs {
  play(() => {
    (admin, cata, ana) = open_desk(flat_tariff)
    (id, ana_id, since) = (complain(ana, morning()), id_of(admin, "ana"), checkpoint())
    admin.send(Server.people.set_disabled(ana_id, true))
    expect settle(cata, id) == :refunded(3000)
    expect cata.send(Server.refunds.in_month(none)).refunds.map(it => (it.complaint_id, it.amount))
      == [(id, 3000)]

    wait(2m)
    admin.send(Server.people.set_disabled(ana_id, false))
    wait(1h)
    expect since.outgoing_calls("MAIL ana@example.com").is_empty()
    tab = open_tab("/complaints/{id}")
    sign_in_by_form(tab, "ana", "a-password")
    expect tab.texts(css(".badge")) == ["Refunded"] and tab.texts(css(".amount")) == ["$3,000"]
  })
}
