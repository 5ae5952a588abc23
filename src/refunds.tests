import test_tabs { css }
import server/scenarios { anonymous, wait }
import ../share/samples { morning, other_card, tap_at, trunk }
import ./helpers { column_texts, complain, joined, set_fares, settle }
import ./main { play }

test "the ledger adds up what was granted, and nothing else" with scenarios, test_tabs {
  play(() => {
    (clerk, ana) = (set_fares(), joined("ana"))
    _ = settle(clerk, complain(ana, morning()))
    expect settle(clerk, complain(ana, morning())) == :already_refunded
    _ = complain(ana, morning(), "2026-02-01")
    wait(1m)
    mixed = [trunk("06:00", 3000), tap_at("06:30", :cable, 1500)]
    last = complain(ana, mixed, "2026-02-02", other_card)
    _ = settle(clerk, last)

    tab = clerk.open_tab("/refunds")
    expect tab.texts(css(".amount")) == ["$3,800"] and tab.is_visible("In 2 refunds")
    expect tab.texts(css(".bars .number"))
      == ["$0 on 0 taps", "$3,000 on 1 tap", "$0 on 0 taps", "$1,000 on 1 tap"]
    bar = css(".bars li:last-child progress")
    expect tab.attribute(bar, "value") == "1000" and tab.attribute(bar, "max") == "3000"
    expect tab.texts(css("tbody tr:first-child td"))
      == [last, "1010 0001 5555 0042", "Feb 2, 2026", "Mar 1, 2027", "Admin", "$800"]
    expect column_texts(tab, 6) == ["$800", "$3,000"]
    tab.click("Previous month")
    expect tab.is_visible("Refunds in February 2027") and tab.count(css(".empty")) == 1
  })
}

test "staff download a month's refunds, which ends at midnight in Bogotá" with scenarios {
  play(() => {
    wait(30 * 24h + 19h)  // It's now 23:00 on March 31.
    (clerk, ana) = (set_fares(), joined("ana"))
    in_march = complain(ana, morning())
    _ = settle(clerk, in_march)
    wait(1h)
    _ = settle(clerk, complain(ana, morning(), "2027-03-30"))

    path = "/downloads/refunds/2027-03"
    expect clerk.get(path).body.lines()[1..].map(line => Text(line.trim()))
      == ["{in_march},1010 0001 2345 6789,2026-03-04,3000,2027-03-31,Admin"]
    expect clerk.send(Server.refunds.in_month(none)).refunds.map(it => "{it.day}") == ["2027-03-30"]
    expect ana.get(path).status() == 403 and anonymous().get(path).status() == 401
  })
}
