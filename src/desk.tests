import test_tabs { css }
import server/scenarios { wait }
import ../share/samples { morning, other_card, other_spaces, trunk }
import ./checks
import ./helpers { column_texts, complain, joined, look_up, set_fares, settle, signed_in }
import ./main { play }

test "staff start at the desk, which says what a new one lacks" with scenarios, test_tabs {
  play(() => {
    tab = signed_in("admin").open_tab("/")
    expect tab.is_visible("There are no open complaints.")
    expect tab.has_text(css(".alert"), "No fares are in force.")
    expect joined("ana").send(Server.desk.list(:open, Query {})) fails e and e.kind is :forbidden
  })
}

test "the queue has the longest wait first, and the closed tray the latest answer"
    with scenarios, test_tabs {
  play(() => {
    (clerk, ana, beto) = (set_fares(), joined("ana"), joined("beto"))
    _ = settle(clerk, complain(ana, morning(), "2026-02-01"))
    oldest = complain(beto, morning(), card: other_card)
    clerk.send(Server.checks.mark(look_up(clerk, oldest, 0), :confirmed))
    wait(21h)
    newest = complain(ana, morning(), "2026-02-20")
    _ = settle(clerk, complain(ana, morning()[..1], "2026-02-02"))

    tab = clerk.open_tab("/desk")
    expect tab.texts(css(".stats dd")) == ["2", "21 hours ago", "1"]
    expect tab.texts(css("tbody tr:first-child td")) == [
      oldest,
      "beto",
      "1010 0001 5555 0042",
      "Mar 4, 2026",
      "Being checked",
      "1 of 2",
      "21 hours ago",
    ]
    tab.click("Day of travel")
    expect column_texts(tab, 1) == [newest, oldest] and column_texts(tab, 6) == ["0 of 2", "1 of 2"]
    tab.click("Closed")
    expect column_texts(tab, 5) == ["Nothing owed", "Refunded"]
      and column_texts(tab, 6) == ["–", "$3,000"]
    _ = settle(clerk, complain(ana, [trunk("06:00", 9000)], "2026-02-03"))
    tab.click("Refund")
    expect column_texts(tab, 6) == ["–", "$3,000", "$5,800"]
  })
}

test "a complaint is found by its card, its rider or its id" with scenarios, test_tabs {
  play(() => {
    _ = complain(joined("ana"), morning())
    wanted = complain(joined("beto"), morning(), card: other_card)
    tab = signed_in("admin").open_tab("/desk")
    tab.type(
      css("[type=search]"),
      each(
        "1010 0001 5555 0042",
        "1010-0001-5555-0042",
        "1010\u{a0}0001\u{a0}55550042",
        "1010\u{202f}0001\u{202f}5555\u{202f}0042",
        "1010\t0001\t5555\t0042",
        "1010-0001\u{a0}5555-0042",
        "0042",
        "Béto",
        wanted.lower_ascii(),
      ),
    )
    wait(2s)
    expect column_texts(tab, 1) == [wanted]
  })
}

test "a search takes any kind of space as a plain one, even in part of a card" with scenarios {
  play(() => {
    _ = complain(joined("ana"), morning())
    (wanted, clerk) = (complain(joined("beto"), morning(), card: other_card), signed_in("admin"))
    for space in other_spaces {
      for plain in [" 1010 0001 5555 0042 ", "1010-0001 5555-0042", "5555 0042", "beto 0042"] {
        found = clerk.send(Server.desk.list(:open, Query { search: plain.replace(" ", space) }))
        expect found.rows.map(it => it.id) == [wanted]
      }
    }
  })
}
