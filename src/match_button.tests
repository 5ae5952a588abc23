// A clerk presses "Match with the records".
import tasks
import test_tabs { css }
import server/scenarios { wait }
import ../share/samples { evening, full_day, morning, zonal }
import ./checks
import ./helpers {
  comparison, complain, details_of, load_day, match_button, open_desk, press_match,
}
import ./main { play }
import ./review

test "the records stand beside the rider's taps, and matching is in the history"
    with scenarios, test_tabs {
  play(() => {
    (admin, cata, ana) = open_desk()
    id = complain(ana, morning())
    load_day(admin, evening() + [zonal("07:32", 200)] + morning()[..1])
    press_match(admin, id)
    load_day(admin, evening()[..1] + morning())
    tab = cata.open_tab("/desk/{id}")
    expect tab.texts(css(".recorded tbody td")).chunks(2).map(it => it.join(" "))
      == ["07:00 Trunk bus $3,200", "07:30 Zonal bus $3,200", "17:00 Trunk bus $3,200"]

    tab.set_network(each(:ok, :lost_reply(1)))
    tab.click(match_button)
    wait(45s)
    expect tab.texts(css(".history p")) == [
      "Admin confirmed the 07:00 trunk bus",
      "Admin corrected the 07:30 zonal bus",
      "Admin added the 17:00 trunk bus",
      "Admin added the 17:40 zonal bus",
      "cata removed the 17:40 zonal bus",
      "cata confirmed the 07:00 trunk bus",
      "cata confirmed the 07:30 zonal bus",
      "cata added the 17:00 trunk bus",
    ]
  })
}

test "it's the main button just while a tap is unchecked" with scenarios, test_tabs {
  play(() => {
    (admin, cata, ana) = open_desk()
    load_day(admin, morning())
    (tab, main_button) = (cata.open_tab("/desk/{complain(ana, morning())}"), css("main .primary"))
    expect tab.texts(main_button) == [match_button]
    tab.click("Confirm the 07:00 trunk bus")
    expect tab.texts(main_button) == [match_button]
    tab.click(match_button)
    expect tab.texts(main_button) == ["Grant $3,000"] and tab.is_visible(match_button)
    tab.click("Undo the 07:30 zonal bus")
    expect tab.texts(main_button) == [match_button]
  })
}

test "two clerks who match at once add each tap once" with scenarios {
  play(() => {
    (admin, cata, ana) = open_desk()
    (id, clerks) = (complain(ana, morning()), [copy admin, copy cata])
    load_day(admin, full_day())
    call = Server.checks.match_records(comparison(cata, id))
    expect tasks.map_index(2, i => clerks[i].post_call(call).status()).sorted() == [200, 400]
    expect details_of(cata, id).entries.map(it => it.tap) == full_day()
  })
}

test "staff neither see nor match the records of their own complaint" with scenarios, test_tabs {
  play(() => {
    (admin, cata, _) = open_desk()
    id = complain(cata, morning())
    load_day(admin, full_day())
    expect cata.send(Server.review.one(id)).records is none
    expect not cata.open_tab("/desk/{id}").is_visible(match_button)
    expect cata.send(Server.checks.match_records(comparison(admin, id))) fails e
      and e.kind is :forbidden
  })
}

test "a day with more taps than a complaint holds is shown a page at a time"
    with scenarios, test_tabs {
  play(() => {
    (admin, cata, ana) = open_desk()
    load_day(admin, List.filled(50, morning()[0]) + evening())
    tab = cata.open_tab("/desk/{complain(ana, morning())}")
    expect tab.count(css(".recorded tbody tr")) == 50
    tab.click("Next page")
    expect tab.texts(css(".recorded .tap-name")) == ["17:00 Trunk bus", "17:40 Zonal bus"]
  })
}
