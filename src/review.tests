// A clerk checks a complaint on the page.
import test_tabs { css }
import server/scenarios
import ../share/taps { tap_at }
import ./account { joined }
import ./complaints { charged_twice, complain }
import ./fares { set_usual_fares }
import ./main { play }
import ./people { invited }
import ./report { type_tap }

test "the replay follows the records, and not the rider's account" with scenarios, test_tabs {
  play(() => {
    _ = set_usual_fares()
    id = complain(joined("ana"), charged_twice() + [tap_at("07:00", :cable, 3500)])
    tab = invited("cata", :clerk).0.open_tab("/desk/{id}")
    expect tab.is_visible("0 of 3 checked") and tab.is_visible("There are no taps to replay.")
    expect tab.is_visible("1010 0001 2345 6789") and tab.is_visible("Friday, February 26, 2027")

    tab.click("Confirm the 06:00 zonal bus")
    tab.click("Not found: the 07:00 cable car")
    expect tab.is_visible("2 of 3 checked")
    tab.click("Correct the 06:40 trunk bus")
    tab.click("Save tap")
    expect tab.has_text(css("dialog"), "confirm it instead")
    tab.type("Recorded amount", "1200")
    tab.click("Save tap")
    expect tab.texts(css(".finding")) == ["Confirmed", "Corrected", "Not in the records"]
    expect tab.texts(css(".charged-tap:not(.struck)"))
      == ["06:00 Zonal bus $2,900", "06:40 Trunk bus $1,200"]
    expect tab.texts(css(".totals dd")) == ["$4,100", "$3,100", "$1,000"]
    expect tab.texts(css(".history p")) == [
      "cata confirmed the 06:00 zonal bus",
      "cata couldn't find the 07:00 cable car",
      "cata corrected the 06:40 trunk bus",
    ]
  })
}

test "an earlier tap that the rider left out moves the window" with scenarios, test_tabs {
  play(() => {
    id = complain(joined("ana"), charged_twice())
    tab = set_usual_fares().open_tab("/desk/{id}")
    tab.click("Confirm all 2")
    tab.click("Add a tap that was left out")
    type_tap(tab, "Recorded", "04:30", "feeder", "1000")
    tab.click("Save tap")
    expect tab.texts(css(".wrong .clock")) == ["06:00"]
    expect tab.texts(css(".finding")) == ["Added from the records", "Confirmed", "Confirmed"]

    tab.click("Undo the 04:30 feeder bus")
    expect tab.texts(css(".wrong .clock")) == ["06:40"] and tab.is_visible("2 of 2 checked")
    tab.click("Undo the 06:00 zonal bus")
    expect tab.texts(css(".finding")) == ["Not checked", "Confirmed"]
  })
}

test "a clerk gets no buttons on their own complaint, and a rider gets no desk"
    with scenarios, test_tabs {
  play(() => {
    (cata, ana) = (invited("cata", :clerk).0, joined("ana"))
    tab = cata.open_tab("/desk/{complain(cata, charged_twice())}")
    expect tab.count(css(".entry")) == 2 and tab.count(css("main button")) == 0
    expect ana.send(Server.review.one(complain(ana, charged_twice()))) fails e
      and e.kind is :forbidden
  })
}
