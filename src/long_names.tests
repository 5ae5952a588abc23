// Lays the screens out in Chromium, with the longest names that are allowed.
import test_tabs { BrowserTab, css, role }
import server/scenarios { TestClient }
import ../share/samples { morning }
import ./helpers { complain, invited, load_day, set_fares, settle, taking_back }
import ./main { play }

// A rider and a clerk both have this name. Returns the clerk, the rider and a refunded complaint.
fn desk_with(name: Str) -> (TestClient, TestClient, Text) {
  _ = set_fares()
  (cata, ana) = (invited("cata", :supervisor, shown_as: name).0, invited("ana", shown_as: name).0)
  id = complain(ana, morning())
  _ = settle(cata, id)
  _ = complain(ana, morning())
  load_day(cata, morning())
  cata.send(taking_back(cata))
  load_day(cata, morning())
  (cata, ana, id)
}

test "a name of 100 W's stays inside a complaint's boxes" with scenarios, test_tabs {
  width = each(1280, 390)
  play(() => {
    (clerk, _, id) = desk_with("W".repeat(100))
    tab = clerk.open_tab("/desk/{id}")
    tab.resize(width, 800)
    expect not tab.overflows_horizontally(css("aside .card"))
    expect not tab.overflows_horizontally(css("html"))
  })
}

// Nothing around the name is too narrow for it, or reaches past the window's edge. The bar at the
// top may cut it short.
fn expect_fit(tab: BrowserTab, name: Str, width: Int) {
  expect not tab.overflows_horizontally(css("html, .shell > header"))

  // A table has a box of its own, which reaches into the margins and may scroll whatever the names.
  holders = css("main :not(:has(table), table, tbody, tr)", showing: name)
  expect not tab.overflows_horizontally(holders)
  expect tab.bounding_boxes(holders).all(box => box.x >= 0.0 and box.x + box.width <= F64(width))
}

test "any name stays inside its box on every screen that shows one" with scenarios, test_tabs {
  set_time_limit(3m)
  name: Text = each("W".repeat(100), "Wilma Wong ".repeat(9) + "W", "🚌".repeat(100))
  width = each(1280, 800, 390)
  play(() => {
    (clerk, rider, id) = desk_with(name)
    phone = rider.open_tab("/complaints/{id}")
    phone.resize(width, 800)
    expect_fit(phone, name, width)

    tab = clerk.open_tab("/desk/{id}")
    tab.resize(width, 800)
    for address in ["/desk/{id}", "/desk", "/desk?tray=closed", "/people", "/records", "/refunds"] {
      tab.visit(address)
      expect_fit(tab, name, width)
    }

    // The ledger's filter lists the clerks, and then shows the one that's chosen.
    tab.click(css("button:not(th *)", text: "Granted by"))
    expect_fit(tab, name, width)
    tab.click(role(:checkbox))
    expect_fit(tab, name, width)
  })
}
