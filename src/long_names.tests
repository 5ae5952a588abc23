// Lays the screens out in Chromium, with the longest names that are allowed.
import test_tabs { BrowserTab, css }
import server/scenarios { TestClient }
import ./complaints { charged_twice, complain }
import ./decisions { settle }
import ./fares { set_usual_fares }
import ./main { play }
import ./people { invited }

// A rider and a clerk both have this name. Returns the clerk, the rider and a refunded complaint.
fn desk_with(name: Str) -> (TestClient, TestClient, Text) {
  _ = set_usual_fares()
  (cata, ana) = (invited("cata", :supervisor, shown_as: name).0, invited("ana", shown_as: name).0)
  id = complain(ana, charged_twice())
  _ = settle(cata, id)
  _ = complain(ana, charged_twice())
  (cata, ana, id)
}

test "a name of 100 W's stays inside a complaint's boxes" with scenarios, test_tabs {
  width = each(1280, 390)
  play(() => {
    (clerk, _, id) = desk_with("W".repeat(100))
    tab = clerk.open_tab("/desk/{id}")
    tab.resize(width, 800)
    expect not tab.overflows_horizontally(css("aside .card"))
    expect not tab.overflows_horizontally(css("html"))
  })
}
