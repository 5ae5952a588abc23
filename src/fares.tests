import test_tabs { css }
import server/scenarios
import ./account { joined }
import ./main { play }

test "a new desk says that it has no fares" with scenarios, test_tabs {
  play(() => {
    expect joined("ana").open_tab("/").has_text(css(".empty"), "There are no fares yet.")
  })
}
