// Lays the top bar out in Chromium.
import test_tabs { css }
import server/scenarios
import ./helpers { invited }
import ./main { play }
import ./roles { Role }

// Among these are both sides of each width at which the bar changes.
const widths = [
  320, 390, 640, 768, 769, 800, 880, 959, 960, 992, 1000, 1024, 1151, 1152, 1280, 1920,
]

test "the top bar never wraps the app's name, or clips a link or the role"
    with scenarios, test_tabs {
  set_time_limit(3m)
  name: Text = each("Sofia", "W".repeat(100))
  role = each(Role.supervisor, :clerk, :rider)
  play(() => {
    tab = invited("sofia", role, shown_as: name).0.open_tab("/fares")
    tab.resize(1600, 800)
    one_line = tab.bounding_box(css(".brand")).height
    for width in widths {
      tab.resize(width, 800)
      expect (width, tab.bounding_box(css(".brand")).height) == (width, one_line)
      expect (
        width,
        tab.overflows_horizontally(
          css(
            "html, .shell > header, .brand, .shell > header > nav, .account-link, .account-link small"
          )
        ),
      ) == (width, false)
    }
  })
}
