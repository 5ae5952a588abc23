import test_tabs { css }
import server/scenarios { becomes_true }
import ../share/samples { full_day }
import ../share/tariff { Service }
import ./helpers {
  column_texts, create_account, lines_of, match_button, signed_in, type_price, type_tap,
  with_heading,
}
import ./main { play }

test "the example in README.md goes from an empty desk to a refund" with scenarios, test_tabs {
  play(() => {
    office = signed_in("admin").open_tab("/fares")
    office.click("New fares")
    office.type("First day", "2026-01-01")
    office.type("Transfer window, in minutes", "110")
    for service in Service.all { type_price(office, service.label, "3200", "200") }
    office.click("Save fares")

    phone = create_account("ana")
    phone.click("New complaint")
    phone.type("Card number", "1010 0001 2345 6789")
    phone.type("Day of travel", "2026-03-04")
    type_tap(phone, "Tap 1", "07:00", "trunk", "3200")
    type_tap(phone, "Tap 2", "07:30", "zonal", "3200")
    phone.click("Send complaint")

    office.click("Records")
    office.add_file("taps.csv", "text/csv", with_heading(lines_of(full_day())))
    office.type(css("[type=file]"), "taps.csv")
    office.click("Desk")
    office.click(css(".row-link"))
    office.click(match_button)
    expect office.texts(css(".totals dd")) == ["$12,800", "$6,800", "$6,000"]
    office.click("Grant $6,000")
    office.click("Refunds")
    expect column_texts(office, 6) == ["$6,000"]
    expect becomes_true(15s, () => phone.texts(css(".badge")) == ["Refunded"])
  })
}
