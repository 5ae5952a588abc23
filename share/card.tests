import ./samples { usual_card }

test "a card's number is the same however it's spaced" {
  typed = each("1010000123456789", " 1010 0001 2345 6789 ", "1010-0001-23456789")
  expect CardNumber.read(typed) == usual_card
  expect "{usual_card}" == "1010 0001 2345 6789" and usual_card.last_four() == "6789"
}

expect CardNumber.read(each("", "101000012345678", "10100001234567890", "1010O00123456789")) is none
