import ./spaces { with_plain_spaces }

// The number on a fare card. It's kept as bare digits, so that another way of spacing it can't
// pass for another card and earn a second refund.
pub type CardNumber = distinct Text
  where Str(it).size == 16 and Str(it).bytes.all(byte => byte.is_digit())

pub CardNumber is Shown, FromText {
  misfit = "must be the 16 digits on the card"

  fn text(self) -> Text {
    Str(self).bytes.chunks(4).map(group => group.utf8_lossy()).join(" ")
  }

  fn read(text: Str) -> CardNumber? {
    CardNumber.of(with_plain_spaces(text).replace(" ", "").replace("-", ""))
  }
}

pub fn CardNumber.last_four(self) -> Text { Str(self).bytes[12..].utf8_lossy() }
