// Colombian pesos, which have no cents in a fare.
import ./spaces { with_plain_spaces }

// One fare or one charge. The limit is far above any bus fare, and catches a slip of the finger.
pub type Pesos = distinct Int where 0 <= it <= 100_000

pub Pesos is Shown, FromText {
  misfit = "must be whole pesos, up to 100,000"

  fn text(self) -> Text { "{Int(self)}" }

  // Colombians write 3.200 for what this app shows as $3,200, so both are read.
  fn read(text: Str) -> Pesos? {
    // Every saved amount is read this way as the server starts, so bare digits take a short cut.
    if text.parse_digits(10) is some(bare) { return Pesos.of(bare) }
    plain = with_plain_spaces(text)
    number = plain.trim().strip_prefix("$") else plain
    with_commas = number.trim().replace(".", ",")
    (first, rest) = with_commas.cut(',')
    if rest is some(last) and (first.is_empty() or last.size != 3) { return none }
    digits: Text = "{first}{rest else ""}"
    Pesos.of(try digits.parse_digits(10))
  }
}

pub fn pesos_text(amount: Int) -> Text { "${amount.with_commas()}" }

expect Pesos.read(each("3200", "3.200", "3,200", " $ 3.200 ")) == some(3200)
expect Pesos.read(each("", "$", "3.2", "32,00", ".200", "-3200", "100001", "1.000.000")) is none
expect pesos_text(3200) == "$3,200"
