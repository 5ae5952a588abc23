import ./card { CardNumber }
import ./money { Pesos }
import ./samples { other_spaces }

test "any kind of space, anywhere in a card's number or an amount, is read as a plain one" {
  typed: Text = each(
    "1010 0001 2345 6789",
    "1010-0001-23456789",
    "1010 0001 2345 678",
    "$ 3.200",
    "3,200",
    "3200",
    "100001",
    "",
  )
  for space in other_spaces {
    for at in 0..=typed.size {
      plain: Text = "{typed.bytes[..at].utf8_lossy()} {typed.bytes[at..].utf8_lossy()}"
      pasted = plain.replace(" ", space)
      expect CardNumber.read(pasted) == CardNumber.read(plain)
      expect Pesos.read(pasted) == Pesos.read(plain)
    }
  }
}
