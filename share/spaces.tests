import ./card { CardNumber }
import ./money { Pesos }

// Unicode's white space, and its two spaces that have no width.
pub const other_spaces: List<Text> = [
  "\t", "\n", "\u{b}", "\u{c}", "\r", "\u{85}", "\u{a0}", "\u{1680}", "\u{2000}", "\u{2001}",
  "\u{2002}", "\u{2003}", "\u{2004}", "\u{2005}", "\u{2006}", "\u{2007}", "\u{2008}", "\u{2009}",
  "\u{200a}", "\u{2028}", "\u{2029}", "\u{202f}", "\u{205f}", "\u{3000}", "\u{200b}", "\u{feff}",
]

test "any kind of space, anywhere in a card's number or an amount, is read as a plain one" {
  typed: Text = each(
    "1010 0001 2345 6789",
    "1010-0001-23456789",
    "1010 0001 2345 678",
    "$ 3.200",
    "3,200",
    "3200",
    "100001",
    "",
  )
  for space in other_spaces {
    for at in 0..=typed.size {
      plain: Text = "{typed.bytes[..at].utf8_lossy()} {typed.bytes[at..].utf8_lossy()}"
      pasted = plain.replace(" ", space)
      expect CardNumber.read(pasted) == CardNumber.read(plain)
      expect Pesos.read(pasted) == Pesos.read(plain)
    }
  }
}
