// Pasted text can have tabs, no-break spaces and others, which nobody can tell from plain ones.
import unicode

pub fn with_plain_spaces(text: Str) -> Text {
  // Unicode doesn't count its two zero-width spaces as white space.
  unicode.split_where(text, c => c.is_space() or c is '\u{200b}' | '\u{feff}').join(" ")
}
