// Turns what a person types into a name, and says why one is refused.
import unicode
import ./wiring { Refusal, longest_name }

// Drops the spaces at either end, and spells each accented letter in one way, so that it can't pass
// for a different one. What has nothing to see in it comes out empty.
pub fn tidy(typed: Str) -> Text {
  if typed.chars.all(c => c.is_space() or unicode.is_default_ignorable(c)) { return "" }
  unicode.nfc(unicode.trim(typed))
}

pub table reason(refusal: Refusal) -> Text {
  :fixed    => "Fingers, toes and the brain keep their names."
  :empty    => "A name can't be empty."
  :too_long => "A name can't have more than {longest_name} characters."
  :taken    => "Another junction already has that name."
}

expect tidy(" \u{a0}Big  kick\u{3000}") == "Big  kick"
expect tidy("Cafe\u{301}") == "Caf\u{e9}"
expect tidy(" \u{200b} \u{3164}") == ""
