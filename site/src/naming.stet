// Turns what a person types into a name, tells names apart, and says why one is refused.
import unicode
import ./wiring { Refusal, longest_name }

// Drops the spaces at either end, makes each other run of them one plain space, and spells each
// accented letter in one way. Characters that show nothing stay, since emoji and some scripts need
// them.
pub fn tidy(typed: Str) -> Text { unicode.nfc(single_spaced(unicode.trim(typed))) }

// What can be seen of a name, which is all that counts when names are compared.
pub fn appearance(name: Str) -> Text { tidy(unicode.split_where(name, shows_nothing).join("")) }

// A tab or a line break is a control character too, but it shows as a space.
fn shows_nothing(c: Char) -> Bool {
  not c.is_space()
    and (unicode.is_default_ignorable(c) or unicode.category(c) == :control or c == '\u{2800}')
}

// unicode.words would also make a space of U+FEFF, which shows nothing.
fn single_spaced(text: Str) -> Text {
  unicode.split_where(text, c => c.is_space()).filter(word => not word.is_empty()).join(" ")
}

pub table reason(refusal: Refusal) -> Text {
  :fixed    => "Fingers, toes and the brain keep their names."
  :empty    => "A name can't be empty."
  :too_long => "A name can't have more than {longest_name} characters."
  :taken    => "Another junction already has that name."
}

expect tidy(" \u{a0}Big  kick\u{3000}") == "Big kick"
expect tidy("a\u{a0}b\t\u{2003}\u{2028}c\u{feff}d") == "a b c\u{feff}d"
expect tidy("Cafe\u{301}") == "Caf\u{e9}"
expect appearance(" \u{200b} \u{3164}") == ""
