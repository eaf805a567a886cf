// What a reader sees of a text. Pasted text often has characters that don't show.
import unicode

pub fn is_visible(text: Str) -> Bool { not unicode.trim_where(text, is_unseen).is_empty() }

pub fn single_spaced(text: Str) -> Text {
  words = unicode.split_where(unicode.trim(text), it => it.is_space())
  words.filter(word => not word.is_empty()).join(" ")
}

// Caps and disqualifications go by bidder, so one firm mustn't get in under two such names.
pub fn read_alike(a: Str, b: Str) -> Bool { as_read(a) == as_read(b) }

fn as_read(name: Str) -> Text {
  shown = unicode.split_where(name, it => is_unseen(it) and not it.is_space()).join("")
  unicode.name_key(single_spaced(shown))
}

fn is_unseen(character: Char) -> Bool {
  character.is_space()
    or unicode.is_default_ignorable(character)
    or unicode.category(character) is :control
}
