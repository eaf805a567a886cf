// What a reader sees of a text. Pasted text often has characters that don't show.
import unicode

pub fn is_visible(text: Str) -> Bool { not unicode.trim_where(text, is_unseen).is_empty() }

pub fn single_spaced(text: Str) -> Text {
  words = unicode.split_where(unicode.trim(text), it => it.is_space())
  words.filter(word => not word.is_empty()).join(" ")
}

// Drops each character that doesn't show, other than a space.
pub fn without_hidden(text: Str) -> Text {
  unicode.split_where(text, it => is_unseen(it) and not it.is_space()).join("")
}

fn is_unseen(character: Char) -> Bool {
  character.is_space()
    or unicode.is_default_ignorable(character)
    or unicode.category(character) is :control
}
