// What a reader sees of a text. Pasted text often has characters that don't show.
import unicode

pub fn is_visible(text: Str) -> Bool { not unicode.trim_where(text, is_unseen).is_empty() }

fn is_unseen(character: Char) -> Bool {
  character.is_space()
    or unicode.is_default_ignorable(character)
    or unicode.category(character) is :control
}
