// What a reader sees of a text. Pasted text often has characters that don't show.
import unicode

pub fn is_visible(text: Str) -> Bool { not unicode.trim_where(text, is_unseen).is_empty() }

pub fn single_spaced(text: Str) -> Text {
  words = unicode.split_where(unicode.trim(text), it => it.is_space())
  words.filter(word => not word.is_empty()).join(" ")
}

// Which of these is the same name. Caps and disqualifications go by bidder, so one firm mustn't get
// in under two names that read alike. An older tender may have two that differ only in their
// quotes, and then it's the one that's spelled the same, or else the first.
pub fn find_name(names: [Text], name: Str) -> Size? {
  (known, wanted) = (names.map(it => as_read(it)), as_read(name))
  if known.find(wanted) is some(at) { return at }
  plain = straight_quotes(wanted)
  known.find_where(it => straight_quotes(it) == plain)
}

pub fn straight_quotes(text: Str) -> Text {
  text.replace("‘", "'").replace("’", "'").replace("“", `"`).replace("”", `"`)
}

fn as_read(name: Str) -> Text {
  shown = unicode.split_where(name, it => is_unseen(it) and not it.is_space()).join("")
  unicode.name_key(single_spaced(shown))
}

fn is_unseen(character: Char) -> Bool {
  character.is_space()
    or unicode.is_default_ignorable(character)
    or unicode.category(character) is :control
}
