// A name that's pasted can have odd spaces in it, and characters that can't be seen.
import unicode

// Leaves one ordinary space between words. An unseen character only stays if it's part of one that
// shows, as in an emoji.
pub fn tidy(name: Str) -> Text {
  unicode
    .split_where(name, letter => letter.is_space())
    .map(word => unicode.graphemes(word).filter(it => not it.chars.all(is_unseen)).list().join(""))
    .filter(word => not word.is_empty())
    .join(" ")
}

// Two names have the same key if they only differ in capitals, spacing and unseen characters.
pub fn key(name: Str) -> Text {
  var seen = ""
  for letter in tidy(name).chars {
    if not is_unseen(letter) { seen.push_char(letter) }
  }

  unicode.name_key(seen)
}

fn is_unseen(letter: Char) -> Bool {
  unicode.is_default_ignorable(letter) or unicode.category(letter) == :control
}
