// How styles are spelt. A name that's pasted can have odd spaces in it, and characters that can't
// be seen, but styles that look the same are one style.
import unicode
import ./factory { Factory }

// The styles that the board has, as its orders spell them.
pub fn styles(factory: Factory) -> List<Text> {
  var found = List<Text>()
  for order in factory.orders {
    if not found.has(order.style) { found.push(order.style) }
  }

  found
}

// The spelling that a style is saved with. One that's typed with other capitals or spaces is the
// same style, with the same losses. The order that's being edited has no say, so that its own
// spelling can be corrected.
pub fn choose(factory: Factory, style: Str, edited: Size?) -> Text {
  // An older board may have two spellings of a style. A started order has to keep its own.
  if factory.lots.any(lot => lot.order == edited and factory.orders[lot.order].style == style) {
    return style
  }

  name = key(style)
  var tried = Set<Text>(), same = List<Text>()
  for id, order in factory.orders {
    if id != edited and tried.add(order.style) and key(order.style) == name {
      same.push(order.style)
    }
  }

  same.first_where(other => other == tidy(other)) else (same.first() else tidy(style))
}

// Leaves one ordinary space between words. An unseen character only stays if it's part of one that
// shows, as in an emoji.
pub fn tidy(name: Str) -> Text {
  unicode
    .split_where(name, letter => letter.is_space())
    .map(word => unicode.graphemes(word).filter(it => not it.chars.all(is_unseen)).list().join(""))
    .filter(word => not word.is_empty())
    .join(" ")
}

// Two names have the same key if they only differ in capitals, spacing and unseen characters.
fn key(name: Str) -> Text {
  var seen = ""
  for letter in tidy(name).chars {
    if not is_unseen(letter) { seen.push_char(letter) }
  }

  unicode.name_key(seen)
}

fn is_unseen(letter: Char) -> Bool {
  unicode.is_default_ignorable(letter) or unicode.category(letter) == :control
}
