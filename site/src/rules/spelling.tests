import ./fixtures { medium, monday, order_of }

// These are from Unicode's lists of white space and of characters that aren't drawn.
const spaces = " \t\n\u{85}\u{a0}\u{1680}\u{2000}\u{2003}\u{2007}\u{2009}\u{200a}\u{2028}\u{202f}\u{205f}\u{3000}"
const unseen = "\u{1}\u{7f}\u{ad}\u{34f}\u{200b}\u{200c}\u{200d}\u{200e}\u{202a}\u{2060}\u{2066}\u{3164}\u{fe0f}\u{feff}"

// Each pick changes a space, adds one at an end, or puts an unseen character anywhere.
fn disguised(name: Str, picks: [(u8, u8)]) -> Text {
  var letters = " {name} ".chars.list()
  (blanks, hidden) = (spaces.chars.list(), unseen.chars.list())
  for (place, kind) in picks {
    at = Int(place) % letters.size
    if letters[at] == ' ' and kind % 2 == 0 {
      letters[at] = blanks[Int(kind / 2) % blanks.size]
    } else {
      letters.insert(at, hidden[Int(kind) % hidden.size])
    }
  }

  letters.map(letter => "{letter}").join("")
}

test "styles that look the same are one style, and ones that look different aren't" (
  first: List<(u8, u8)>,
  second: List<(u8, u8)>,
  was_tidied: Bool,
) {
  var factory = Factory()
  typed = disguised("Évora rib", first)
  saved = if was_tidied { choose(factory, typed, none) } else { typed }
  factory.add_order(order_of(medium(1), style: saved))
  expect choose(factory, disguised("ÉVORA  rib", second), none) == saved
  for other in ["Évorarib", "Evora rib", "Évora ri b"] {
    expect choose(factory, disguised(other, second), none) != saved
  }

  expect choose(factory, disguised("", second), none) == ""
}

test "a new style is saved without odd spaces, but keeps what joins or shapes its characters" {
  expect choose(Factory(), "\u{200b}Es\u{feff}trela\u{a0} hi\u{ad}ker \u{200d}", none)
    == "Estrela hiker"
  for name in ["Rib \u{2764}\u{fe0f}", "\u{1f469}\u{200d}\u{1f52c} rib"] {
    expect choose(Factory(), name, none) == name
  }
}

test "on a board that has both styles, started orders keep theirs and new ones get the plain one" {
  styles = each(["Fine\u{a0}rib", "Fine rib"], ["Fine rib", "Fine\u{a0}rib"])
  var factory = Factory()
  for style in styles {
    factory.start_lot(
      factory.add_order(order_of(medium(1), style: style)),
      medium(12),
      :new_bath(monday),
      monday,
    )
  }

  for id, style in styles {
    expect choose(factory, style, id) == style
    expect choose(factory, style, none) == "Fine rib"
  }
}
