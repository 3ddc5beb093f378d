fn id(name: Name, born: Year? = none) -> PersonId { Person { name, born }.id() }

test "case, spacing and the way that a macron is typed don't make another person" {
  spelling = each("HĒMI PARATA", " hēmi   parata ", "He\u{304}mi\u{a0}Parata")
  expect id(spelling) == id("Hēmi Parata")
}

test "no invisible character makes another person, wherever it's put" {
  visible = "Te He\u{304}mi".char_list()
  at = each(0..=visible.size)
  for code in 0..0x110000 {
    hidden = Char.of(u32(code)) else continue
    if not unicode.is_default_ignorable(hidden) or hidden.is_unsafe_to_print() { continue }

    var chars = copy visible
    chars.insert(at, hidden)
    expect id(chars.map(c => "{c}").join("")) == id("Te Hēmi")
  }
}

test "a macron or a year of birth tells two people apart" {
  expect id("Hēmi") != id("Hemi")
  expect id("Hēmi", 1950) != id("Hēmi", 1951) and id("Hēmi", 1950) != id("Hēmi")
  expect id("1950 Hēmi") != id("Hēmi", 1950)
}

test "a name is one line, and isn't blank" {
  expect Name.of(each("", "  ", "\u{a0}", "Hēmi\nParata", "Hēmi\u{202e}")) is none
}
