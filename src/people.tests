fn id(name: Name, born: Year? = none) -> PersonId { Person { name, born }.id() }

test "case, spacing and the way that a macron is typed don't make another person" {
  spelling = each("HĒMI PARATA", " hēmi   parata ", "He\u{304}mi\u{a0}Parata")
  expect id(spelling) == id("Hēmi Parata")
}

test "no invisible character makes another person, wherever it's put" {
  visible = "Te He\u{304}mi".char_list()
  at = each(0..=visible.size)
  for code in 0..0x110000 {
    hidden = Char.of(u32(code)) else continue
    if not unicode.is_default_ignorable(hidden) or hidden.is_unsafe_to_print() { continue }

    var chars = copy visible
    chars.insert(at, hidden)
    expect id(chars.map(c => "{c}").join("")) == id("Te Hēmi")
  }
}

test "a macron or a year of birth tells two people apart" {
  expect id("Hēmi") != id("Hemi")
  expect id("Hēmi", 1950) != id("Hēmi", 1951) and id("Hēmi", 1950) != id("Hēmi")
  expect id("1950 Hēmi") != id("Hēmi", 1950)
}

test "a name is one line, and isn't blank" {
  expect Name.of(each("", "  ", "\u{a0}", "Hēmi\nParata", "Hēmi\u{202e}")) is none
}

test "a name that's no longer taken can still be read, and is the person that it was" {
  name = each("Hine\u{2800}", "Hine\u{fff9}", "\u{200b}")
  expect not is_in_writing(name)
  expect id(Name.of(name) else panic("a saved name can't be read")) != id("Hine")
}

test "every printable character of ASCII may be in a new name" {
  for byte in '!'..='~' { expect is_in_writing("{Char(u8(byte))}") }
}
