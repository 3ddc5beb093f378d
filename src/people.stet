// People, as they're named in a line of descent.
import codec
import json { Json }
import sha256
import unicode

pub type Name = Text where 1 <= it.size <= 160, is_legible(it), "must be one line, and not blank"

fn is_legible(name: Str) -> Bool {
  not unicode.trim(name).is_empty() and not name.char_list().any(c => c.is_unsafe_to_print())
}

pub type Year = Int where 1 <= it <= 9999

// The year of birth is often unknown. Where it's given, it tells namesakes apart.
pub data Person { name: Name, born: Year? = none }
pub Person is Json

// Stands for a person wherever their name isn't needed, so that the name can be kept private.
pub type PersonId = Text

// Two people are the same if their years and names are, apart from case, spacing, invisible
// characters, and how a macron was typed. A macron still counts, since it can make a different
// name. Ids are saved, so a change to this function cuts new lines off from the confirmed links of
// anyone whose id it changes.
pub fn Person.id(self) -> PersonId {
  var spaced = ""
  for c in @name.chars {
    if unicode.is_default_ignorable(c) { continue }
    if c.is_space() { spaced.push(' ') } else { spaced.push_char(c) }
  }

  name = unicode.name_key(spaced.words().list().join(" "))
  year = if @born is some(born) { "{born}" } else { "unknown" }
  codec.hex(sha256.sha256("{year} {name}")[..16])
}
