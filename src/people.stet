// People, as they're named in a line of descent.
import codec
import json { Json }
import sha256
import unicode

pub type Name = Text where 1 <= it.size <= 160, is_legible(it), "must be one line, and not blank"

fn is_legible(name: Str) -> Bool {
  not unicode.trim(name).is_empty() and not name.char_list().any(c => c.is_unsafe_to_print())
}

// Whether an applicant may give this name. Saved names needn't pass, so it's no part of `Name`.
// Apart from what `Person.id` ignores, it has to be all writing, and not empty. A symbol outside
// ASCII may be blank, and would then make another person unseen.
pub fn is_in_writing(name: Str) -> Bool {
  left = name.char_list().filter(c => not c.is_space() and not unicode.is_default_ignorable(c))
  not left.is_empty() and left.all(c => match unicode.category(c).label[0] {
    'L' | 'M' | 'N' | 'P' => true  // letters, marks, numbers and punctuation
    'S' => Int(c) < 128
    else => false
  })
}

pub type Year = Int where 1 <= it <= 9999

// The year of birth is often unknown. Where it's given, it tells namesakes apart.
pub data Person { name: Name, born: Year? = none }
pub Person is Json

// Stands for a person wherever their name isn't needed, so that the name can be kept private.
pub type PersonId = Text

// Two people are the same if their years and names are, apart from case, spacing, invisible
// characters, and how a macron was typed. A macron still counts, since it can make a different
// name. Ids are saved, so a change to this function cuts new lines off from the confirmed links of
// anyone whose id it changes.
pub fn Person.id(self) -> PersonId {
  var spaced = ""
  for c in @name.chars {
    if unicode.is_default_ignorable(c) { continue }
    if c.is_space() { spaced.push(' ') } else { spaced.push_char(c) }
  }

  name = unicode.name_key(spaced.words().list().join(" "))
  year = if @born is some(born) { "{born}" } else { "unknown" }
  codec.hex(sha256.sha256("{year} {name}")[..16])
}
