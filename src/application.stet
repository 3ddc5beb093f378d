// An application, with the lines that it offers. It has no names that can be read without a Viewer.
import ./access { Secret }
import ./descent { Link }
import ./people { Person, PersonId }

pub type LineState = open | withdrawn

pub type Links = List<Link> where it.size >= 1

// A line is never deleted, so its position in the application identifies it.
pub data Line { hapu: Text, links: Links, state: LineState = :open }

pub data Application { person: PersonId, name: Secret<Person>, lines: List<Line> = [] }

// Callers count lines, and the links in a line, from 1.
pub type Number = Int where 1 <= it <= 1_000_000
