// A line of descent as an applicant tells it, and the links that it's made of.
import json { Json }
import ./people { Name, Person, PersonId, Year }

// What a parent is to their child. Whāngai is customary adoption.
pub type Relation = mother | father | whangai

// One generation of a line. Two lines that have equal links are speaking of the same thing.
pub data Link { child: PersonId, parent: PersonId, relation: Relation }

// `relation` is what they are to the next person in the line.
pub data Ancestor { name: Name, born: Year? = none, relation: Relation }
pub Ancestor is Json

pub fn Ancestor.person(self) -> Person { Person { name: @name, born: @born } }

// From a hapū's founder down to the applicant's parent.
pub type Ancestors = List<Ancestor> where 1 <= it.size <= 64

pub type Remark = Text where it.size <= 4_000
pub type Wording = Text where 1 <= it.size <= 4_000

pub data Telling { ancestors: Ancestors, applicant: Person, evidence: Remark = "" }

// Everyone in the line, from the founder down to the applicant.
pub fn Telling.people(self) -> List<Person> {
  claim result.size == @ancestors.size + 1

  @ancestors.map(ancestor => ancestor.person()) + [@applicant]
}

// Whether the years rise from the founder down to the applicant. People with no year are skipped.
pub fn Telling.is_born_in_order(self) -> Bool {
  claim result == every later in 0..@people().size {
    every earlier in 0..later {
      @people()[earlier].born is not some(first)
        or @people()[later].born is not some(second)
        or first < second
    }
  }

  var latest = 0
  for person in @people() {
    born = person.born else continue
    if born <= latest { return false }
    latest = born
  }

  true
}

// Returns none if the line makes someone their own ancestor. `applicant` is the id that's saved in
// their application, which all its lines end at, even if their name would now give another.
pub fn Telling.links(self, applicant: PersonId) -> List<Link>? {
  ids = @ancestors.map(ancestor => ancestor.person().id()) + [applicant]
  chain(ids, @ancestors.map(ancestor => ancestor.relation))
}

// Joins each person to the next. Returns none if anyone appears twice.
fn chain(ids: [PersonId], relations: [Relation]) -> List<Link>? {
  require ids.size == relations.size + 1
  claim (result is none) == any later in 0..ids.size { ids[..later].has(ids[later]) }
  claim if result is some(links) {
    links.size == relations.size and every at in 0..links.size {
      links[at] == Link { parent: ids[at], child: ids[at + 1], relation: relations[at] }
    }
  }

  for at, id in ids {
    if ids[..at].has(id) { return none }
  }

  List.filled_by(relations.size, at => Link {
    parent: ids[at],
    child: ids[at + 1],
    relation: relations[at],
  })
}
