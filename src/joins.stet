// The names that the committee has found to be one person. Applications, lines, testimony and
// acceptances keep the ids that they were written with. The record of descent and the holds know a
// person by just one of their ids, which `Joins.person` gives.
import server/store
import ./descent { Link }
import ./people { PersonId }

// `motion` was the first to join this name, and is where it can be read.
pub data Joined { person: PersonId, motion: Text }

pub data JoinIndexes {
  person: store.Index<PersonId>,
  people: store.Index<PersonId>,  // one name of each person
}

pub JoinIndexes is store.Indexes<PersonId, Joined> {
  fn add_keys(edit self, name: PersonId, joined: Joined) {
    @person.add(joined.person)
    if name == joined.person { @people.add(name) }
  }
}

pub type Joins {
  pub readonly names: store.Table<PersonId, Joined, store.InMemory, JoinIndexes> = store.Table(),
}

pub Joins is store.Tables { may edit }

pub fn Joins.new() -> Joins { Joins {} }

// These two are `person` and `link` for the claims.
pub spec fn Joins.person_of(self, name: Str) -> PersonId { @names.row(name)?.person else name }

pub spec fn Joins.link_of(self, written: Link) -> Link {
  Link { ..written, child: @person_of(written.child), parent: @person_of(written.parent) }
}

pub spec fn Joins.has_at_an_end(self, link: Link, name: Str) -> Bool {
  @person_of(link.child) == @person_of(name) or @person_of(link.parent) == @person_of(name)
}

pub fn Joins.person(self, name: Str) -> PersonId {
  claim result == @person_of(name)

  @names.get(name)?.person else name
}

pub fn Joins.are_one(self, name: Str, other: Str) -> Bool { @person(name) == @person(other) }

// The link between the people that these names stand for.
pub fn Joins.link(self, written: Link) -> Link {
  Link { ..written, child: @person(written.child), parent: @person(written.parent) }
}

pub fn Joins.people(self, names: [PersonId]) -> Set<PersonId> {
  Set.of(names.map(name => @person(name)))
}

// Every name of the same person, including this one.
pub fn Joins.names_of(self, name: Str) -> List<PersonId> {
  claim every other: PersonId { result.has(other) == (@person_of(other) == @person_of(name)) }

  person = @person(name)
  var names = @names.all_with_key(it => it.person, person).keys()
  if not @names.has(person) { names.push(person) }
  names
}

// What a join does to people's ids: whoever was `absorbed` is now `kept`.
pub data Merge { kept: PersonId, absorbed: PersonId }

pub fn Merge.person(self, was: Str) -> PersonId {
  if was == @absorbed { @kept } else { was }
}

pub fn Joins.merge_of(self, name: Str, other: Str) -> Merge {
  Merge { kept: @person(name), absorbed: @person(other) }
}

// Whether these two people have become one since `before`, and no other name has changed.
pub spec fn Joins.adds_only(self, before: Joins, name: Str, other: Str) -> Bool {
  (kept, absorbed) = (before.person_of(name), before.person_of(other))
  every id: PersonId {
    is_joined = before.person_of(id) == kept or before.person_of(id) == absorbed
    @person_of(id) == (if is_joined { kept } else { before.person_of(id) })
      and (@names.row(id) == before.names.row(id) or (is_joined and @names.row(id) is not none))
  }
}

pub fn Joins.join(edit self, name: Str, other: Str, motion: Str) {
  claim @adds_only(old self, name, other)

  (person, joined) = (@person(name), @names_of(other) + ["{name}"])
  for at, id in joined {
    invariant every each_id: PersonId {
      if joined[..at].has(each_id) {
        @names.row(each_id)?.person == person
      } else {
        @names.row(each_id) == (old self).names.row(each_id)
      }
    }

    @names.put(id, Joined { person, motion: @names.get(id)?.motion else motion })
  }
}
