// Why neither recording a link nor a join can make a loop, and why a join confirms nothing new.
part of whakapapa

proof fn no_more_links(before: Whakapapa, after: Whakapapa) {
  require before.has_no_loop()
  require every child: PersonId {
    every person: PersonId {
      if after.is_parent(child, person) { before.is_parent(child, person) }
    }
  }

  claim after.has_no_loop()
}

// A path that enters an ancestry never leaves it.
proof fn stays_within(record: Whakapapa, ancestry: Ancestry, path: [PersonId], from: Int, to: Int) {
  require record.has_all_parents(ancestry), record.is_ascent(path)
  require 0 <= from <= to < path.size, ancestry.has(path[from])
  claim ancestry.has(path[to])

  if from < to { stays_within(record, ancestry, path, from, to - 1) }
}

// A new loop would have to use the new link. It would enter the parent's ancestry there, and stay
// in it all the way round to the child, who isn't in it.
proof fn one_more_link(before: Whakapapa, after: Whakapapa, link: Link, ancestry: Ancestry) {
  require before.has_no_loop(), before.has_all_parents(ancestry)
  require ancestry.has(link.parent), not ancestry.has(link.child)
  require every child: PersonId {
    every person: PersonId {
      if after.is_parent(child, person) {
        before.is_parent(child, person) or (child == link.child and person == link.parent)
      }
    }
  }

  claim after.has_no_loop()

  // The new link starts outside the ancestry, so it gives no way out of it.
  prove after.has_all_parents(ancestry)
  prove every path: List<PersonId> {
    if path.size >= 2 and after.is_ascent(path) and path[0] == path[path.size - 1] {
      before.is_ascent(path)
    }
  } by {
    prove every at in 1..path.size { path[at] != link.parent or path[at - 1] != link.child } by {
      if path[at] == link.parent {
        stays_within(after, ancestry, path, at, path.size - 1)
        stays_within(after, ancestry, path, 0, at - 1)
      }
    }
  }
}

spec fn Whakapapa.never_leads_up(self, person: PersonId, sought: PersonId) -> Bool {
  person != sought and every path: List<PersonId> {
    if path.size >= 2 and @is_ascent(path) and path[0] == person { path[path.size - 1] != sought }
  }
}

proof fn never_leaves(record: Whakapapa, ancestry: Ancestry, person: PersonId, sought: PersonId) {
  require record.has_all_parents(ancestry), ancestry.has(person), not ancestry.has(sought)
  claim record.never_leads_up(person, sought)
}

// Whether the child has a confirmed parent whom the merge turns into this one.
spec fn Whakapapa.confirms_after(self, merge: Merge, child: Str, parent: Parent) -> Bool {
  (parent.person != merge.absorbed and @status_of(child, parent) is :confirmed | :upheld)
    or (parent.person == merge.kept
      and @status_of(child, Parent { ..parent, person: merge.absorbed }) is :confirmed | :upheld)
}

// The same for anyone whom the merge turns into this child.
spec fn Whakapapa.gives_after(self, merge: Merge, child: PersonId, parent: Parent) -> Bool {
  @confirms_after(merge, child, parent)
    or (child == merge.kept and @confirms_after(merge, merge.absorbed, parent))
}

spec fn Whakapapa.merges(self, before: Whakapapa, merge: Merge) -> Bool {
  every child: PersonId {
    every parent: Parent {
      if @status_of(child, parent) is :confirmed | :upheld {
        child != merge.absorbed and before.gives_after(merge, child, parent)
      }
    }
  }
}

proof fn merging_confirms_nothing(
  before: Whakapapa,
  after: Whakapapa,
  name: PersonId,
  other: PersonId,
) {
  require after.joins.adds_only(before.joins, name, other)
  require after.merges(before, Merge {
    kept: before.joins.person_of(name),
    absorbed: before.joins.person_of(other),
  })

  claim after.confirms_nothing_new(before)

  merge = Merge { kept: before.joins.person_of(name), absorbed: before.joins.person_of(other) }
  prove every link: Link {
    if after.confirms(link) {
      any was: Link {
        after.joins.link_of(was) == after.joins.link_of(link) and before.confirms(was)
      }
    }
  } by {
    now = after.joins.link_of(link)
    parent = Parent { person: now.parent, relation: link.relation }
    prove before.gives_after(merge, now.child, parent)
    child = if now.child != merge.kept {
      link.child
    } else if before.confirms_after(merge, merge.kept, parent) {
      name
    } else {
      other
    }

    by_name = Link { ..link, child, parent: name }
    was = if now.parent != merge.kept {
      Link { ..link, child }
    } else if before.confirms(by_name) {
      by_name
    } else {
      Link { ..by_name, parent: other }
    }

    prove after.joins.link_of(was) == now and before.confirms(was)
  }
}

spec fn Whakapapa.may_merge(self, merge: Merge) -> Bool {
  @has_no_loop()
    and @never_leads_up(merge.kept, merge.absorbed)
    and @never_leads_up(merge.absorbed, merge.kept)
}

// Whether the child has a confirmed parent whom the merge turns into this person.
spec fn Whakapapa.is_parent_after(self, merge: Merge, child: PersonId, person: PersonId) -> Bool {
  @is_parent(child, person) or (person == merge.kept and @is_parent(child, merge.absorbed))
}

spec fn Whakapapa.merges_parents(self, before: Whakapapa, merge: Merge) -> Bool {
  every child: PersonId {
    every person: PersonId {
      if @is_parent(child, person) {
        before.is_parent_after(merge, child, person)
          or (child == merge.kept and before.is_parent_after(merge, merge.absorbed, person))
      }
    }
  }
}

// A path from the joined person straight back to them ran from one of the two to one of the two.
proof fn no_way_back(before: Whakapapa, after: Whakapapa, merge: Merge, path: List<PersonId>) {
  require before.may_merge(merge), after.merges_parents(before, merge)
  require path.size >= 2, after.is_ascent(path), path[0] == merge.kept
  require every at in 1..path.size - 1 { path[at] != merge.kept }
  claim path[path.size - 1] != merge.kept

  end = path.size - 1
  if path[end] == merge.kept {
    first = if before.is_parent_after(merge, merge.kept, path[1]) {
      merge.kept
    } else {
      merge.absorbed
    }

    start = [first] + path[1..end]
    last = if before.is_parent(start[end - 1], merge.kept) { merge.kept } else { merge.absorbed }
    was = start + [last]
    prove before.is_ascent(start)
    prove before.is_parent(start[end - 1], last)
    prove before.is_ascent(was) and was[0] == first and was[was.size - 1] == last
  }
}

// A new loop would have to pass through the joined person, so it can be made to start there.
proof fn merging_makes_no_loop(before: Whakapapa, after: Whakapapa, merge: Merge) {
  require before.may_merge(merge), after.merges(before, merge)
  claim after.has_no_loop()

  prove after.merges_parents(before, merge)
  prove every path: List<PersonId> {
    if path.size >= 2 and after.is_ascent(path) and path[0] == path[path.size - 1] {
      before.is_ascent(path)
    }
  } by {
    if path.find(merge.kept) is some(at) {
      round = path[at..] + path[1..at + 1]
      prove after.is_ascent(round)  // It's the same loop, begun at the joined person.
      if round[1..].find(merge.kept) is some(next) {
        no_way_back(before, after, merge, round[..next + 2])
      }
    }
  }
}
