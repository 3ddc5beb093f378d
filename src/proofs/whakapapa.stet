// Why recording a link can't make a loop.
part of whakapapa

proof fn no_more_links(before: Whakapapa, after: Whakapapa) {
  require before.has_no_loop()
  require every child: PersonId {
    every person: PersonId {
      if after.is_parent(child, person) { before.is_parent(child, person) }
    }
  }

  claim after.has_no_loop()
}

// A path that enters an ancestry never leaves it.
proof fn stays_within(record: Whakapapa, ancestry: Ancestry, path: [PersonId], from: Int, to: Int) {
  require record.has_all_parents(ancestry), record.is_ascent(path)
  require 0 <= from <= to < path.size, ancestry.has(path[from])
  claim ancestry.has(path[to])

  if from < to { stays_within(record, ancestry, path, from, to - 1) }
}

// A new loop would have to use the new link. It would enter the parent's ancestry there, and stay
// in it all the way round to the child, who isn't in it.
proof fn one_more_link(before: Whakapapa, after: Whakapapa, link: Link, ancestry: Ancestry) {
  require before.has_no_loop(), before.has_all_parents(ancestry)
  require ancestry.has(link.parent), not ancestry.has(link.child)
  require every child: PersonId {
    every person: PersonId {
      if after.is_parent(child, person) {
        before.is_parent(child, person) or (child == link.child and person == link.parent)
      }
    }
  }

  claim after.has_no_loop()

  // The new link starts outside the ancestry, so it gives no way out of it.
  prove after.has_all_parents(ancestry)
  prove every path: List<PersonId> {
    if path.size >= 2 and after.is_ascent(path) and path[0] == path[path.size - 1] {
      before.is_ascent(path)
    }
  } by {
    prove every at in 1..path.size { path[at] != link.parent or path[at - 1] != link.child } by {
      if path[at] == link.parent {
        stays_within(after, ancestry, path, at, path.size - 1)
        stays_within(after, ancestry, path, 0, at - 1)
      }
    }
  }
}
