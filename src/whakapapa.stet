// The iwi's record of who descends from whom, which every application shares. It knows people only
// by their ids, and takes a link under any of their names. Only `record` and `join` change it.
part proofs/whakapapa

import server/store
import ./descent { Link }
import ./joins { Joins, Merge }
import ./parentage { RecordedLink, Event, may_become, Parent, Parentage, Source, Status }
import ./people { PersonId }

pub data ChildIndexes { in_dispute: store.Index<PersonId>, child_of: store.Index<PersonId> }

pub ChildIndexes is store.Indexes<PersonId, Parentage> {
  fn add_keys(edit self, child: PersonId, parentage: Parentage) {
    claim every parent, _ in parentage.links { @child_of.has(parent.person) }

    if parentage.has_dispute() { @in_dispute.add(child) }
    for parent, _ in parentage.links { @child_of.add(parent.person) }
  }
}

pub type Whakapapa {
  pub readonly children: store.Table<PersonId, Parentage, store.InMemory, ChildIndexes> =
    store.Table(),
  pub readonly joins: Joins = Joins(),
}

pub Whakapapa is store.Tables { may edit }

pub fn Whakapapa.new() -> Whakapapa {
  claim result.has_no_loop()

  Whakapapa {}
}

pub fn parent_in(link: Link) -> Parent { Parent { person: link.parent, relation: link.relation } }

// Returns none until an elder or the committee has acted on a line that has this link.
pub fn Whakapapa.recorded(self, written: Link) -> RecordedLink? {
  link = @joins.link(written)
  try @children.read(link.child, parentage => some(copy (try parentage.links.get(parent_in(link)))))
}

pub fn Whakapapa.status(self, link: Link) -> Status {
  claim result == @status_of(@joins.person_of(link.child), parent_in(@joins.link_of(link)))

  @recorded(link)?.status else :unreviewed
}

spec fn Whakapapa.is_parent(self, child: PersonId, person: PersonId) -> Bool {
  @children.row(child) is some(parentage) and any parent, recorded in parentage.links {
    parent.person == person and recorded.status is :confirmed | :upheld
  }
}

// Whether each person in `path` is a confirmed parent of the one before.
spec fn Whakapapa.is_ascent(self, path: [PersonId]) -> Bool {
  every at in 1..path.size { @is_parent(path[at - 1], path[at]) }
}

// Nobody is their own ancestor by confirmed links, of birth or whāngai, at any distance.
pub spec fn Whakapapa.has_no_loop(self) -> Bool {
  every path: List<PersonId> {
    if path.size >= 2 and @is_ascent(path) { path[0] != path[path.size - 1] }
  }
}

// A person and their ancestors, each with the link that the search reached them by.
type Ancestry = Map<PersonId, Link?>

spec fn Whakapapa.has_parents_of(self, ancestry: Ancestry, child: PersonId) -> Bool {
  every person: PersonId {
    if @is_parent(child, person) { ancestry.has(person) }
  }
}

spec fn Whakapapa.has_all_parents(self, ancestry: Ancestry) -> Bool {
  every child: PersonId {
    if ancestry.has(child) { @has_parents_of(ancestry, child) }
  }
}

// Which links a search follows. Either way, it follows all that are confirmed.
pub type Among = confirmed | not_set_aside

fn Whakapapa.parents(self, child: PersonId, among: Among) -> List<Parent> {
  claim every person: PersonId {
    if @is_parent(child, person) {
      any parent in result { parent.person == person }
    }
  }

  parentage = @children.get(child) else return []
  parentage.links.keys().filter(parent => match among {
    :confirmed => parentage.is_confirmed(parent)
    :not_set_aside => parentage.links[parent].status is not :set_aside
  })
}

// The search ends early if it reaches `sought`.
fn Whakapapa.ancestry(self, person: PersonId, sought: PersonId, among: Among) -> Ancestry {
  claim result.has(person) and (result.has(sought) or @has_all_parents(result))

  var found = Map<PersonId, Link?>(), queue: List<PersonId> = [person], done = 0
  found[person] = none
  while done < queue.size and not found.has(sought) {
    invariant found.has(person)
    invariant every each_person: PersonId { found.has(each_person) == queue.has(each_person) }
    invariant every at in 0..done { @has_parents_of(found, queue[at]) }

    child = copy queue[done]
    parents = @parents(child, among)
    for next, parent in parents {
      invariant found.has(person) and done < queue.size and queue[done] == child
      invariant every each_person: PersonId { found.has(each_person) == queue.has(each_person) }
      invariant every at in 0..done { @has_parents_of(found, queue[at]) }
      invariant every at in 0..next { found.has(parents[at].person) }

      if not found.has(parent.person) {
        found[parent.person] = parent.link_to(child)
        queue.push(parent.person)
      }
    }

    done += 1
  }

  found
}

// Whether the first of these is the second, or descends from them.
pub fn Whakapapa.leads_up(self, name: Str, ancestor: Str, among: Among) -> Bool {
  claim result or @never_leads_up(@joins.person_of(name), @joins.person_of(ancestor))

  (person, sought) = (@joins.person(name), @joins.person(ancestor))
  ancestry = @ancestry(person, sought, among)
  proof if not ancestry.has(sought) { never_leaves(self, ancestry, person, sought) }
  ancestry.has(sought)
}

// Returns the links by which this link's parent already descends from its child, eldest first. It's
// empty if there are none.
pub fn Whakapapa.links_against(self, written: Link, among: Among) -> List<Link> {
  link = @joins.link(written)
  ancestry = @ancestry(link.parent, link.child, among)
  var links = List<Link>(), person = link.child
  while ancestry.get(person) is some(some(reached_by)) {
    links.push(reached_by)
    person = reached_by.child
  }

  links
}

pub spec fn Whakapapa.status_of(self, child: PersonId, parent: Parent) -> Status {
  @children.row(child)?.links.get(parent)?.status else :unreviewed
}

// Whether this differs from `before` only as the event for this link allows.
pub spec fn Whakapapa.follows(self, before: Whakapapa, link: Link, event: Event) -> Bool {
  parent = Parent { person: link.parent, relation: link.relation }
  @children.differs_only_at(before.children, link.child) and every other: Parent {
    may_become(
      before.status_of(link.child, other),
      @status_of(link.child, other),
      other,
      parent,
      event,
    )
  }
}

// Whether every status that has changed is one that an elder may change, to one that they may give.
pub spec fn Whakapapa.settles_nothing(self, before: Whakapapa) -> Bool {
  every child: PersonId {
    every parent: Parent {
      (was, now) = (before.status_of(child, parent), @status_of(child, parent))
      now == was or (now is :confirmed | :disputed and was is :unreviewed | :confirmed)
    }
  }
}

// Whether no link is confirmed by an elder that wasn't before, except perhaps this one.
pub spec fn Whakapapa.confirms_only(self, before: Whakapapa, link: Link?) -> Bool {
  every child: PersonId {
    every parent: Parent {
      @status_of(child, parent) is not :confirmed
        or before.status_of(child, parent) is :confirmed
        or (link is some(it)
          and it.child == child
          and it.parent == parent.person
          and it.relation == parent.relation)
    }
  }
}

// A link that would make someone their own ancestor is kept as disputed, whoever confirms it. The
// committee may choose among the links in a loop, so only confirmed links stand in its way. An
// elder may not, so every link does that the committee hasn't set aside.
pub fn Whakapapa.record(edit self, written: Link, source: Source, event: Event) {
  claim if (old self).has_no_loop() { @has_no_loop() }
  claim @follows(old self, @joins.link_of(written), event)
  claim @children.row(@joins.person_of(written.child))?.acted_in == source
  claim if event is not :uphold | :set_aside { @settles_nothing(old self) }
  claim @confirms_only(
    old self,
    if event is :confirm { some(@joins.link_of(written)) } else { none },
  )
  claim identical(@joins, old @joins)

  link = @joins.link(written)
  var parentage = @children.get(link.child) else Parentage()
  would_confirm = event is :uphold or (event is :confirm and @status(written) is :unreviewed)
  among: Among = if event is :uphold { :confirmed } else { :not_set_aside }
  is_loop = would_confirm and @ancestry(link.parent, link.child, among).has(link.child)
  parentage.record(parent_in(link), source, if is_loop { :dispute } else { event })
  spec before = self
  @children.put(link.child, parentage)
  proof if before.has_no_loop() {
    if would_confirm and not is_loop {
      one_more_link(before, self, link, before.ancestry(link.parent, link.child, among))
    } else {
      no_more_links(before, self)
    }
  }
}

// The links to this child's parents, under the ids that the merge leaves.
fn Whakapapa.links_after(self, merge: Merge, child: Str) -> List<(Parent, RecordedLink)> {
  claim every it in result {
    if it.1.status is :confirmed | :upheld { @confirms_after(merge, child, it.0) }
  }

  parentage = @children.get(child) else return []
  parentage.links.keys().map(parent => {
    (Parent { ..parent, person: merge.person(parent.person) }, parentage.links[parent])
  })
}

pub spec fn Whakapapa.confirms(self, written: Link) -> Bool {
  link = @joins.link_of(written)
  @status_of(link.child, Parent { person: link.parent, relation: link.relation }) is :confirmed
    | :upheld
}

// Whether each link that's confirmed or upheld was so before, under one of the names that it now
// has.
pub spec fn Whakapapa.confirms_nothing_new(self, before: Whakapapa) -> Bool {
  every link: Link {
    if @confirms(link) {
      any was: Link {
        @joins.link_of(was) == @joins.link_of(link) and before.confirms(was)
      }
    }
  }
}

// Whether these are two people, and neither descends from the other by confirmed links.
pub spec fn Whakapapa.are_apart(self, name: Str, other: Str) -> Bool {
  (first, second) = (@joins.person_of(name), @joins.person_of(other))
  @never_leads_up(first, second) and @never_leads_up(second, first)
}

// Makes two people one, with the parents and the children of both. `is_opposed` says whether an
// elder has testified against a link, under any of the names that it now has.
pub fn Whakapapa.join(
  edit self,
  name: Str,
  other: Str,
  motion: Str,
  is_opposed: fn(Joins, Link) -> Bool,
) {
  proved require @are_apart(name, other)
  claim @joins.adds_only(old @joins, name, other)
  claim if (old self).has_no_loop() { @has_no_loop() }
  claim @confirms_nothing_new(old self)

  (before, merge) = (copy self, @joins.merge_of(name, other))
  @joins.join(name, other, motion)
  touched = @children.all_with_key(it => it.child_of, merge.absorbed).keys() + [merge.kept]
  for at, child in touched {
    invariant every each_child: PersonId {
      every parent: Parent {
        if @status_of(each_child, parent) is :confirmed | :upheld {
          before.gives_after(merge, each_child, parent)
            or (not touched[..at].has(each_child)
              and before.status_of(each_child, parent) is :confirmed | :upheld)
        }
      }
    }

    var told = before.links_after(merge, child)
    if child == merge.kept { told += before.links_after(merge, merge.absorbed) }
    opposed = told.map(it => it.0).filter(parent => is_opposed(@joins, parent.link_to(child)))

    @children.put(child, Parentage.merged(told, opposed))
  }

  @children.remove(merge.absorbed)
  prove @merges(before, merge)
  proof merging_confirms_nothing(before, self, name, other)
  proof if before.has_no_loop() { merging_makes_no_loop(before, self, merge) }
}
