// The rules on the record of links, and the testimony on them.
part of rules

// Only a motion upholds a link, sets it aside, ends its dispute or changes a ruling on it. The
// motion has to say so of that link, or uphold one that conflicts with it, or be a join.
pub fn only_motions_settle(before: State, after: State) -> Bool {
  claim if after.whakapapa.settles_nothing(before.whakapapa) { result }
  claim if effects.is_ruled(before, after) { result }

  if has_joined(before, after) { return true }
  after.whakapapa.children.all_changes(before.whakapapa.children, (child, old_row, new_row) => {
    now = new_row else return true
    every parent, recorded in now.links {
      was = old_row?.links.get(parent)?.status else :unreviewed
      may_settle(before, after, parent.link_to(child), was, recorded.status)
    }
  })
}

fn may_settle(before: State, after: State, link: Link, was: Status, now: Status) -> Bool {
  claim if effects.is_ruled(before, after)
      and was == before.whakapapa.status_of(link.child, parent_in(link))
      and now == after.whakapapa.status_of(link.child, parent_in(link)) {
    result
  }

  not takes_ruling(was, now)
    or (just_enacted(before, after) is some(action) and rules_so(before, action, link, now))
}

table takes_ruling(was: Status, now: Status) -> Bool {
  :unreviewed or :confirmed | :unreviewed or :confirmed or :disputed => false
  _                         | _                                      => was != now
}

fn rules_so(state: State, action: Action, link: Link, status: Status) -> Bool {
  match (action, status) {
    (:uphold(at), :upheld) | (:set_aside(at), :set_aside) => link_ruled_on(state, at) == link
    (:uphold(at), :set_aside) =>
      link_ruled_on(state, at) is some(upheld) and are_rivals(upheld, link)
    else => false
  }
}

// The link that a ruling names, as the record has it.
fn link_ruled_on(state: State, at: LinkAt) -> Link? {
  state.joins().link(try link_named(state, at))
}

// This is `Parent.conflicts_with` again, for the same reason as `sits_out`.
fn are_rivals(a: Link, b: Link) -> Bool {
  claim result == (a.child == b.child and parent_in(b).conflicts_with(parent_in(a)))

  is_same_role = a.relation == b.relation and a.relation is :mother | :father
  a.child == b.child and a != b and (a.parent == b.parent or is_same_role)
}

// Short of a join, a link is confirmed only by an elder of a hapū that someone else is offering it
// to, and never by its child.
pub fn only_its_elders_confirm(before: State, after: State, user: Str) -> Bool {
  claim if after.whakapapa.confirms_only(before.whakapapa, none) { result }
  claim every link: Link {
    if after.whakapapa.confirms_only(before.whakapapa, link)
        and after.whakapapa.children.row(link.child)?.acted_in is some(source)
        and offer_at(before, source) is some(offer)
        and before.joins().link(offer.link) == link
        and may_testify(before, user, offer) {
      result
    }
  }

  if has_joined(before, after) { return true }
  after.whakapapa.children.all_changes(before.whakapapa.children, (child, old_row, new_row) => {
    now = new_row else return true
    every parent, recorded in now.links {
      recorded.status is not :confirmed
        or old_row?.links.get(parent)?.status == :confirmed
        or (now.acted_in is some(source)
          and offer_at(before, source) is some(offer)
          and before.joins().link(offer.link) == parent.link_to(child)
          and may_testify(before, user, offer))
    }
  })
}

// Short of a join, no link is dropped, credited to another line, or sent back for review. One is
// added or changed only when its link or a rival is acted on, by that line's elders or by a ruling.
pub fn recorded_links_are_kept(before: State, after: State, user: Str) -> Bool {
  if has_joined(before, after) { return true }
  after.whakapapa.children.all_changes(before.whakapapa.children, (child, old_row, new_row) => {
    now = new_row else return false
    source = now.acted_in else return false
    offer = offer_at(before, source) else return false
    has_right = may_review(before, user, offer)
      or (just_enacted(before, after) is some(:uphold(at) | :set_aside(at))
        and link_named(before, at) == offer.link)

    acted_on = before.joins().link(offer.link)
    old_links = old_row?.links else Map()
    has_right
      and old_links.all((parent, was) => now.links.get(parent)?.source == was.source)
      and now.links.all((parent, recorded) => {
        link = parent.link_to(child)
        was = old_links.get(parent) else return link == acted_on and recorded.source == source
        is_concerned = link == acted_on or are_rivals(link, acted_on)
        recorded == was or (is_concerned and recorded.status is not :unreviewed)
      })
  })
}

// A statement is added by an elder who may review its link, and is never changed or dropped.
pub fn testimony_is_kept(before: State, after: State, user: Str) -> Bool {
  after.testimony.statements.all_changes(before.testimony.statements, (key, was, _) => {
    was is none and testified_on(before, after, user, key) is not none
  })
}

// Returns the link that a statement with this key is about, as it was offered to the user. It's
// none unless they may testify on it.
fn testified_on(before: State, after: State, user: Str, key: (Text, Text, Text, Text)) -> Offer? {
  (child, parent, relation, _) = key
  offer =
    try offer_at(before, try after.whakapapa.children.get(before.joins().person(child))?.acted_in)
  link = offer.link
  is_same = link.child == child and link.parent == parent and link.relation.name == relation
  if is_same and may_testify(before, user, offer) { offer } else { none }
}

fn may_review(state: State, user: Str, offer: Offer) -> Bool {
  offer.stands
    and not are_one_person(state, user, offer.applicant)
    and state.elders.has((user, offer.hapu))
}

fn may_testify(state: State, user: Str, offer: Offer) -> Bool {
  may_review(state, user, offer) and not applies_as(state, user, offer.link.child)
}

pub spec fn makes_no_loop(before: State, after: State) -> Bool {
  if before.whakapapa.has_no_loop() { after.whakapapa.has_no_loop() }
}
