// The rules on joining two names.
part of rules

// A name is joined only by a motion about its person, to that motion's other, and then stays
// joined.
pub fn only_motions_join(before: State, after: State) -> Bool {
  joins = before.joins()
  after.joins().names.all_changes(joins.names, (name, _, new_row) => {
    just_enacted(before, after) is some(:same_person(join))
      and (joins.are_one(name, join.person) or joins.are_one(name, join.same_as))
      and new_row?.person == joins.person(join.person)
  })
}

// A join drops no link and makes none up. It confirms, upholds or sets aside only a link that
// was so under one of its names.
pub fn joins_keep_links(before: State, after: State) -> Bool {
  if not has_joined(before, after) { return true }
  after.whakapapa.children.all_changes(before.whakapapa.children, (child, old_row, new_row) => {
    drops_none = (old_row?.links else Map()).all((parent, _) => {
      after.whakapapa.recorded(parent.link_to(child)) is not none
    })

    drops_none and (new_row?.links else Map()).all((parent, now) => {
      were = merged_into(before, after, child, parent)
      were.any(was => was.source == now.source)
        and (now.status is :unreviewed | :disputed or were.any(was => was.status == now.status))
    })
  })
}

// The links from before a join that now say this of the child's parent.
fn merged_into(before: State, after: State, child: Str, parent: Parent) -> List<RecordedLink> {
  after.joins().names_of(child).flat_map(name => {
    links = before.whakapapa.children.get(name)?.links else Map()
    links.filter_map((was, recorded) => {
      if Parent { ..was, person: after.joins().person(was.person) } == parent {
        recorded
      } else {
        none
      }
    })
  })
}

pub spec fn joins_confirm_nothing_new(before: State, after: State) -> Bool {
  identical(after.whakapapa.joins, before.whakapapa.joins)
    or after.whakapapa.confirms_nothing_new(before.whakapapa)
}
