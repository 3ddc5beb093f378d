import ./descent { Relation }

const source = Source { applicant: "ana", line: 0, link: 0 }

fn link(parent: Str, child: Str, relation: Relation = :mother) -> Link {
  Link { parent, child, relation }
}

test "a link that would close a loop is disputed, with the links that stand against it" {
  var record = Whakapapa()
  line = [link("a", "b"), link("b", "c", :whangai), link("c", "d", :father)]
  for each_link in line { record.record(each_link, source, :confirm) }

  record.record(link("d", "a"), source, each(Event.confirm, :uphold))
  expect record.status(link("d", "a")) is :disputed
  expect record.links_against(link("d", "a"), :confirmed) == line

  record.record(line[1], source, :set_aside)
  record.record(link("d", "a"), source, :uphold)
  expect record.status(link("d", "a")) is :upheld
}

test "descending from one ancestor in two ways isn't a loop" {
  var record = Whakapapa()
  for each_link in [link("a", "b"), link("a", "c"), link("b", "d"), link("c", "d", :father)] {
    record.record(each_link, source, :confirm)
    expect record.status(each_link) is :confirmed
  }
}

type Someone = a | b | c | d

// Returns whether `person` is `ancestor`, or descends from them within `depth` generations.
fn descends(record: Whakapapa, person: Someone, ancestor: Someone, depth: Int) -> Bool {
  person == ancestor
    or (depth > 0 and Someone.all.any(parent => {
      record.status(link(parent.name, person.name, :whangai)).is_confirmed()
        and descends(record, parent, ancestor, depth - 1)
    }))
}

test "only a loop stops a link from being upheld" (steps: List<(Someone, Someone)>) {
  var record = Whakapapa()
  for (parent, child) in steps {
    is_loop = descends(record, parent, child, 4)
    offered = link(parent.name, child.name, :whangai)
    record.record(offered, source, :uphold)
    expect record.status(offered) == if is_loop { :disputed } else { :upheld }
  }
}

// Returns whether `person` is `ancestor`, or descends from them by these links.
fn leads_up(links: [Link], person: Str, ancestor: Str, depth: Int = 4) -> Bool {
  person == ancestor
    or (depth > 0 and links.any(it => {
      it.child == person and leads_up(links, it.parent, ancestor, depth - 1)
    }))
}

test "only the committee settles a loop, and elders confirm every link that's in none" (
  steps: List<(Someone, Someone, Event)>,
) {
  var record = Whakapapa(), heard = List<Link>()
  for (parent, child, event) in steps {
    if parent == child { continue }  // No line has the same person twice.
    offered = link(parent.name, child.name, :whangai)
    unsettled = heard.filter(it => record.status(it) is not :set_aside)
    was = record.status(offered)
    record.record(offered, source, event)
    heard.push_unique(offered)
    if event is not :confirm { continue }

    is_in_loop = leads_up(unsettled, offered.parent, offered.child)
    expect record.status(offered)
      == if was is not :unreviewed { was } else if is_in_loop { :disputed } else { :confirmed }
  }
}

test "a join gives one person the parents and the children of both names" {
  var record = Whakapapa()
  for each_link in [link("a", "b"), link("c", "d")] { record.record(each_link, source, :confirm) }
  (name, other) = each(("b", "c"), ("c", "b"))
  record.join(name, other, "m", (_, _) => false)
  expect record.status(link("a", "c")) is :confirmed and record.status(link("b", "d")) is :confirmed

  for looped in [link("d", "a"), link("b", "c", :whangai)] {
    record.record(looped, source, each(Event.confirm, :uphold))
    expect record.status(looped) is :disputed
  }
}

type Act = record(Relation, Event) | join

test "a join loses no account, confirms nothing new, and makes no loop" (
  steps: List<(Someone, Someone, Act)>,
) {
  var record = Whakapapa(), heard = List<Link>()
  for (one, other, act) in steps {
    if act is :record(relation, event) {
      record.record(link(one.name, other.name, relation), source, event)
      heard.push_unique(link(one.name, other.name, relation))
      continue
    }

    before = copy record
    unsettled =
      heard.filter(it => before.status(it) is not :set_aside).map(it => before.joins.link(it))
    (first, second) = (before.joins.person(one.name), before.joins.person(other.name))
    expect before.leads_up(one.name, other.name, :not_set_aside)
      == leads_up(unsettled, first, second)
    if leads_up(unsettled, first, second) or leads_up(unsettled, second, first) { continue }

    record.join(one.name, other.name, "m", (_, _) => false)
    were = heard.filter(it => before.status(it).is_confirmed()).map(it => record.joins.link(it))
    confirmed =
      heard.filter(it => record.status(it).is_confirmed()).map(it => record.joins.link(it))
    expect heard.all(it => record.recorded(it) is not none)
    expect confirmed.all(it => were.has(it) and not leads_up(confirmed, it.parent, it.child))
  }
}
