const mere = Parent { person: "mere", relation: :mother }
const huia = Parent { person: "huia", relation: :mother }

// Returns each link's status after these events, in the order that the links were given.
fn statuses(events: [(Parent, Event)]) -> List<Status> {
  var parentage = Parentage()
  for (parent, event) in events {
    parentage.record(parent, Source { applicant: "ana", line: 0, link: 0 }, event)
  }

  parentage.links.values().map(recorded => recorded.status)
}

test "two mothers conflict, and so do two accounts of what one person was" {
  expect mere.conflicts_with(huia) and not mere.conflicts_with(mere)
  expect mere.conflicts_with(Parent { ..mere, relation: each(Relation.father, :whangai) })
  expect not mere.conflicts_with(Parent { ..huia, relation: each(Relation.father, :whangai) })
  expect not Parent { ..mere, relation: :whangai }.conflicts_with(Parent {
    ..huia,
    relation: :whangai,
  })
}

test "an elder confirms a link, unless one has disputed it" {
  expect statuses([(mere, :vouch), (mere, :confirm)]) == [:confirmed]
  expect statuses([(mere, :confirm), (mere, :dispute)]) == [:disputed]
  expect statuses([(mere, :dispute), (mere, :confirm)]) == [:disputed]
}

test "conflicting accounts both go to the committee" {
  expect statuses([(mere, :vouch), (huia, :vouch), (mere, :confirm)]) == [:disputed, :disputed]
}

test "a confirmed link stands while a later account is in dispute" {
  expect statuses([(mere, :confirm), (huia, :confirm)]) == [:confirmed, :disputed]
}

test "upholding one account sets the other aside, and keeps it" {
  expect statuses([(mere, :confirm), (huia, :vouch), (huia, :uphold)]) == [:set_aside, :upheld]
}

test "an account that was set aside doesn't hold up a new one" {
  expect statuses([(mere, :set_aside), (huia, :confirm)]) == [:set_aside, :confirmed]
}

// Returns each link's status once a join has brought these together.
fn merging(told: [(Parent, Status)], opposed: [Parent]) -> List<Status> {
  source = Source { applicant: "ana", line: 0, link: 0 }
  links = told.map(((parent, status)) => (parent, RecordedLink { status, source }))
  Parentage.merged(links, opposed).links.values().map(recorded => recorded.status)
}

// A link that had these two statuses, in either order.
fn as_one(first: Status, second: Status, is_opposed: Bool) -> Status {
  opposed: List<Parent> = if is_opposed { [mere] } else { [huia] }
  [status] = merging([(mere, first), (mere, second)], opposed) else panic("it's one link")
  expect merging([(mere, second), (mere, first)], opposed) == [status]
  status
}

test as_one {
  :upheld, :set_aside, true       => :upheld
  :upheld, :confirmed, false      => :upheld
  :upheld, :disputed, true        => :upheld
  :set_aside, :set_aside, true    => :set_aside
  :set_aside, :confirmed, false   => :disputed
  :set_aside, :unreviewed, false  => :disputed
  :confirmed, :disputed, true     => :disputed
  :confirmed, :disputed, false    => :confirmed
  :confirmed, :unreviewed, false  => :confirmed
  :disputed, :disputed, true      => :disputed
  :disputed, :disputed, false     => :unreviewed
  :unreviewed, :unreviewed, false => :unreviewed
}

test "a link that was recorded under one name keeps its status" {
  status = each(Status.all)
  expect merging([(mere, status)], [each(mere, huia)]) == [status]
}

fn as_rivals(first: Status, second: Status) -> List<Status> {
  after = merging([(mere, first), (huia, second)], [])
  expect merging([(huia, second), (mere, first)], []) == after.reversed()
  after
}

test as_rivals {
  :upheld, :upheld         => [:disputed, :disputed]
  :upheld, :confirmed      => [:upheld, :disputed]
  :confirmed, :confirmed   => [:disputed, :disputed]
  :confirmed, :unreviewed  => [:confirmed, :disputed]
  :confirmed, :disputed    => [:confirmed, :disputed]
  :unreviewed, :disputed   => [:disputed, :disputed]
  :unreviewed, :unreviewed => [:disputed, :disputed]
  :unreviewed, :set_aside  => [:unreviewed, :set_aside]
  :set_aside, :set_aside   => [:set_aside, :set_aside]
}

test "a link meets its rivals with the status that its names have together" {
  told: List<(Parent, Status)> = [(mere, :confirmed), (huia, :confirmed), (mere, :set_aside)]
  expect merging(told, []) == [:disputed, :confirmed]
}
