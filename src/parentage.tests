const mere = Parent { person: "mere", relation: :mother }
const huia = Parent { person: "huia", relation: :mother }

// Returns each account's status after these events, in the order that the accounts were given.
fn statuses(events: [(Parent, Event)]) -> List<Status> {
  var parentage = Parentage()
  for (parent, event) in events {
    parentage.record(parent, Source { applicant: "ana", line: 0, link: 0 }, event)
  }

  parentage.accounts.values().map(account => account.status)
}

test "two mothers conflict, and so do two accounts of what one person was" {
  expect mere.conflicts_with(huia) and not mere.conflicts_with(mere)
  expect mere.conflicts_with(Parent { ..mere, relation: each(Relation.father, :whangai) })
  expect not mere.conflicts_with(Parent { ..huia, relation: each(Relation.father, :whangai) })
  expect not Parent { ..mere, relation: :whangai }.conflicts_with(Parent {
    ..huia,
    relation: :whangai,
  })
}

test "an elder confirms a link, unless one has disputed it" {
  expect statuses([(mere, :vouch), (mere, :confirm)]) == [:confirmed]
  expect statuses([(mere, :confirm), (mere, :dispute)]) == [:disputed]
  expect statuses([(mere, :dispute), (mere, :confirm)]) == [:disputed]
}

test "conflicting accounts both go to the committee" {
  expect statuses([(mere, :vouch), (huia, :vouch), (mere, :confirm)]) == [:disputed, :disputed]
}

test "a confirmed link stands while a later account is in dispute" {
  expect statuses([(mere, :confirm), (huia, :confirm)]) == [:confirmed, :disputed]
}

test "upholding one account sets the other aside, and keeps it" {
  expect statuses([(mere, :confirm), (huia, :vouch), (huia, :uphold)]) == [:set_aside, :upheld]
}

test "an account that was set aside doesn't hold up a new one" {
  expect statuses([(mere, :set_aside), (huia, :confirm)]) == [:set_aside, :confirmed]
}
