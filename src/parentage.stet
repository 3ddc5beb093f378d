// Every link that has been recorded to one person's parents, side by side. These are the spec's
// "conflicting accounts". In the code, an account is always a login.
import server/store
import ./descent { Link, Relation }
import ./people { PersonId }

pub data Parent { person: PersonId, relation: Relation }

pub fn Parent.link_to(self, child: Str) -> Link {
  Link { child, parent: @person, relation: @relation }
}

// A child has one mother and one father by birth, and any number of whāngai parents. Nobody is a
// parent to them in two ways.
pub fn Parent.conflicts_with(self, other: Parent) -> Bool {
  if @person == other.person { return @relation != other.relation }
  @relation == other.relation and @relation is not :whangai
}

// The last two are the committee's rulings.
pub type Status = unreviewed | confirmed | disputed | upheld | set_aside

pub fn Status.is_confirmed(self) -> Bool { self is :confirmed | :upheld }

// Elders vouch for a line, and confirm or dispute its links. The committee upholds a link, or sets
// it aside.
pub type Event = vouch | confirm | dispute | uphold | set_aside

table after_event(status: Status, event: Event) -> Status {
  _                         | :uphold    => :upheld
  _                         | :set_aside => :set_aside
  :unreviewed               | :confirm   => :confirmed
  :unreviewed or :confirmed | :dispute   => :disputed
  _                         | _          => status
}

// All that an event for `parent` can do to the status of `other`, which may be the same link.
pub spec fn may_become(
  was: Status,
  now: Status,
  other: Parent,
  parent: Parent,
  event: Event,
) -> Bool {
  now == was or match now {
    :unreviewed => false
    :confirmed => was is :unreviewed and other == parent and event is :confirm
    :disputed => was is :unreviewed | :confirmed
      and event is not :set_aside
      and (other == parent or other.conflicts_with(parent))
    :upheld => other == parent and event is :uphold
    :set_aside => if other == parent {
      event is :set_aside
    } else {
      event is :uphold and other.conflicts_with(parent)
    }
  }
}

// Where in an application a link was offered, which is where its names can be read.
pub data Source { applicant: Text, line: Size, link: Size }

pub data RecordedLink { status: Status, source: Source }

// `acted_in` is the link that was last acted on, by which the rules tell who had the right to.
pub type Parentage {
  pub readonly links: Map<Parent, RecordedLink> = Map(),
  pub readonly acted_in: Source? = none,
}
  // Of two links that conflict, at most one is confirmed, and neither is left to the elders.
  // allow(slow-guard): a person has few links, since each takes an elder or the committee to add.
  claim every a, first in @links {
    every b, second in @links {
      if a.conflicts_with(b) and second.status is not :set_aside {
        first.status is not :unreviewed
          and not (first.status is :confirmed | :upheld and second.status is :confirmed | :upheld)
      }
    }
  }

pub Parentage is store.Row { links as "accounts" }
pub Parentage is Equal

pub fn Parentage.new() -> Parentage { Parentage {} }

pub fn Parentage.is_confirmed(self, parent: Parent) -> Bool {
  @links.get(parent) is some(recorded) and recorded.status.is_confirmed()
}

pub fn Parentage.has_dispute(self) -> Bool {
  @links.any((_, recorded) => recorded.status is :disputed)
}

// Adds a link that's new. If it conflicts with another, both go to the committee, except that a
// confirmed link stands meanwhile, so that a newcomer can't hold up a whole family.
fn Parentage.add(edit self, parent: Parent, source: Source) {
  require not @links.has(parent)

  is_contested = @links.any((other, recorded) => {
    other.conflicts_with(parent) and recorded.status is not :set_aside
  })

  for other, edit recorded in @links {
    if other.conflicts_with(parent) and recorded.status is :unreviewed {
      recorded.status = :disputed
    }
  }

  @links[parent] = RecordedLink {
    status: if is_contested { :disputed } else { :unreviewed },
    source,
  }
}

// Upholding a link sets aside those that conflict with it.
pub fn Parentage.record(edit self, parent: Parent, source: Source, event: Event) {
  // No link is lost, or credited to someone else.
  claim @links.has(parent) and @acted_in == source
  claim every other, was in (old self).links { @links.get(other)?.source == was.source }

  // Only the committee ends a dispute, or changes one of its rulings.
  claim every other, was in (old self).links {
    if was.status is :disputed | :upheld | :set_aside and event is not :uphold | :set_aside {
      @links.get(other)?.status == was.status
    }
  }

  claim every other: Parent {
    if @is_confirmed(other) and not (old self).is_confirmed(other) {
      other == parent and event is :confirm | :uphold
    }
  }

  claim every other: Parent {
    was = (old self).links.get(other)?.status else :unreviewed
    may_become(was, @links.get(other)?.status else :unreviewed, other, parent, event)
  }

  if event is :set_aside and not @links.has(parent) {
    @links[parent] = RecordedLink { status: :set_aside, source }  // so it contests nothing
  }

  if not @links.has(parent) { @add(parent, source) }
  @acted_in = source
  for other, edit recorded in @links {
    if other == parent {
      recorded.status = after_event(recorded.status, event)
    } else if event is :uphold and other.conflicts_with(parent) {
      recorded.status = :set_aside
    }
  }
}

// The status of a link that had these under its several names. `is_opposed` is whether an elder has
// testified against it under any.
fn merged_status(were: [Status], is_opposed: Bool) -> Status {
  require not were.is_empty()
  claim result is :unreviewed | :disputed or were.has(result)

  if were is [only] { return only }
  if were.has(:upheld) { return :upheld }
  if were.all(it => it is :set_aside) { return :set_aside }
  if were.has(:set_aside) or is_opposed { return :disputed }
  if were.has(:confirmed) { :confirmed } else { :unreviewed }
}

table firmness(status: Status) -> Int {
  :upheld                  => 3
  :confirmed               => 2
  :unreviewed or :disputed => 1
  :set_aside               => 0
}

// Makes one person's links from those that a join has brought together, in which a parent may
// come more than once. `opposed` are those that an elder has testified against.
pub fn Parentage.merged(told: [(Parent, RecordedLink)], opposed: [Parent]) -> Parentage {
  claim every parent, recorded in result.links {
    recorded.status is :unreviewed | :disputed
      or any it in told { it.0 == parent and it.1.status == recorded.status }
  }

  var merged = Map<Parent, RecordedLink>()
  for (parent, recorded) in told {
    if merged.has(parent) { continue }
    were = told.filter(it => it.0 == parent).map(it => it.1.status)
    merged[parent] = RecordedLink { ..recorded, status: merged_status(were, opposed.has(parent)) }
  }

  contested(merged)
}

// Puts each link in dispute that isn't set aside, or firmer than all its rivals.
fn contested(merged: Map<Parent, RecordedLink>) -> Parentage {
  claim every parent, recorded in result.links {
    recorded.status is :disputed or merged.get(parent) == recorded
  }

  var links = copy merged
  for parent, edit recorded in links {
    if recorded.status is not :set_aside and has_rival_as_firm(merged, parent, recorded.status) {
      recorded.status = :disputed
    }
  }

  prove every parent, recorded in links {
    merged.get(parent) is some(was)
      and (recorded.status is :disputed | :set_aside
        or not has_rival_as_firm(merged, parent, was.status))
      and (recorded == was or (recorded.status is :disputed and was.status is not :set_aside))
  }

  prove every a: Parent {
    every b: Parent { a.conflicts_with(b) == b.conflicts_with(a) }
  }

  Parentage { links }
}

fn has_rival_as_firm(links: Map<Parent, RecordedLink>, parent: Parent, status: Status) -> Bool {
  any other, rival in links {
    parent.conflicts_with(other) and firmness(rival.status) >= firmness(status)
  }
}
