// What every change to the stored data is checked for, whichever route made it. `State.rules` names
// each of these. They count votes and read motions for themselves, and not by the routes' helpers.
import ./access
import ./application { anyone, Application, Line }
import ./descent { Link }
import ./effects
import ./holds
import ./inquiry { Inquiry }
import ./motion { About, Action, LinkAt, Motion }
import ./parentage { RecordedLink, Parent, Source, Status }
import ./recognition
import ./state { State }
import ./whakapapa { parent_in }

// Returns the action of a motion that this change has carried.
fn enacted(before: State, after: State, id: Str) -> Action? {
  motion = try after.motions.get(id)
  if motion.stage is :carried and before.motions.get(id)?.stage != :carried {
    motion.action
  } else {
    none
  }
}

fn is_decided(before: State, after: State, applicant: Str, now: Application) -> Bool {
  id = now.decided_by else return false
  match (now.standing, enacted(before, after, id) else return false) {
    (:rejected, :reject(about)) | (:removed, :remove(about)) | (:active, :reopen(about)) =>
      about.applicant == applicant
    else => false
  }
}

fn keeps_affiliations(was: Application, now: Application) -> Bool {
  was.lines.size <= now.lines.size and every at, line in was.lines {
    line.state is not :recognized(_)
      or now.lines[at] == line
      or (now.lines[at] == Line { ..line, vouched_by: none, state: :open }
        and now.lines.any(other => other.hapu == line.hapu and other.state is :recognized(_)))
  }
}

// No application is deleted. None is closed or reopened, or loses an affiliation, except by a
// motion that says so. Short of that, a recognized line changes only by losing its vouch.
pub fn only_motions_remove(before: State, after: State) -> Bool {
  after.applications.all_changes(before.applications, (applicant, old_row, new_row) => {
    now = new_row else return false
    was = old_row else return now.standing is :active
    (now.standing == was.standing and keeps_affiliations(was, now))
      or is_decided(before, after, applicant, now)
  })
}

// Whether this is a name of the person whom the account's application names.
fn applies_as(state: State, account: Str, name: Str) -> Bool {
  claim result == (access.applying_as(state, account) == state.joins().person(name))

  state.applications.read(account, own => state.joins().are_one(own.person, name)) else false
}

fn applies_as_child_of(state: State, account: Str, name: Str) -> Bool {
  claim result == access.is_child_of(state, account, name)

  own = state.applications.get(account) else return false
  parentage = state.whakapapa.children.get(state.joins().person(own.person)) else return false
  any parent, _ in parentage.links { parent.person == state.joins().person(name) }
}

fn are_one_person(state: State, account: Str, other: Str) -> Bool {
  account == other
    or (state.applications.read(other, application => copy application.person) is some(person)
      and applies_as(state, account, person))
}

// Whether the action is about an application as this account's person, or a link to their parent,
// or joins them or their parent. The routes ask `access.has_vote`, so don't call that here, or a
// slip in it would pass both.
pub fn sits_out(state: State, action: Action, account: Str) -> Bool {
  claim result == not access.has_vote(state, account, action)
  claim result == access.is_barred(state, account, action)

  match action {
    :reject(about) | :remove(about) | :reopen(about) | :clear(about) =>
      are_one_person(state, account, about.applicant)
    :uphold(at) | :set_aside(at) | :accept_whangai(at) => are_one_person(
      state, account, at.applicant,
    ) or (link_named(state, at) is some(link) and applies_as(state, account, link.child))
    :same_person(join) => applies_as(state, account, join.person)
      or applies_as(state, account, join.same_as)
      or applies_as_child_of(state, account, join.person)
      or applies_as_child_of(state, account, join.same_as)
    :adopt_policy(_) => false
  }
}

fn voters_among(state: State, sitting: [Text], action: Action) -> List<Text> {
  claim result == sitting.filter(id => not access.is_barred(state, id, action))

  sitting.filter(id => not sits_out(state, action, id))
}

// More than half of the whole committee is in favour, and may vote on it.
pub fn has_majority(state: State, action: Action, votes: Map<Text, Bool>) -> Bool {
  sitting = state.committee.all().keys()
  2 * voters_among(state, sitting, action).count(id => votes.get(id) == true) > sitting.size
}

pub fn only_majorities_carry(before: State, after: State) -> Bool {
  after.motions.all_changes(before.motions, (_, _, new_row) => {
    new_row is some(motion)
      and (motion.stage is not :carried or has_majority(before, motion.action, motion.votes))
  })
}

// A motion changes only while it's open, and then only by a committee member's own vote.
pub fn votes_are_own(before: State, after: State, user: Str) -> Bool {
  after.motions.all_changes(before.motions, (_, was, new_row) => {
    now = new_row else return false
    var votes = was?.votes else Map()
    votes[user] = now.votes.get(user) else return false
    before.committee.has(user)
      and not sits_out(before, now.action, user)
      and now.votes == votes
      and (was is none or (was?.stage == :open and was?.action == now.action))
  })
}

// A motion is saved with the person that its application names when it's moved, and with that very
// name and its label. Those never change, and it rejects nobody else.
pub fn motions_keep_their_person(before: State, after: State) -> Bool {
  after.motions.all_changes(before.motions, (_, old_row, new_row) => {
    now = new_row else return true
    application =
      before.applications.get(now.action.applicant() else return now.name == old_row?.name)
    person = application.map(it => before.joins().person(it.person))
    is_kept = match old_row {
      some(was) => now.person == was.person and now.name == was.name
      none => now.person == person and now.name == application?.name
    }

    is_rejection = now.action is :reject(_) and now.stage is :carried
    is_kept
      and (not is_rejection
        or (now.person is some(named) and before.joins().person(named) == person))
  })
}

pub fn only_motions_set_policy(before: State, after: State) -> Bool {
  is_adopted =
    after.adopted is some(new) and enacted(before, after, new.motion) == :adopt_policy(new.policy)
  after.adopted == before.adopted or is_adopted
}

// A whāngai is accepted only by a motion that names that very link, and then stays accepted.
pub fn only_motions_accept(before: State, after: State) -> Bool {
  after.accepted.all_changes(before.accepted, ((child, parent), _, new_row) => {
    new_row is some(new)
      and enacted(before, after, new.motion) is some(:accept_whangai(at))
      and link_named(before, at) == Link { child, parent, relation: :whangai }
  })
}

fn is_confirmed(state: State, line: Line) -> Bool {
  claim result == recognition.is_fully_confirmed(state, line)

  // The links near a founder are shared, and so the likeliest to be confirmed. Try those last.
  line.is_vouched()
    and line.links.find_last_where(link => recognition.obstacle(state, link) is not none) is none
}

pub fn only_confirmed_lines_count(before: State, after: State) -> Bool {
  claim if recognition.is_earned(before, after) { result }

  after.applications.all_changes(before.applications, (_, was, new_row) => {
    now = new_row else return true
    every at, line in now.lines {
      line.state is not :recognized(_) or was?.lines.get(at) == line or is_confirmed(after, line)
    }
  })
}

// A line's links never change, and only another person who is an elder of its hapū vouches for it.
pub fn only_elders_vouch(before: State, after: State, user: Str) -> Bool {
  after.applications.all_changes(before.applications, (applicant, was, new_row) => {
    now = new_row else return true
    every at, line in now.lines {
      if was?.lines.get(at) is some(old_line) {
        is_elder =
          not are_one_person(before, user, applicant) and before.elders.has((user, line.hapu))
        old_line.hapu == line.hapu
          and old_line.links == line.links
          and (old_line.vouched_by == line.vouched_by or is_elder)
      } else {
        user == applicant and not line.is_vouched()
      }
    }
  })
}

pub spec fn changes_no_vouch(before: State, after: State) -> Bool {
  every id: Text {
    if after.applications.row(id) is some(now) {
      before.applications.row(id) is some(was)
        and now.lines.size == was.lines.size
        and every at, line in now.lines { line.vouched_by == was.lines[at].vouched_by }
    }
  }
}

// Whether every vouch is as it was, except that this hapū's lines may have gained this elder's.
pub spec fn only_adds_vouches(before: State, after: State, hapu: Text, elder: Text) -> Bool {
  every id: Text {
    if after.applications.row(id) is some(now) {
      before.applications.row(id) is some(was)
        and now.lines.size == was.lines.size
        and every at, line in now.lines {
          line.vouched_by == was.lines[at].vouched_by
            or (was.lines[at].vouched_by is none and line.hapu == hapu and line.vouched_by == elder)
        }
    }
  }
}

// A vouch is saved under the name of the elder who gives it, and only they take it back.
pub fn vouches_are_own(before: State, after: State, user: Str) -> Bool {
  claim if changes_no_vouch(before, after) { result }
  claim every hapu: Text {
    if before.elders.row((user, hapu)) is some(seat)
        and only_adds_vouches(before, after, hapu, seat.name) {
      result
    }
  }

  after.applications.all_changes(before.applications, (_, old_row, new_row) => {
    now = new_row else return true
    old_lines = old_row?.lines else []
    old_lines.size <= now.lines.size and every at, line in now.lines {
      is_own_change(before, user, old_lines.get(at)?.vouched_by, line)
    }
  })
}

// Whether the line's vouch is as it `was`, or the user has given or taken back their own.
fn is_own_change(state: State, user: Str, was: Text?, line: Line) -> Bool {
  if line.vouched_by == was { return true }
  seat = state.elders.get((user, line.hapu)) else return false
  (was is none and line.vouched_by == seat.name) or (was == seat.name and line.vouched_by is none)
}

pub spec fn takes_back_no_vouch(before: State, after: State) -> Bool {
  every id: Text {
    if before.applications.row(id) is some(was) and after.applications.row(id) is some(now) {
      now.lines.size == was.lines.size and every at, line in was.lines {
        line.vouched_by is none or now.lines[at].vouched_by is not none
      }
    }
  }
}

// A change that takes a vouch back touches no link, testimony, request or answer.
pub fn taking_back_loses_nothing(before: State, after: State) -> Bool {
  claim if changes_no_vouch(before, after) { result }
  claim if takes_back_no_vouch(before, after) { result }

  keeps_vouches = after.applications.all_changes(before.applications, (_, old_row, new_row) => {
    now = new_row else return true
    was = old_row else return true
    every at, line in was.lines {
      line.vouched_by is none or now.lines.get(at)?.vouched_by is not none
    }
  })

  keeps_vouches
    or (after.whakapapa.children.all_changes(before.whakapapa.children, (_, _, _) => false)
      and after.joins().names.all_changes(before.joins().names, (_, _, _) => false)
      and after.testimony.statements.all_changes(before.testimony.statements, (_, _, _) => false)
      and after.inquiries.all_changes(before.inquiries, (_, _, _) => false))
}

fn cleared_accounts(state: State, person: Str) -> List<Text> {
  state.holds.get(person)?.cleared else []
}

fn is_open_under_every_name(state: State, person: Str) -> Bool {
  claim if holds.has_none_closed(state, person) { result }

  state.joins().names_of(person).all(name => {
    state.applications.all_with_key(it => it.closed_as, name).keys().is_empty()
  })
}

// An application gets no new vouch while another as the same person is rejected or removed, unless
// it has a vouched line standing already, or has been cleared.
pub fn nobody_comes_back(before: State, after: State) -> Bool {
  claim if changes_no_vouch(before, after) { result }

  after.applications.all_changes(before.applications, (applicant, old_row, new_row) => {
    now = new_row else return true
    old_lines = old_row?.lines else []
    has_new_vouch = any at, line in now.lines {
      line.vouched_by is not none and old_lines.get(at)?.vouched_by is none
    }

    has_standing_vouch = old_row?.standing == :active
      and old_lines.any(line => line.vouched_by is not none and line.state is not :withdrawn)
    not has_new_vouch
      or has_standing_vouch
      or is_open_under_every_name(before, now.person)
      or cleared_accounts(before, before.joins().person(now.person)).has(applicant)
  })
}

// An account is cleared only by a motion that says so, and only as the person whom it names then.
// Rejecting or removing anyone as that person ends it, and so does joining them.
pub fn only_motions_clear(before: State, after: State) -> Bool {
  by_motion = after.holds.all_changes(before.holds, (person, _, new_row) => {
    now = new_row else return false
    now.cleared.all(applicant => {
      cleared_accounts(before, person).has(applicant)
        or (just_enacted(before, after) == :clear(About { applicant })
          and before.applications.get(applicant) is some(application)
          and before.joins().person(application.person) == person)
    })
  })

  by_join = just_enacted(before, after) is not some(:same_person(join))
    or cleared_accounts(after, after.joins().person(join.person)).is_empty()
  by_motion
    and by_join
    and after.applications.all_changes(before.applications, (_, was, new_row) => {
      now = new_row else return true
      now.standing is :active
        or was?.standing == now.standing
        or cleared_accounts(after, after.joins().person(now.person)).is_empty()
    })
}

// Withdrawing someone's lines would reject them in all but name, so only they may. Only they change
// their name too, and they don't become another person while a line stands.
pub fn applications_are_own(before: State, after: State, user: Str) -> Bool {
  after.applications.all_changes(before.applications, (applicant, old_row, new_row) => {
    is_own = user == applicant
    now = new_row else return true
    was = old_row else return is_own
    (now.name == was.name or is_own)
      and (now.person == was.person or (is_own and was.lines.all(line => line.state is :withdrawn)))
      and every at, line in was.lines {
        is_withdrawn = now.lines.get(at)?.state == :withdrawn
        if line.state is :withdrawn { is_withdrawn } else { is_own or not is_withdrawn }
      }
  })
}

fn runs_down_to(links: [Link], person: Str) -> Bool {
  people = links.map(link => link.parent) + ["{person}"]
  Set.of(people).size == people.size and every at, link in links { link.child == people[at + 1] }
}

// A new line runs from parent to child down to its applicant, and has nobody in it twice.
pub fn lines_have_no_loop(before: State, after: State) -> Bool {
  after.applications.all_changes(before.applications, (_, was, new_row) => {
    now = new_row else return true
    every at, line in now.lines {
      was?.lines.get(at) is not none or runs_down_to(line.links, now.person)
    }
  })
}

// A link as one line offers it. `stands` is false if the line is withdrawn, or its application is
// closed.
data Offer { link: Link, applicant: Text, hapu: Text, stands: Bool }

fn offer_at(state: State, source: Source) -> Offer? {
  claim if state.applications.row(source.applicant) is some(application)
      and application.lines.get(source.line) is some(line)
      and line.links.get(source.link) is some(link) {
    stands = application.standing is :active and line.state is not :withdrawn
    result == Offer { link, applicant: source.applicant, hapu: line.hapu, stands }
  } else {
    result is none
  }

  try state.applications.read(source.applicant, application => {
    line = try application.lines.get(source.line)
    stands = application.standing is :active and line.state is not :withdrawn
    link = try line.links.get(source.link)
    some(Offer { link, applicant: source.applicant, hapu: line.hapu, stands })
  })
}

fn may_review(state: State, user: Str, offer: Offer) -> Bool {
  offer.stands
    and not are_one_person(state, user, offer.applicant)
    and state.elders.has((user, offer.hapu))
}

fn may_testify(state: State, user: Str, offer: Offer) -> Bool {
  may_review(state, user, offer) and not applies_as(state, user, offer.link.child)
}

fn link_named(state: State, at: LinkAt) -> Link? {
  claim result == state.link_at(at)

  offer_at(state, Source { applicant: at.applicant, line: at.line - 1, link: at.link - 1 })?.link
}

fn just_enacted(before: State, after: State) -> Action? {
  enacted(before, after, try after.last_carried)
}

fn has_joined(before: State, after: State) -> Bool {
  just_enacted(before, after) is some(:same_person(_))
}

// The link that a ruling names, as the record has it.
fn link_ruled_on(state: State, at: LinkAt) -> Link? {
  state.joins().link(try link_named(state, at))
}

// This is `Parent.conflicts_with` again, for the same reason as `sits_out`.
fn are_rivals(a: Link, b: Link) -> Bool {
  claim result == (a.child == b.child and parent_in(b).conflicts_with(parent_in(a)))

  is_same_role = a.relation == b.relation and a.relation is :mother | :father
  a.child == b.child and a != b and (a.parent == b.parent or is_same_role)
}

table takes_ruling(was: Status, now: Status) -> Bool {
  :unreviewed or :confirmed | :unreviewed or :confirmed or :disputed => false
  _                         | _                                      => was != now
}

fn rules_so(state: State, action: Action, link: Link, status: Status) -> Bool {
  match (action, status) {
    (:uphold(at), :upheld) | (:set_aside(at), :set_aside) => link_ruled_on(state, at) == link
    (:uphold(at), :set_aside) =>
      link_ruled_on(state, at) is some(upheld) and are_rivals(upheld, link)
    else => false
  }
}

fn may_settle(before: State, after: State, link: Link, was: Status, now: Status) -> Bool {
  claim if effects.is_ruled(before, after)
      and was == before.whakapapa.status_of(link.child, parent_in(link))
      and now == after.whakapapa.status_of(link.child, parent_in(link)) {
    result
  }

  not takes_ruling(was, now)
    or (just_enacted(before, after) is some(action) and rules_so(before, action, link, now))
}

// Only a motion upholds a link, sets it aside, ends its dispute or changes a ruling on it. The
// motion has to say so of that link, or uphold one that conflicts with it, or be a join.
pub fn only_motions_settle(before: State, after: State) -> Bool {
  claim if after.whakapapa.settles_nothing(before.whakapapa) { result }
  claim if effects.is_ruled(before, after) { result }

  if has_joined(before, after) { return true }
  after.whakapapa.children.all_changes(before.whakapapa.children, (child, old_row, new_row) => {
    now = new_row else return true
    every parent, recorded in now.links {
      was = old_row?.links.get(parent)?.status else :unreviewed
      may_settle(before, after, parent.link_to(child), was, recorded.status)
    }
  })
}

// Short of a join, a link is confirmed only by an elder of a hapū that someone else is offering it
// to, and never by its child.
pub fn only_its_elders_confirm(before: State, after: State, user: Str) -> Bool {
  claim if after.whakapapa.confirms_only(before.whakapapa, none) { result }
  claim every link: Link {
    if after.whakapapa.confirms_only(before.whakapapa, link)
        and after.whakapapa.children.row(link.child)?.acted_in is some(source)
        and offer_at(before, source) is some(offer)
        and before.joins().link(offer.link) == link
        and may_testify(before, user, offer) {
      result
    }
  }

  if has_joined(before, after) { return true }
  after.whakapapa.children.all_changes(before.whakapapa.children, (child, old_row, new_row) => {
    now = new_row else return true
    every parent, recorded in now.links {
      recorded.status is not :confirmed
        or old_row?.links.get(parent)?.status == :confirmed
        or (now.acted_in is some(source)
          and offer_at(before, source) is some(offer)
          and before.joins().link(offer.link) == parent.link_to(child)
          and may_testify(before, user, offer))
    }
  })
}

// Short of a join, no link is dropped, credited to another line, or sent back for review. One is
// added or changed only when its link or a rival is acted on, by that line's elders or by a ruling.
pub fn recorded_links_are_kept(before: State, after: State, user: Str) -> Bool {
  if has_joined(before, after) { return true }
  after.whakapapa.children.all_changes(before.whakapapa.children, (child, old_row, new_row) => {
    now = new_row else return false
    source = now.acted_in else return false
    offer = offer_at(before, source) else return false
    has_right = may_review(before, user, offer)
      or (just_enacted(before, after) is some(:uphold(at) | :set_aside(at))
        and link_named(before, at) == offer.link)

    acted_on = before.joins().link(offer.link)
    old_links = old_row?.links else Map()
    has_right
      and old_links.all((parent, was) => now.links.get(parent)?.source == was.source)
      and now.links.all((parent, recorded) => {
        link = parent.link_to(child)
        was = old_links.get(parent) else return link == acted_on and recorded.source == source
        is_concerned = link == acted_on or are_rivals(link, acted_on)
        recorded == was or (is_concerned and recorded.status is not :unreviewed)
      })
  })
}

// A name is joined only by a motion about its person, to that motion's other, and then stays
// joined.
pub fn only_motions_join(before: State, after: State) -> Bool {
  joins = before.joins()
  after.joins().names.all_changes(joins.names, (name, _, new_row) => {
    just_enacted(before, after) is some(:same_person(join))
      and (joins.are_one(name, join.person) or joins.are_one(name, join.same_as))
      and new_row?.person == joins.person(join.person)
  })
}

// The links from before a join that now say this of the child's parent.
fn merged_into(before: State, after: State, child: Str, parent: Parent) -> List<RecordedLink> {
  after.joins().names_of(child).flat_map(name => {
    links = before.whakapapa.children.get(name)?.links else Map()
    links.filter_map((was, recorded) => {
      if Parent { ..was, person: after.joins().person(was.person) } == parent {
        recorded
      } else {
        none
      }
    })
  })
}

// A join drops no link and makes none up. It confirms, upholds or sets aside only a link that
// was so under one of its names.
pub fn joins_keep_links(before: State, after: State) -> Bool {
  if not has_joined(before, after) { return true }
  after.whakapapa.children.all_changes(before.whakapapa.children, (child, old_row, new_row) => {
    drops_none = (old_row?.links else Map()).all((parent, _) => {
      after.whakapapa.recorded(parent.link_to(child)) is not none
    })

    drops_none and (new_row?.links else Map()).all((parent, now) => {
      were = merged_into(before, after, child, parent)
      were.any(was => was.source == now.source)
        and (now.status is :unreviewed | :disputed or were.any(was => was.status == now.status))
    })
  })
}

fn is_vouched_for_twice(state: State, person: Str) -> Bool {
  state.joins().names_of(person).sum(name => state.applications.count_by(it => it.known_as, name))
    > 1
}

// Nobody has a vouched line standing on two applications, under whichever of their names.
pub fn nobody_has_a_double(before: State, after: State) -> Bool {
  by_vouch = after.applications.all_changes(before.applications, (_, _, new_row) => {
    new_row is not some(now) or not is_vouched_for_twice(after, now.person)
  })

  by_vouch and after.joins().names.all_changes(before.joins().names, (name, _, _) => {
    after.applications.count_by(it => it.known_as, name) == 0
      or not is_vouched_for_twice(after, name)
  })
}

// Returns the link that a statement with this key is about, as it was offered to the user. It's
// none unless they may testify on it.
fn testified_on(before: State, after: State, user: Str, key: (Text, Text, Text, Text)) -> Offer? {
  (child, parent, relation, _) = key
  offer =
    try offer_at(before, try after.whakapapa.children.get(before.joins().person(child))?.acted_in)
  link = offer.link
  is_same = link.child == child and link.parent == parent and link.relation.name == relation
  if is_same and may_testify(before, user, offer) { offer } else { none }
}

// A statement is added by an elder who may review its link, and is never changed or dropped.
pub fn testimony_is_kept(before: State, after: State, user: Str) -> Bool {
  after.testimony.statements.all_changes(before.testimony.statements, (key, was, _) => {
    was is none and testified_on(before, after, user, key) is not none
  })
}

// Elders ask for their own hapū, and the committee for none.
fn may_ask(state: State, user: Str, applicant: Str, at: Int, inquiry: Inquiry) -> Bool {
  line = state.applications.get(applicant)?.lines.get(at) else return false
  user != applicant and match inquiry.hapu {
    some(hapu) => hapu == line.hapu and state.elders.has((user, hapu))
    none => state.committee.has(user)
  }
}

// A request is made by one of its line's reviewers. All that can happen to it afterward is that its
// applicant answers it, once.
pub fn requests_are_kept(before: State, after: State, user: Str) -> Bool {
  after.inquiries.all_changes(before.inquiries, ((applicant, at, _), old_row, new_row) => {
    now = new_row else return false
    was = old_row else return now.answer is none and may_ask(before, user, applicant, at, now)
    user == applicant
      and was.answer is none
      and now.question == was.question
      and now.hapu == was.hapu
  })
}

// Only someone who would be rejected or removed may read why.
fn told_of(action: Action) -> Text {
  match action {
    :reject(about) | :remove(about) => about.applicant
    :reopen(_) | :clear(_) | :uphold(_) | :set_aside(_) | :accept_whangai(_) => ""
    :adopt_policy(_) | :same_person(_) => ""
  }
}

// Each `Secret` that's saved is labelled for those whom it concerns, and nobody else. The name in a
// motion is a copy of one in an application, which `motions_keep_their_person` sees to.
pub fn secrets_are_labelled(before: State, after: State, user: Str) -> Bool {
  names = after.applications.all_changes(before.applications, (applicant, was, new_row) => {
    now = new_row else return true
    was?.name == now.name or now.name.is_for(applicant, none)
  })

  lines = after.tellings.all_changes(before.tellings, ((applicant, at), _, new_row) => {
    telling = new_row else return true
    after.applications.get(applicant)?.lines.get(at) is some(line)
      and telling.is_for(applicant, line.hapu)
  })

  requests = after.inquiries.all_changes(before.inquiries, ((applicant, _, _), was, new_row) => {
    now = new_row else return true
    (was?.question == now.question or now.question.is_for(applicant, now.hapu))
      and (now.answer is not some(answer) or answer.is_for(applicant, now.hapu))
  })

  statements = after.testimony.statements.all_changes(
    before.testimony.statements,
    (key, _, new_row) => {
      statement = new_row else return true
      testified_on(before, after, user, key) is some(offer) and statement.is_for("", offer.hapu)
    },
  )

  reasons = after.motions.all_changes(before.motions, (_, was, new_row) => {
    now = new_row else return true
    was?.reason == now.reason or now.reason.is_for(told_of(now.action), none)
  })

  joined = after.motions.all_changes(before.motions, (_, was, new_row) => {
    some(:same_person(join)) = new_row?.action else return true
    was?.action == new_row?.action or join.written.is_for("", none)
  })

  names and lines and requests and statements and reasons and joined
}

// Whether the applicant has a fully confirmed line that isn't recognized yet.
fn is_owed(state: State, application: Application) -> Bool {
  application.standing is :active
    and application.lines.any(line => line.state is :open and is_confirmed(state, line))
}

// A sweep will judge every waiting applicant whose id is after this. It's none if there's no sweep.
fn swept_through(state: State) -> Text? {
  state.sweeps.all().values().map(sweep => sweep.after).min()
}

// Whether nobody who waits on a line with this person is owed one, unless a sweep will reach them.
fn has_judged_those_under(state: State, person: Str) -> Bool {
  state.joins().names_of(person).all(name => {
    var waiting = state.applications.all_with_key(it => it.waits_on, name)
    if swept_through(state) is some(last) { waiting = waiting.through(last) }
    waiting.values().all(application => not is_owed(state, application))
  })
}

// The same for everyone who is waiting, and whose id is after `first`.
fn has_judged_those_after(state: State, first: Str) -> Bool {
  var waiting = state.applications.all_with_key(it => it.waiting, anyone).after(first)
  if swept_through(state) is some(last) { waiting = waiting.through(last) }
  waiting.values().all(application => not is_owed(state, application))
}

// Nobody is left with a fully confirmed line that isn't recognized, unless a sweep will reach them.
// There's a part for each thing that `recognition.counts` reads, for the lines, and for the sweep.
pub fn nobody_is_overlooked(before: State, after: State) -> Bool {
  by_line = after.applications.all_changes(before.applications, (applicant, _, new_row) => {
    now = new_row else return true
    not is_owed(after, now) or (swept_through(after) is some(last) and applicant > last)
  })

  by_link = after.whakapapa.children.all_changes(before.whakapapa.children, (child, _, new_row) => {
    now = new_row else return true
    is_newly_counted = now.links.any((parent, _) => {
      link = parent.link_to(child)
      recognition.obstacle(after, link) is none and recognition.obstacle(before, link) is not none
    })

    not is_newly_counted or has_judged_those_under(after, child)
  })

  by_acceptance = after.accepted.all_changes(before.accepted, ((child, parent), _, _) => {
    recognition.obstacle(after, Link { child, parent, relation: :whangai }) is not none
      or has_judged_those_under(after, child)
  })

  by_join = just_enacted(before, after) is not some(:same_person(join))
    or has_judged_those_under(after, join.person)
  by_policy = after.adopted == before.adopted or has_judged_those_after(after, "")
  by_sweep = swept_through(before) is not some(first) or has_judged_those_after(after, first)
  by_line and by_link and by_acceptance and by_join and by_policy and by_sweep
}
