// Why a motion that has the votes may still lapse. Its votes are older than whatever has happened
// since it was moved, and mustn't undo that.
part proofs/lapses

import server/store
import ./access
import ./actions
import ./descent { Link }
import ./motion { About, Action, InOrder, Join, LinkAt, Motion, MotionIndexes }
import ./people { PersonId }
import ./state { State }
import ./whakapapa { parent_in }

// These are all the causes, which NOTES.md lists in words.
pub fn must_lapse(state: State, motion: Motion) -> Bool {
  claim result or (rejects_only_whom_it_names(state, motion) and undoes_no_defeat(state, motion))

  actions.check_action(state, motion.action) catch _ { return true }
  since = Since { state, motion }
  if motion.number is none and since.overtaken_in_old_data() { return true }

  is_overtaken = match motion.action {
    :reject(about) => since.renamed(about) or since.changed_standing(about) or since.cleared(about)
    :remove(about) => since.changed_standing(about) or since.cleared(about)
    :reopen(about) => since.changed_standing(about)
      or since.closed(about)
      or since.cleared(about)
      or since.joined(about)
    :clear(about) => since.renamed(about) or since.closed(about) or since.joined(about)
    :uphold(at) | :set_aside(at) => since.settled(at) or since.joined_an_end(at)
    :accept_whangai(at) => since.joined_an_end(at)
    :adopt_policy(_) => since.adopted_policy()
    :same_person(join) => since.cleared_or_ruled_on(join)
  }

  is_overtaken or since.defeated_same_action()
}

// What has happened since a motion was moved. A decision came after it if the motion was on record
// by then, which is when the decision's `decided_after` is at least the motion's number.
type Since { state: read State, motion: read Motion }

// A motion with no number is older than every decision that has a `decided_after`.
fn Since.has(self, decision: Text?) -> Bool {
  decision is some(id) and @state.motion(id).decided_after >= (@motion.number else 1)
}

// All the motions with this outcome. Only their times can order two from before motions were
// numbered, and then a tie counts as since.
inline fn Since.decided(
  self,
  outcome: pure fn(MotionIndexes) -> InOrder,
) -> store.Iter<Text, Motion, store.InMemory, store.ByIndex<(Int, Moment)>> {
  decided = @state.motions.all_by(outcome)
  match @motion.number {
    some(number) => decided.from(number)
    none => decided.from((0, @motion.moved_at))
  }
}

fn Since.carried_any(self, matches: fn(Motion) -> Bool) -> Bool {
  for row in @decided(it => it.carried) {
    if matches(row.value()) { return true }
  }

  false
}

// The application names another person, or the motion was saved without one.
fn Since.renamed(self, about: About) -> Bool {
  named = @motion.person else return true
  @state.joins().person(named) != @state.applicant_person(about.applicant)
}

// This application was rejected, removed or reopened.
fn Since.changed_standing(self, about: About) -> Bool {
  @has(@state.application(about.applicant).decided_by)
}

// Its person was rejected or removed, on any account. A join forgets that, so ask `joined` too.
fn Since.closed(self, about: About) -> Bool {
  @has(@state.holds.get(@state.applicant_person(about.applicant))?.closed_by)
}

// Any account was cleared as its person.
fn Since.cleared(self, about: About) -> Bool {
  person = @state.applicant_person(about.applicant)
  @carried_any(later => person_cleared_by(@state, later) == person)
}

fn Since.joined(self, about: About) -> Bool {
  @joined_any([@state.applicant_person(about.applicant)])
}

fn Since.joined_an_end(self, at: LinkAt) -> Bool {
  link = joined_link(@state, at)
  @joined_any([link.parent, link.child])
}

fn Since.joined_any(self, people: [PersonId]) -> Bool {
  @carried_any(later => {
    later.action is :same_person(join) and people.has(@state.joins().person(join.person))
  })
}

// This link was upheld or set aside, which upholding a rival does too.
fn Since.settled(self, at: LinkAt) -> Bool {
  link = joined_link(@state, at)
  @carried_any(later => {
    :uphold(ruled_at) | :set_aside(ruled_at) = later.action else return false
    ruled = joined_link(@state, ruled_at)
    is_rival = ruled.child == link.child and parent_in(ruled).conflicts_with(parent_in(link))
    ruled == link or (is_rival and later.action is :uphold(_))
  })
}

fn Since.adopted_policy(self) -> Bool { @carried_any(later => later.action is :adopt_policy(_)) }

// An account was cleared as either person, or a link with either at one end was ruled on.
fn Since.cleared_or_ruled_on(self, join: Join) -> Bool {
  both = @state.joins().people([join.person, join.same_as])
  @carried_any(later => {
    (person_cleared_by(@state, later) is some(person) and both.has(person))
      or rules_on_any(@state, later.action, both)
  })
}

fn Since.defeated_same_action(self) -> Bool {
  claim result or undoes_no_defeat(@state, @motion)

  defeated = @decided(it => it.defeated).values()
  defeated.any(later => is_same_action(@state, @motion.action, later.action))
}

// Decisions from before motions were numbered have no `decided_after`, and left no hold. So this
// stands in for `changed_standing` by the motion's `follows`, and for `closed` by whom each closed
// account names now.
fn Since.overtaken_in_old_data(self) -> Bool {
  :reject(about) | :remove(about) | :reopen(about) = @motion.action else return false
  if @motion.follows != @state.application(about.applicant).decided_by { return true }

  person = @state.applicant_person(about.applicant)
  @motion.action is :reopen(_) and @carried_any(later => {
    :reject(closed) | :remove(closed) = later.action else return false
    later.decided_after == 0 and @state.own_person(closed.applicant) == person
  })
}

// The link that a saved motion names, between the people that its names now stand for.
fn joined_link(state: State, at: LinkAt) -> Link {
  state.joins().link(state.written_link(at) else panic("a line is kept"))
}

// Whom a motion is for, if it's to clear. Its account may have become someone else since.
fn person_cleared_by(state: State, motion: Motion) -> PersonId? {
  if motion.action is not :clear(_) { return none }
  state.joins().person(motion.person else panic("a motion to clear is saved with its person"))
}

// Whether the action rules on a link with one of these people at an end, by naming it or by
// upholding its rival.
fn rules_on_any(state: State, action: Action, people: Set<PersonId>) -> Bool {
  :uphold(at) | :set_aside(at) = action else return false
  link = joined_link(state, at)
  people.has(link.parent)
    or people.has(link.child)
    or (action is :uphold(_) and has_rival_set_aside(state, link, people))
}

// Whether one of these people is the parent in a rival of this link that's now set aside.
fn has_rival_set_aside(state: State, link: Link, people: Set<PersonId>) -> Bool {
  parentage = state.whakapapa.children.get(link.child) else panic("an upheld link is recorded")
  parentage.links.any((rival, recorded) => {
    recorded.status is :set_aside
      and rival.conflicts_with(parent_in(link))
      and people.has(rival.person)
  })
}

// A link is the same through whichever line, and people under any of their names.
fn is_same_action(state: State, action: Action, other: Action) -> Bool {
  claim result == repeats(state, action, other)

  match (action, other) {
    (:uphold(at), :uphold(other_at))
      | (:set_aside(at), :set_aside(other_at))
      | (:accept_whangai(at), :accept_whangai(other_at)) =>
        joined_link(state, at) == joined_link(state, other_at)
    (:same_person(join), :same_person(other_join)) => {
      both = state.joins().people([join.person, join.same_as])
      both == state.joins().people([other_join.person, other_join.same_as])
    }
    else => action == other
  }
}
