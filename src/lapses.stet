// Why a motion that has the votes lapses, and isn't carried.
part proofs/lapses

import server/store
import ./access
import ./actions
import ./descent { Link }
import ./motion { Action, InOrder, LinkAt, Motion, MotionIndexes }
import ./people { PersonId }
import ./state { State }
import ./whakapapa { parent_in }

// Returns the motion that last changed the standing which this action would change, or that last
// set the hold which it would lift.
pub fn last_decision(state: State, action: Action) -> Text? {
  match action {
    :reject(about) | :remove(about) | :reopen(about) =>
      state.application(about.applicant).decided_by
    :clear(about) => state.holds.get(state.applicant_person(about.applicant))?.closed_by
    :uphold(_) | :set_aside(_) | :accept_whangai(_) | :adopt_policy(_) | :same_person(_) => none
  }
}

// The motions that have had this outcome since this one was moved. Only their times can order two
// from before motions were numbered, and then a tie counts as since.
inline fn decided_since(
  state: State,
  motion: Motion,
  outcome: pure fn(MotionIndexes) -> InOrder,
) -> store.Iter<Text, Motion, store.InMemory, store.ByIndex<(Int, Moment)>> {
  decided = state.motions.all_by(outcome)
  match motion.number {
    some(number) => decided.from(number)
    none => decided.from((0, motion.moved_at))
  }
}

// Whether any motion that's been carried since this one was moved matches, given its id too.
fn any_carried_since(state: State, motion: Motion, matches: fn(Str, Motion) -> Bool) -> Bool {
  for row in decided_since(state, motion, it => it.carried) {
    if matches(row.key(), row.value()) { return true }
  }

  false
}

// Whether the applicant's person has been rejected or removed since, on any account. A decision
// from before motions were numbered left no hold, so that goes by whom its account names now.
fn is_closed_since(state: State, motion: Motion, applicant: Str) -> Bool {
  person = state.applicant_person(applicant)
  closed_by = state.holds.get(person)?.closed_by
  any_carried_since(state, motion, (id, later) => {
    :reject(about) | :remove(about) = later.action else return false
    closed_by == id or (later.decided_after == 0 and state.own_person(about.applicant) == person)
  })
}

// The link that a saved motion names, between the people that its names now stand for.
fn joined_link(state: State, at: LinkAt) -> Link {
  state.joins().link(state.written_link(at) else panic("a line is kept"))
}

// Whether anyone has been joined since whose identity the motion's votes took for granted.
fn is_joined_since(state: State, motion: Motion) -> Bool {
  concerned: List<PersonId> = match motion.action {
    :reopen(about) | :clear(about) => [state.applicant_person(about.applicant)]
    :uphold(at) | :set_aside(at) | :accept_whangai(at) => {
      link = joined_link(state, at)
      [link.parent, link.child]
    }
    :reject(_) | :remove(_) | :adopt_policy(_) | :same_person(_) => return false
  }

  any_carried_since(state, motion, (_, later) => {
    later.action is :same_person(join) and concerned.has(state.joins().person(join.person))
  })
}

// Whether the action upholds this link or sets it aside, which upholding a rival does too.
fn settles(state: State, action: Action, at: LinkAt) -> Bool {
  :uphold(ruled_at) | :set_aside(ruled_at) = action else return false
  (ruled, link) = (joined_link(state, ruled_at), joined_link(state, at))
  is_rival = ruled.child == link.child and parent_in(ruled).conflicts_with(parent_in(link))
  ruled == link or (is_rival and action is :uphold(_))
}

// Whom a motion to clear is for. Its account may have become someone else since.
fn person_cleared_by(state: State, clearance: Motion) -> PersonId {
  state.joins().person(clearance.person else panic("a motion to clear is saved with its person"))
}

// Whether any account has been cleared since as the applicant's person.
fn is_cleared_since(state: State, motion: Motion, applicant: Str) -> Bool {
  person = state.applicant_person(applicant)
  any_carried_since(state, motion, (_, later) => {
    later.action is :clear(_) and person_cleared_by(state, later) == person
  })
}

// Whether one of these people is the parent in a rival of this link that's now set aside.
fn has_rival_set_aside(state: State, link: Link, people: Set<PersonId>) -> Bool {
  parentage = state.whakapapa.children.get(link.child) else panic("an upheld link is recorded")
  parentage.links.any((rival, recorded) => {
    recorded.status is :set_aside
      and rival.conflicts_with(parent_in(link))
      and people.has(rival.person)
  })
}

// Whether a carried motion cleared an account as one of these people, or ruled on a link with one
// of them at an end, by naming it or by upholding its rival.
fn is_decision_on(state: State, carried: Motion, people: Set<PersonId>) -> Bool {
  match carried.action {
    :clear(_) => people.has(person_cleared_by(state, carried))
    :uphold(at) | :set_aside(at) => {
      link = joined_link(state, at)
      people.has(link.parent)
        or people.has(link.child)
        or (carried.action is :uphold(_) and has_rival_set_aside(state, link, people))
    }
    :reject(_) | :remove(_) | :reopen(_) => false
    :accept_whangai(_) | :adopt_policy(_) | :same_person(_) => false
  }
}

// Whether the application is known to name the person that it did when the motion was moved.
fn is_still_about(state: State, motion: Motion, applicant: Str) -> Bool {
  motion.person is some(named) and state.joins().person(named) == state.applicant_person(applicant)
}

// A motion that's been overtaken has votes from before the later decision, which mustn't undo it.
fn is_overtaken(state: State, motion: Motion) -> Bool {
  match motion.action {
    :reject(about) => motion.follows != last_decision(state, motion.action)
      or not is_still_about(state, motion, about.applicant)
      or is_cleared_since(state, motion, about.applicant)
    :remove(about) => motion.follows != last_decision(state, motion.action)
      or is_cleared_since(state, motion, about.applicant)
    :reopen(about) => motion.follows != last_decision(state, motion.action)
      or is_closed_since(state, motion, about.applicant)
      or is_cleared_since(state, motion, about.applicant)
    :clear(about) => motion.follows != last_decision(state, motion.action)
      or not is_still_about(state, motion, about.applicant)
    :uphold(at) | :set_aside(at) =>
      any_carried_since(state, motion, (_, later) => settles(state, later.action, at))
    :adopt_policy(_) =>
      any_carried_since(state, motion, (_, later) => later.action is :adopt_policy(_))
    :same_person(join) => {
      both = state.joins().people([join.person, join.same_as])
      any_carried_since(state, motion, (_, later) => is_decision_on(state, later, both))
    }
    :accept_whangai(_) => false
  }
}

// A link is the same through whichever line, and people under any of their names.
fn is_same_action(state: State, action: Action, other: Action) -> Bool {
  claim result == repeats(state, action, other)

  match (action, other) {
    (:uphold(at), :uphold(other_at))
      | (:set_aside(at), :set_aside(other_at))
      | (:accept_whangai(at), :accept_whangai(other_at)) =>
        joined_link(state, at) == joined_link(state, other_at)
    (:same_person(join), :same_person(other_join)) => {
      both = state.joins().people([join.person, join.same_as])
      both == state.joins().people([other_join.person, other_join.same_as])
    }
    else => action == other
  }
}

fn is_defeated_since(state: State, motion: Motion) -> Bool {
  claim result or undoes_no_defeat(state, motion)

  defeated = decided_since(state, motion, it => it.defeated).values()
  defeated.any(later => is_same_action(state, motion.action, later.action))
}

pub fn is_possible(state: State, motion: Motion) -> Bool {
  claim if result {
    rejects_only_whom_it_names(state, motion) and undoes_no_defeat(state, motion)
  }

  actions.check_action(state, motion.action) catch _ { return false }
  not is_overtaken(state, motion)
    and not is_joined_since(state, motion)
    and not is_defeated_since(state, motion)
}
