// What the committee's decisions do.
part proofs/decisions

import error
import server/store
import ./access { Viewer }
import ./application { Application, Standing, Status }
import ./descent { Link }
import ./holds { Hold }
import ./motion { Action, InOrder, Join, LinkAt, Motion, MotionIndexes, Stage, tally }
import ./parentage { Event }
import ./people { PersonId }
import ./policy { Acceptance, Adopted }
import ./recognition
import ./rules
import ./state { double_refusal, State }
import ./whakapapa { parent_in }

// Fails if the action can't be taken as things stand. That's asked when it's moved, and again when
// it has the votes.
pub fn check_action(state: State, action: Action) {
  match action {
    :reject(about) => require_status(state, about.applicant, [:pending])
    :remove(about) => require_status(state, about.applicant, [:member])
    :reopen(about) => {
      require_status(state, about.applicant, [:rejected, :removed])
      reopened = Application { ..state.application(about.applicant), standing: :active }
      if state.has_double(about.applicant, reopened) { fail double_refusal() }
    }
    :clear(about) => {
      application = error.found(state.applications.get(about.applicant))
      if not holds.is_held(state, about.applicant, application) {
        fail error.conflict("that application isn't held", code: "not_held")
      }
    }
    :uphold(at) => {
      link = find_written_link(state, at)
      if state.whakapapa.leads_up(link.parent, link.child, :confirmed) { fail own_ancestor() }
    }
    :set_aside(at) => _ = find_written_link(state, at)
    :accept_whangai(at) => {
      if find_written_link(state, at).relation is not :whangai {
        fail error.conflict("that link is by birth", code: "not_whangai")
      }

      if state.adopted?.policy.whangai != :case_by_case {
        fail error.conflict("the policy doesn't leave this to the committee", code: "policy")
      }
    }
    :adopt_policy(_) => {}
    :same_person(join) => check_join(state, join.person, join.same_as)
  }
}

fn check_join(state: State, name: Str, other: Str) {
  claim if succeeds { state.whakapapa.are_apart(name, other) }

  if state.joins().are_one(name, other) {
    fail error.conflict("they're one person already", code: "already_same")
  }

  if state.whakapapa.leads_up(name, other, :not_set_aside)
      or state.whakapapa.leads_up(other, name, :not_set_aside)
      or share_recognized_line(state, name, other) {
    fail own_ancestor()
  }

  if [name, other].all(person => not state.applicants(it => it.known_as, person).is_empty()) {
    fail error.conflict("an account has been vouched for as each of them", code: "duplicate")
  }
}

fn own_ancestor() -> error.Error {
  error.conflict("that would make someone their own ancestor", code: "own_ancestor")
}

// A member keeps a line even once its links are set aside.
fn share_recognized_line(state: State, name: Str, other: Str) -> Bool {
  both = state.joins().people([name, other])
  members = Set.of(state.applicants(it => it.member_by, name))
  state.applicants(it => it.member_by, other).any(member => {
    members.has(member) and state.application(member).lines.any(line => {
      line.state is :recognized(_) and state.joins().people(line.people()).has_all(both)
    })
  })
}

fn find_written_link(state: State, at: LinkAt) -> Link { error.found(state.written_link(at)) }

fn person_of(state: State, applicant: Str) -> PersonId {
  state.joins().person(state.application(applicant).person)
}

fn require_status(state: State, applicant: Str, allowed: [Status]) {
  if not allowed.has(error.found(state.applications.get(applicant)).status()) {
    fail error.conflict("that doesn't apply to this application now", code: "wrong_status")
  }
}

// Returns the motion that last changed the standing which this action would change, or that last
// set the hold which it would lift.
fn last_decision(state: State, action: Action) -> Text? {
  match action {
    :reject(about) | :remove(about) | :reopen(about) =>
      state.application(about.applicant).decided_by
    :clear(about) => state.holds.get(person_of(state, about.applicant))?.closed_by
    :uphold(_) | :set_aside(_) | :accept_whangai(_) | :adopt_policy(_) | :same_person(_) => none
  }
}

// The motions that have had this outcome since this one was moved. Only their times can order two
// from before motions were numbered, and then a tie counts as since.
inline fn decided_since(
  state: State,
  motion: Motion,
  outcome: pure fn(MotionIndexes) -> InOrder,
) -> store.Iter<Text, Motion, store.InMemory, store.ByIndex<(Int, Moment)>> {
  decided = state.motions.all_by(outcome)
  match motion.number {
    some(number) => decided.from(number)
    none => decided.from((0, motion.moved_at))
  }
}

// Whether any motion that's been carried since this one was moved matches, given its id too.
fn any_carried_since(state: State, motion: Motion, matches: fn(Str, Motion) -> Bool) -> Bool {
  for row in decided_since(state, motion, it => it.carried) {
    if matches(row.key(), row.value()) { return true }
  }

  false
}

// Whether the applicant's person has been rejected or removed since, on any account. A decision
// from before motions were numbered left no hold, so that goes by whom its account names now.
fn is_closed_since(state: State, motion: Motion, applicant: Str) -> Bool {
  person = person_of(state, applicant)
  closed_by = state.holds.get(person)?.closed_by
  any_carried_since(state, motion, (id, later) => {
    :reject(about) | :remove(about) = later.action else return false
    closed_by == id or (later.decided_after == 0 and state.own_person(about.applicant) == person)
  })
}

// The link that a saved motion names, between the people that its names now stand for.
fn joined_link(state: State, at: LinkAt) -> Link {
  state.joins().link(state.written_link(at) else panic("a line is kept"))
}

// Whether anyone has been joined since whose identity the motion's votes took for granted.
fn is_joined_since(state: State, motion: Motion) -> Bool {
  concerned: List<PersonId> = match motion.action {
    :reopen(about) | :clear(about) => [person_of(state, about.applicant)]
    :uphold(at) | :set_aside(at) | :accept_whangai(at) => {
      link = joined_link(state, at)
      [link.parent, link.child]
    }
    :reject(_) | :remove(_) | :adopt_policy(_) | :same_person(_) => return false
  }

  any_carried_since(state, motion, (_, later) => {
    later.action is :same_person(join) and concerned.has(state.joins().person(join.person))
  })
}

// Whether the action upholds this link or sets it aside, which upholding a rival does too.
fn settles(state: State, action: Action, at: LinkAt) -> Bool {
  :uphold(ruled_at) | :set_aside(ruled_at) = action else return false
  (ruled, link) = (joined_link(state, ruled_at), joined_link(state, at))
  is_rival = ruled.child == link.child and parent_in(ruled).conflicts_with(parent_in(link))
  ruled == link or (is_rival and action is :uphold(_))
}

// Whom a motion to clear is for. Its account may have become someone else since.
fn person_cleared_by(state: State, clearance: Motion) -> PersonId {
  state.joins().person(clearance.person else panic("a motion to clear is saved with its person"))
}

// Whether any account has been cleared since as the applicant's person.
fn is_cleared_since(state: State, motion: Motion, applicant: Str) -> Bool {
  person = person_of(state, applicant)
  any_carried_since(state, motion, (_, later) => {
    later.action is :clear(_) and person_cleared_by(state, later) == person
  })
}

// Whether one of these people is the parent in a rival of this link that's now set aside.
fn has_rival_set_aside(state: State, link: Link, people: Set<PersonId>) -> Bool {
  parentage = state.whakapapa.children.get(link.child) else panic("an upheld link is recorded")
  parentage.links.any((rival, recorded) => {
    recorded.status is :set_aside
      and rival.conflicts_with(parent_in(link))
      and people.has(rival.person)
  })
}

// Whether a carried motion cleared an account as one of these people, or ruled on a link with one
// of them at an end, by naming it or by upholding its rival.
fn is_decision_on(state: State, carried: Motion, people: Set<PersonId>) -> Bool {
  match carried.action {
    :clear(_) => people.has(person_cleared_by(state, carried))
    :uphold(at) | :set_aside(at) => {
      link = joined_link(state, at)
      people.has(link.parent)
        or people.has(link.child)
        or (carried.action is :uphold(_) and has_rival_set_aside(state, link, people))
    }
    :reject(_) | :remove(_) | :reopen(_) => false
    :accept_whangai(_) | :adopt_policy(_) | :same_person(_) => false
  }
}

// Whether the application is known to name the person that it did when the motion was moved.
fn is_still_about(state: State, motion: Motion, applicant: Str) -> Bool {
  motion.person is some(named) and state.joins().person(named) == person_of(state, applicant)
}

// A motion that's been overtaken has votes from before the later decision, which mustn't undo it.
fn is_overtaken(state: State, motion: Motion) -> Bool {
  match motion.action {
    :reject(about) => motion.follows != last_decision(state, motion.action)
      or not is_still_about(state, motion, about.applicant)
      or is_cleared_since(state, motion, about.applicant)
    :remove(about) => motion.follows != last_decision(state, motion.action)
      or is_cleared_since(state, motion, about.applicant)
    :reopen(about) => motion.follows != last_decision(state, motion.action)
      or is_closed_since(state, motion, about.applicant)
      or is_cleared_since(state, motion, about.applicant)
    :clear(about) => motion.follows != last_decision(state, motion.action)
      or not is_still_about(state, motion, about.applicant)
    :uphold(at) | :set_aside(at) =>
      any_carried_since(state, motion, (_, later) => settles(state, later.action, at))
    :adopt_policy(_) =>
      any_carried_since(state, motion, (_, later) => later.action is :adopt_policy(_))
    :same_person(join) => {
      both = state.joins().people([join.person, join.same_as])
      any_carried_since(state, motion, (_, later) => is_decision_on(state, later, both))
    }
    :accept_whangai(_) => false
  }
}

// A link is the same through whichever line, and people under any of their names.
fn is_same_action(state: State, action: Action, other: Action) -> Bool {
  claim result == repeats(state, action, other)

  match (action, other) {
    (:uphold(at), :uphold(other_at))
      | (:set_aside(at), :set_aside(other_at))
      | (:accept_whangai(at), :accept_whangai(other_at)) =>
        joined_link(state, at) == joined_link(state, other_at)
    (:same_person(join), :same_person(other_join)) => {
      both = state.joins().people([join.person, join.same_as])
      both == state.joins().people([other_join.person, other_join.same_as])
    }
    else => action == other
  }
}

fn is_defeated_since(state: State, motion: Motion) -> Bool {
  claim result or undoes_no_defeat(state, motion)

  defeated = decided_since(state, motion, it => it.defeated).values()
  defeated.any(later => is_same_action(state, motion.action, later.action))
}

fn is_possible(state: State, motion: Motion) -> Bool {
  claim if result {
    rejects_only_whom_it_names(state, motion) and undoes_no_defeat(state, motion)
  }

  check_action(state, motion.action) catch _ { return false }
  not is_overtaken(state, motion)
    and not is_joined_since(state, motion)
    and not is_defeated_since(state, motion)
}

fn set_standing(edit state: State, applicant: Str, standing: Standing, motion_id: Str) {
  var application = state.application(applicant)
  application.standing = standing
  application.decided_by = motion_id

  // A reopened application is judged afresh, by the links and the policy as they are now.
  if standing is :active {
    for edit line in application.lines {
      if line.state is :recognized(_) { line.state = :open }
    }
  } else {
    state.holds.put(person_of(state, applicant), Hold { closed_by: motion_id, cleared: [] })
  }

  state.applications.put(applicant, application)
}

fn clear(edit state: State, applicant: Str) {
  person = person_of(state, applicant)
  var hold = state.holds.get(person) else Hold {}
  hold.cleared.push(applicant)
  state.holds.put(person, hold)
}

// A ruling doesn't touch anyone's membership. That takes a motion of its own.
fn rule_on(edit state: State, at: LinkAt, ruling: Event, now: Moment) {
  link = find_written_link(state, at)
  spec before = state
  state.whakapapa.record(link, at.source(), ruling)
  proof recognition.completes_only_lines_with(link, before, state)
  recognition.recognize_waiting_on(edit state, link, now)
}

// The statuses that a join leaves depend on testimony, which is read as the committee's `voter`.
fn join_people(edit state: State, motion_id: Str, join: Join, voter: Viewer, now: Moment) {
  proved require state.whakapapa.are_apart(join.person, join.same_as)

  spec before = state
  testimony = copy state.testimony
  state.whakapapa.join(join.person, join.same_as, motion_id, (joins, link) => {
    testimony.about(joins, link, voter).any(statement => statement.finding is :dispute)
  })

  state.holds.put(state.joins().person(join.person), Hold {})
  proof recognition.completes_only_lines_through(join.person, before, state)
  recognition.recognize_lines_with(edit state, join.person, now)
}

fn enact(edit state: State, motion_id: Str, action: Action, voter: Viewer, now: Moment) {
  proved require action is not :accept_whangai(at) or link_at(state, at)?.relation == :whangai
  proved require action is not :same_person(join)
    or state.whakapapa.are_apart(join.person, join.same_as)
  claim identical(state.motions, (old state).motions)
    and state.last_carried == (old state).last_carried
  claim if succeeds { keeps_record_sound(old state, state) }
  claim if succeeds { recognition.overlooks_nobody_new(old state, state) }
  claim if succeeds { does_only(old state, state, motion_id, action) }

  match action {
    :reject(about) => set_standing(edit state, about.applicant, :rejected, motion_id)
    :remove(about) => set_standing(edit state, about.applicant, :removed, motion_id)
    :reopen(about) => {
      set_standing(edit state, about.applicant, :active, motion_id)
      recognition.recognize_applicant(edit state, about.applicant, now)
    }
    :clear(about) => clear(edit state, about.applicant)
    :uphold(at) => rule_on(edit state, at, :uphold, now)
    :set_aside(at) => rule_on(edit state, at, :set_aside, now)
    :accept_whangai(at) => {
      link = Link { ..find_written_link(state, at), relation: :whangai }
      state.accepted.put((link.child, link.parent), Acceptance { motion: motion_id })
      recognition.recognize_waiting_on(edit state, link, now)
    }
    :adopt_policy(policy) => {
      state.adopted = Adopted { policy, motion: motion_id }
      recognition.recognize_all(edit state, now)
    }
    :same_person(join) => join_people(edit state, motion_id, join, voter, now)
  }
}

fn stage_of(state: State, action: Action, votes: Map<Text, Bool>) -> Stage {
  claim (result is :carried) == rules.has_majority(state, action, votes)

  sitting = state.committee.all().keys()
  voters = sitting.filter(id => access.has_vote(state, id, action))
  prove voters == sitting.filter(id => not access.is_barred(state, id, action))
  tally(votes, voters, sitting.size)
}

// Saves an open motion with this vote, and takes its action if that carries it.
fn count_vote(
  edit state: State,
  motion_id: Str,
  take motion: Motion,
  voter: Viewer,
  in_favour: Bool,
  now: Moment,
) {
  proved require state.motions.row(motion_id)?.stage != :carried
  claim if succeeds { decides_only(old state, state, motion_id, old motion) }

  motion.votes[voter.id] = in_favour
  motion.stage = stage_of(state, motion.action, motion.votes)
  if motion.stage is :carried and not is_possible(state, motion) { motion.stage = :lapsed }
  if motion.stage is not :open {
    motion.decided_at = now
    motion.decided_after = state.motions.size()
  }

  state.motions.put(motion_id, motion)
  if motion.stage is not :carried { return }
  state.last_carried = motion_id
  enact(edit state, motion_id, motion.action, voter, now)
}

// Records or changes a vote.
pub fn vote(edit state: State, motion_id: Str, voter: Viewer, in_favour: Bool, now: Moment) {
  claim if succeeds {
    (old state).motions.row(motion_id) is some(was)
      and decides_only(old state, state, motion_id, was)
  }

  motion = error.found(state.motions.get(motion_id))
  if motion.stage is not :open { fail error.conflict("it has been decided", code: "decided") }
  count_vote(edit state, motion_id, motion, voter, in_favour, now)
}

// Moving a motion is a vote for it.
pub fn propose(edit state: State, motion_id: Str, take motion: Motion, mover: Viewer, now: Moment) {
  claim if succeeds {
    decides_only(old state, state, motion_id, as_moved(old state, old motion))
  }

  if state.motions.has(motion_id) { panic("a new motion has a new id") }
  motion.number = state.motions.size() + 1
  motion.follows = last_decision(state, motion.action)
  if motion.action.applicant() is some(applicant) {
    motion.person = person_of(state, applicant)
    motion.name = state.application(applicant).name
  }

  count_vote(edit state, motion_id, motion, mover, true, now)
}
