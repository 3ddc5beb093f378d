// Moving a motion, and deciding it by the votes. actions.stet says whether it may be moved,
// lapses.stet whether its votes still count, and effects.stet what it does.
part proofs/decisions

import error
import ./access { Viewer }
import ./effects
import ./lapses
import ./motion { Action, Motion, Stage, tally }
import ./recognition
import ./rules
import ./state { State }

// Moving a motion is a vote for it.
pub fn propose(edit state: State, motion_id: Str, take motion: Motion, mover: Viewer, now: Moment) {
  claim if succeeds {
    decides_only(old state, state, motion_id, as_moved(old state, old motion))
  }

  if state.motions.has(motion_id) { panic("a new motion has a new id") }
  motion.number = state.motions.size() + 1
  if motion.action.applicant() is some(applicant) {
    motion.person = state.applicant_person(applicant)
    motion.name = state.application(applicant).name
  }

  count_vote(edit state, motion_id, motion, mover, true, now)
}

// Records or changes a vote.
pub fn vote(edit state: State, motion_id: Str, voter: Viewer, in_favour: Bool, now: Moment) {
  claim if succeeds {
    (old state).motions.row(motion_id) is some(was)
      and decides_only(old state, state, motion_id, was)
  }

  motion = error.found(state.motions.get(motion_id))
  if motion.stage is not :open { fail error.conflict("it has been decided", code: "decided") }
  count_vote(edit state, motion_id, motion, voter, in_favour, now)
}

// Saves an open motion with this vote, and takes its action if that carries it.
fn count_vote(
  edit state: State,
  motion_id: Str,
  take motion: Motion,
  voter: Viewer,
  in_favour: Bool,
  now: Moment,
) {
  proved require state.motions.row(motion_id)?.stage != :carried
  claim if succeeds { decides_only(old state, state, motion_id, old motion) }

  motion.votes[voter.id] = in_favour
  motion.stage = stage_of(state, motion.action, motion.votes)
  if motion.stage is :carried and lapses.must_lapse(state, motion) { motion.stage = :lapsed }
  if motion.stage is not :open {
    motion.decided_at = now
    motion.decided_after = state.motions.size()
  }

  state.motions.put(motion_id, motion)
  if motion.stage is not :carried { return }
  state.last_carried = motion_id
  effects.enact(edit state, motion_id, motion.action, voter, now)
}

fn stage_of(state: State, action: Action, votes: Map<Text, Bool>) -> Stage {
  claim (result is :carried) == rules.has_majority(state, action, votes)

  sitting = state.committee.all().keys()
  voters = sitting.filter(id => access.has_vote(state, id, action))
  prove voters == sitting.filter(id => not access.is_barred(state, id, action))
  tally(votes, voters, sitting.size)
}
