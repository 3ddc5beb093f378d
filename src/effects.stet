// What a carried motion does.
part proofs/effects

import ./access { Viewer }
import ./actions { find_written_link }
import ./application { Application, Standing }
import ./descent { Link }
import ./holds { Hold }
import ./motion { Action, Join, LinkAt }
import ./parentage { Event }
import ./people { PersonId }
import ./policy { Acceptance, Adopted }
import ./recognition
import ./rules
import ./state { State }

pub fn enact(edit state: State, motion_id: Str, action: Action, voter: Viewer, now: Moment) {
  proved require action is not :accept_whangai(at) or state.link_at(at)?.relation == :whangai
  proved require action is not :same_person(join)
    or state.whakapapa.are_apart(join.person, join.same_as)
  claim identical(state.motions, (old state).motions)
    and state.last_carried == (old state).last_carried
  claim if succeeds { keeps_record_sound(old state, state) }
  claim if succeeds { recognition.overlooks_nobody_new(old state, state) }
  claim if succeeds { does_only(old state, state, motion_id, action) }

  match action {
    :reject(about) => set_standing(edit state, about.applicant, :rejected, motion_id)
    :remove(about) => set_standing(edit state, about.applicant, :removed, motion_id)
    :reopen(about) => {
      set_standing(edit state, about.applicant, :active, motion_id)
      recognition.recognize_applicant(edit state, about.applicant, now)
    }
    :clear(about) => clear(edit state, about.applicant)
    :uphold(at) => rule_on(edit state, at, :uphold, now)
    :set_aside(at) => rule_on(edit state, at, :set_aside, now)
    :accept_whangai(at) => {
      link = Link { ..find_written_link(state, at), relation: :whangai }
      state.accepted.put((link.child, link.parent), Acceptance { motion: motion_id })
      recognition.recognize_waiting_on(edit state, link, now)
    }
    :adopt_policy(policy) => {
      state.adopted = Adopted { policy, motion: motion_id }
      recognition.recognize_all(edit state, now)
    }
    :same_person(join) => join_people(edit state, motion_id, join, voter, now)
  }
}

fn set_standing(edit state: State, applicant: Str, standing: Standing, motion_id: Str) {
  var application = state.application(applicant)
  application.standing = standing
  application.decided_by = motion_id

  // A reopened application is judged afresh, by the links and the policy as they are now.
  if standing is :active {
    for edit line in application.lines {
      if line.state is :recognized(_) { line.state = :open }
    }
  } else {
    state.holds.put(state.applicant_person(applicant), Hold { closed_by: motion_id, cleared: [] })
  }

  state.applications.put(applicant, application)
}

fn clear(edit state: State, applicant: Str) {
  person = state.applicant_person(applicant)
  var hold = state.holds.get(person) else Hold {}
  hold.cleared.push(applicant)
  state.holds.put(person, hold)
}

// A ruling doesn't touch anyone's membership. That takes a motion of its own.
fn rule_on(edit state: State, at: LinkAt, ruling: Event, now: Moment) {
  link = find_written_link(state, at)
  spec before = state
  state.whakapapa.record(link, at.source(), ruling)
  proof recognition.completes_only_lines_with(link, before, state)
  recognition.recognize_waiting_on(edit state, link, now)
}

// The statuses that a join leaves depend on testimony, which is read as the committee's `voter`.
fn join_people(edit state: State, motion_id: Str, join: Join, voter: Viewer, now: Moment) {
  proved require state.whakapapa.are_apart(join.person, join.same_as)

  spec before = state
  testimony = copy state.testimony
  state.whakapapa.join(join.person, join.same_as, motion_id, (joins, link) => {
    testimony.about(joins, link, voter).any(statement => statement.finding is :dispute)
  })

  state.holds.put(state.joins().person(join.person), Hold {})
  proof recognition.completes_only_lines_through(join.person, before, state)
  recognition.recognize_lines_with(edit state, join.person, now)
}
