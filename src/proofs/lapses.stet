// What a motion that doesn't lapse is proved to respect.
part of lapses

pub spec fn rejects_only_whom_it_names(state: State, motion: Motion) -> Bool {
  :reject(about) = motion.action else return true
  motion.person is some(named)
    and access.applying_as(state, about.applicant) == state.whakapapa.joins.person_of(named)
}

spec fn repeats(state: State, action: Action, other: Action) -> Bool {
  joins = state.whakapapa.joins
  match (action, other) {
    (:uphold(at), :uphold(other_at))
      | (:set_aside(at), :set_aside(other_at))
      | (:accept_whangai(at), :accept_whangai(other_at)) => state.link_at(at) is some(link)
        and state.link_at(other_at) is some(other_link)
        and joins.link_of(link) == joins.link_of(other_link)
    (:same_person(join), :same_person(other_join)) => {
      (first, second) = (joins.person_of(other_join.person), joins.person_of(other_join.same_as))
      both = (joins.person_of(join.person), joins.person_of(join.same_as))
      both == (first, second) or both == (second, first)
    }
    else => action == other
  }
}

// Whether no motion for the same action is on record as defeated after this one was moved.
pub spec fn undoes_no_defeat(state: State, motion: Motion) -> Bool {
  every id: Text {
    if state.motions.row(id) is some(other)
        and other.stage is :defeated
        and other.decided_at is some(time)
        and was_moved_by(motion, other.decided_after, time) {
      not repeats(state, motion.action, other.action)
    }
  }
}

spec fn was_moved_by(motion: Motion, on_record: Int, time: Moment) -> Bool {
  if motion.number is some(number) {
    number <= on_record
  } else {
    on_record > 0 or (on_record == 0 and motion.moved_at <= time)
  }
}
