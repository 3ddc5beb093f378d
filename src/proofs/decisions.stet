// What moving a motion, or voting on one, is proved to do.
part of decisions

// The motion, with whom its application names now.
pub spec fn as_moved(state: State, motion: Motion) -> Motion {
  applicant = motion.action.applicant() else return motion
  name = state.applications.row(applicant)?.name
  Motion { ..motion, person: access.applying_as(state, applicant), name }
}

// All that one vote on this motion may change.
pub spec fn decides_only(before: State, after: State, motion_id: Str, motion: Motion) -> Bool {
  effects.keeps_record_sound(before, after)
    and recognition.overlooks_nobody_new(before, after)
    and (identical(after.whakapapa, before.whakapapa)
      or effects.is_ruled(before, after)
      or motion.action is :same_person(_))
    and before.motions.row(motion_id)?.stage != :carried
    and after.motions.differs_only_at(before.motions, motion_id)
    and after.motions.row(motion_id) is some(saved)
    and saved.action == motion.action
    and saved.reason == motion.reason
    and saved.person == motion.person
    and saved.name == motion.name
    and if saved.stage is :carried {
      after.last_carried == motion_id
        and rules.has_majority(before, saved.action, saved.votes)
        and lapses.rejects_only_whom_it_names(before, saved)
        and lapses.undoes_no_defeat(before, saved)
        and effects.does_only(before, after, motion_id, saved.action)
    } else {
      identical(after, State { ..before, motions: after.motions })
    }
}

pub spec fn carries_nothing_defeated(before: State, after: State) -> Bool {
  every id: Text {
    if after.motions.row(id) is some(motion) and motion.stage is :carried {
      before.motions.row(id)?.stage == :carried or lapses.undoes_no_defeat(before, motion)
    }
  }
}
