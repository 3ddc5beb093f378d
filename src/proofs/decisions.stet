// All that a carried motion may change. The rules on the stored data are proved from this.
part of decisions

pub spec fn link_at(state: State, at: LinkAt) -> Link? {
  application = try state.applications.row(at.applicant)
  line = try application.lines.get(at.line - 1)
  line.links.get(at.link - 1)
}

spec fn rules_only(before: State, after: State, action: Action) -> Bool {
  joins = before.whakapapa.joins
  identical(after.whakapapa.joins, joins)
    and after.whakapapa.confirms_only(before.whakapapa, none)
    and match action {
      :uphold(at) => link_at(before, at) is some(link)
        and after.whakapapa.follows(before.whakapapa, joins.link_of(link), :uphold)
      :set_aside(at) => link_at(before, at) is some(link)
        and after.whakapapa.follows(before.whakapapa, joins.link_of(link), :set_aside)
      else => identical(after.whakapapa, before.whakapapa)
    }
}

spec fn records_only(before: State, after: State, action: Action) -> Bool {
  :same_person(join) = action else return rules_only(before, after, action)
  after.whakapapa.joins.adds_only(before.whakapapa.joins, join.person, join.same_as)
    and after.whakapapa.confirms_nothing_new(before.whakapapa)
}

spec fn accepts_only(before: State, after: State, motion_id: Str, action: Action) -> Bool {
  :accept_whangai(at) = action else return identical(after.accepted, before.accepted)
  link_at(before, at) is some(link)
    and link.relation is :whangai
    and after.accepted.differs_only_at(before.accepted, (link.child, link.parent))
    and after.accepted.row((link.child, link.parent))?.motion == motion_id
}

spec fn ends_clearances(before: State, after: State, person: PersonId) -> Bool {
  after.holds.differs_only_at(before.holds, person)
    and after.holds.row(person) is some(hold)
    and hold.cleared.is_empty()
}

spec fn holds_only(before: State, after: State, action: Action) -> Bool {
  if action is :same_person(join) {
    return ends_clearances(before, after, before.whakapapa.joins.person_of(join.person))
  }

  :reject(about) | :remove(about) | :clear(about) =
    action else return identical(after.holds, before.holds)

  access.applying_as(before, about.applicant) is some(person)
    and after.holds.differs_only_at(before.holds, person)
    and after.holds.row(person) is some(hold)
    and if action is :clear(_) {
      every id in hold.cleared {
        id == about.applicant or (before.holds.row(person) is some(was) and was.cleared.has(id))
      }
    } else {
      hold.cleared.is_empty()
    }
}

spec fn sets_standing(action: Action, applicant: Str, standing: Standing) -> Bool {
  match (action, standing) {
    (:reject(about), :rejected) | (:remove(about), :removed) | (:reopen(about), :active) =>
      about.applicant == applicant
    else => false
  }
}

spec fn keeps_membership(was: Application, now: Application) -> Bool {
  now.standing == was.standing
    and now.lines.size == was.lines.size
    and every at, line in was.lines { line.state is not :recognized(_) or now.lines[at] == line }
}

pub spec fn vouches_for_nobody(before: State, after: State) -> Bool {
  every id: Text {
    if after.applications.row(id) is some(now) {
      before.applications.row(id) is some(was)
        and now.lines.size == was.lines.size
        and every at, line in now.lines { line.vouched_by == was.lines[at].vouched_by }
    }
  }
}

spec fn does_only(before: State, after: State, motion_id: Str, action: Action) -> Bool {
  identical(after.tellings, before.tellings)
    and identical(after.inquiries, before.inquiries)
    and identical(after.testimony, before.testimony)
    and records_only(before, after, action)
    and accepts_only(before, after, motion_id, action)
    and holds_only(before, after, action)
    and vouches_for_nobody(before, after)
    and every id: Text {
      match (before.applications.row(id), after.applications.row(id)) {
        (some(was), some(now)) => now.name == was.name
          and now.person == was.person
          and (keeps_membership(was, now)
            or (now.decided_by == motion_id and sets_standing(action, id, now.standing)))
        (was, now) => was is none and now is none
      }
    }
}

spec fn keeps_record_sound(before: State, after: State) -> Bool {
  recognition.is_earned(before, after)
    and (after.whakapapa.has_no_loop() or not before.whakapapa.has_no_loop())
}

// Whether the record has changed only as a motion says that this change has carried.
pub spec fn is_ruled(before: State, after: State) -> Bool {
  after.last_carried is some(id)
    and after.motions.row(id) is some(motion)
    and motion.stage is :carried
    and before.motions.row(id)?.stage != :carried
    and rules_only(before, after, motion.action)
}

spec fn rejects_only_whom_it_names(state: State, motion: Motion) -> Bool {
  :reject(about) = motion.action else return true
  motion.person is some(named)
    and access.applying_as(state, about.applicant) == state.whakapapa.joins.person_of(named)
}

spec fn repeats(state: State, action: Action, other: Action) -> Bool {
  joins = state.whakapapa.joins
  match (action, other) {
    (:uphold(at), :uphold(other_at))
      | (:set_aside(at), :set_aside(other_at))
      | (:accept_whangai(at), :accept_whangai(other_at)) => link_at(state, at) is some(link)
        and link_at(state, other_at) is some(other_link)
        and joins.link_of(link) == joins.link_of(other_link)
    (:same_person(join), :same_person(other_join)) => {
      (first, second) = (joins.person_of(other_join.person), joins.person_of(other_join.same_as))
      both = (joins.person_of(join.person), joins.person_of(join.same_as))
      both == (first, second) or both == (second, first)
    }
    else => action == other
  }
}

// Whether no motion for the same action is on record as defeated after this one was moved.
spec fn undoes_no_defeat(state: State, motion: Motion) -> Bool {
  every id: Text {
    if state.motions.row(id) is some(other)
        and other.stage is :defeated
        and other.decided_at is some(time)
        and was_moved_by(motion, other.decided_after, time) {
      not repeats(state, motion.action, other.action)
    }
  }
}

pub spec fn carries_nothing_defeated(before: State, after: State) -> Bool {
  every id: Text {
    if after.motions.row(id) is some(motion) and motion.stage is :carried {
      before.motions.row(id)?.stage == :carried or undoes_no_defeat(before, motion)
    }
  }
}

spec fn was_moved_by(motion: Motion, on_record: Int, time: Moment) -> Bool {
  if motion.number is some(number) {
    number <= on_record
  } else {
    on_record > 0 or (on_record == 0 and motion.moved_at <= time)
  }
}

// The motion, with whom its application names now.
pub spec fn as_moved(state: State, motion: Motion) -> Motion {
  applicant = motion.action.applicant() else return motion
  name = state.applications.row(applicant)?.name
  Motion { ..motion, person: access.applying_as(state, applicant), name }
}

// All that one vote on this motion may change.
pub spec fn decides_only(before: State, after: State, motion_id: Str, motion: Motion) -> Bool {
  keeps_record_sound(before, after)
    and recognition.overlooks_nobody_new(before, after)
    and (identical(after.whakapapa, before.whakapapa)
      or is_ruled(before, after)
      or motion.action is :same_person(_))
    and before.motions.row(motion_id)?.stage != :carried
    and after.motions.differs_only_at(before.motions, motion_id)
    and after.motions.row(motion_id) is some(saved)
    and saved.action == motion.action
    and saved.reason == motion.reason
    and saved.person == motion.person
    and saved.name == motion.name
    and if saved.stage is :carried {
      after.last_carried == motion_id
        and rules.has_majority(before, saved.action, saved.votes)
        and rejects_only_whom_it_names(before, saved)
        and undoes_no_defeat(before, saved)
        and does_only(before, after, motion_id, saved.action)
    } else {
      identical(after, State { ..before, motions: after.motions })
    }
}
