// All that a carried motion may change. The rules on the stored data are proved from this.
part of effects

spec fn rules_only(before: State, after: State, action: Action) -> Bool {
  joins = before.whakapapa.joins
  identical(after.whakapapa.joins, joins)
    and after.whakapapa.confirms_only(before.whakapapa, none)
    and match action {
      :uphold(at) => before.link_at(at) is some(link)
        and after.whakapapa.follows(before.whakapapa, joins.link_of(link), :uphold)
      :set_aside(at) => before.link_at(at) is some(link)
        and after.whakapapa.follows(before.whakapapa, joins.link_of(link), :set_aside)
      else => identical(after.whakapapa, before.whakapapa)
    }
}

spec fn records_only(before: State, after: State, action: Action) -> Bool {
  :same_person(join) = action else return rules_only(before, after, action)
  after.whakapapa.joins.adds_only(before.whakapapa.joins, join.person, join.same_as)
    and after.whakapapa.confirms_nothing_new(before.whakapapa)
}

spec fn accepts_only(before: State, after: State, motion_id: Str, action: Action) -> Bool {
  :accept_whangai(at) = action else return identical(after.accepted, before.accepted)
  before.link_at(at) is some(link)
    and link.relation is :whangai
    and after.accepted.differs_only_at(before.accepted, (link.child, link.parent))
    and after.accepted.row((link.child, link.parent))?.motion == motion_id
}

spec fn ends_clearances(before: State, after: State, person: PersonId) -> Bool {
  after.holds.differs_only_at(before.holds, person)
    and after.holds.row(person) is some(hold)
    and hold.cleared.is_empty()
}

spec fn holds_only(before: State, after: State, action: Action) -> Bool {
  if action is :same_person(join) {
    return ends_clearances(before, after, before.whakapapa.joins.person_of(join.person))
  }

  :reject(about) | :remove(about) | :clear(about) =
    action else return identical(after.holds, before.holds)

  access.applying_as(before, about.applicant) is some(person)
    and after.holds.differs_only_at(before.holds, person)
    and after.holds.row(person) is some(hold)
    and if action is :clear(_) {
      every id in hold.cleared {
        id == about.applicant or (before.holds.row(person) is some(was) and was.cleared.has(id))
      }
    } else {
      hold.cleared.is_empty()
    }
}

spec fn sets_standing(action: Action, applicant: Str, standing: Standing) -> Bool {
  match (action, standing) {
    (:reject(about), :rejected) | (:remove(about), :removed) | (:reopen(about), :active) =>
      about.applicant == applicant
    else => false
  }
}

spec fn keeps_membership(was: Application, now: Application) -> Bool {
  now.standing == was.standing
    and now.lines.size == was.lines.size
    and every at, line in was.lines { line.state is not :recognized(_) or now.lines[at] == line }
}

pub spec fn does_only(before: State, after: State, motion_id: Str, action: Action) -> Bool {
  identical(after.tellings, before.tellings)
    and identical(after.inquiries, before.inquiries)
    and identical(after.testimony, before.testimony)
    and records_only(before, after, action)
    and accepts_only(before, after, motion_id, action)
    and holds_only(before, after, action)
    and rules.changes_no_vouch(before, after)
    and every id: Text {
      match (before.applications.row(id), after.applications.row(id)) {
        (some(was), some(now)) => now.name == was.name
          and now.person == was.person
          and (keeps_membership(was, now)
            or (now.decided_by == motion_id and sets_standing(action, id, now.standing)))
        (was, now) => was is none and now is none
      }
    }
}

pub spec fn keeps_record_sound(before: State, after: State) -> Bool {
  recognition.is_earned(before, after)
    and (after.whakapapa.has_no_loop() or not before.whakapapa.has_no_loop())
}

// Whether the record has changed only as a motion says that this change has carried.
pub spec fn is_ruled(before: State, after: State) -> Bool {
  after.last_carried is some(id)
    and after.motions.row(id) is some(motion)
    and motion.stage is :carried
    and before.motions.row(id)?.stage != :carried
    and rules_only(before, after, motion.action)
}
