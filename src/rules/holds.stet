// The rules on second accounts as one person.
part of rules

// An application gets no new vouch while another as the same person is rejected or removed, unless
// it has a vouched line standing already, or has been cleared.
pub fn nobody_comes_back(before: State, after: State) -> Bool {
  claim if changes_no_vouch(before, after) { result }

  after.applications.all_changes(before.applications, (applicant, old_row, new_row) => {
    now = new_row else return true
    old_lines = old_row?.lines else []
    has_new_vouch = any at, line in now.lines {
      line.vouched_by is not none and old_lines.get(at)?.vouched_by is none
    }

    has_standing_vouch = old_row?.standing == :active
      and old_lines.any(line => line.vouched_by is not none and line.state is not :withdrawn)
    not has_new_vouch
      or has_standing_vouch
      or is_open_under_every_name(before, now.person)
      or cleared_accounts(before, before.joins().person(now.person)).has(applicant)
  })
}

fn is_open_under_every_name(state: State, person: Str) -> Bool {
  claim if holds.has_none_closed(state, person) { result }

  state.joins().names_of(person).all(name => {
    state.applications.all_with_key(it => it.closed_as, name).keys().is_empty()
  })
}

fn cleared_accounts(state: State, person: Str) -> List<Text> {
  state.holds.get(person)?.cleared else []
}

// An account is cleared only by a motion that says so, and only as the person whom it names then.
// Rejecting or removing anyone as that person ends it, and so does joining them.
pub fn only_motions_clear(before: State, after: State) -> Bool {
  by_motion = after.holds.all_changes(before.holds, (person, _, new_row) => {
    now = new_row else return false
    now.cleared.all(applicant => {
      cleared_accounts(before, person).has(applicant)
        or (just_enacted(before, after) == :clear(About { applicant })
          and before.applications.get(applicant) is some(application)
          and before.joins().person(application.person) == person)
    })
  })

  by_join = just_enacted(before, after) is not some(:same_person(join))
    or cleared_accounts(after, after.joins().person(join.person)).is_empty()
  by_motion
    and by_join
    and after.applications.all_changes(before.applications, (_, was, new_row) => {
      now = new_row else return true
      now.standing is :active
        or was?.standing == now.standing
        or cleared_accounts(after, after.joins().person(now.person)).is_empty()
    })
}

// Nobody has a vouched line standing on two applications, under whichever of their names.
pub fn nobody_has_a_double(before: State, after: State) -> Bool {
  by_vouch = after.applications.all_changes(before.applications, (_, _, new_row) => {
    new_row is not some(now) or not is_vouched_for_twice(after, now.person)
  })

  by_vouch and after.joins().names.all_changes(before.joins().names, (name, _, _) => {
    after.applications.count_by(it => it.known_as, name) == 0
      or not is_vouched_for_twice(after, name)
  })
}

fn is_vouched_for_twice(state: State, person: Str) -> Bool {
  state.joins().names_of(person).sum(name => state.applications.count_by(it => it.known_as, name))
    > 1
}
