// Someone whom the committee has rejected or removed can't come back on another account without it.
import ./application { Application }
import ./state { State }

// What the committee has decided about one person. `closed_by` is the motion that last rejected or
// removed them, unless an earlier release saved it, and `cleared` has the accounts cleared since. A
// join starts both afresh.
pub data Hold { closed_by: Text? = none, cleared: List<Text> = [] }

// Whether no application is rejected or removed under any of this person's names.
pub spec fn has_none_closed(state: State, person: Str) -> Bool {
  opaque
  every name: Text {
    every id: Text {
      state.whakapapa.joins.person_of(name) != state.whakapapa.joins.person_of(person)
        or state.applications.rows_with(it => it.closed_as, name).get(id) is none
    }
  }
}

spec fn is_cleared(state: State, applicant: Str, person: Str) -> Bool {
  state.holds.row(state.whakapapa.joins.person_of(person)) is some(hold)
    and hold.cleared.has(applicant)
}

// Returns the applicants whose rejection or removal holds this application. It's empty if it isn't
// held.
pub fn earlier(state: State, applicant: Str, application: Application) -> List<Text> {
  claim if result.is_empty() and application.standing is :active {
    application.has_vouched_line()
      or is_cleared(state, applicant, application.person)
      or has_none_closed(state, application.person)
  }

  if application.standing is not :active or application.has_vouched_line() { return [] }
  person = state.joins().person(application.person)
  if state.holds.get(person) is some(hold) and hold.cleared.has(applicant) { return [] }
  state.applicants(it => it.closed_as, application.person)
}

pub fn is_held(state: State, applicant: Str, application: Application) -> Bool {
  not earlier(state, applicant, application).is_empty()
}
