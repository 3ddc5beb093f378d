// Someone whom the committee has rejected or removed can't come back on another account without it.
import ./application { Application }
import ./state { State }

// What the committee has decided about one person. `closed_by` is the motion that last rejected or
// removed them, unless an earlier release saved it, and `cleared` has the accounts cleared since.
pub data Hold { closed_by: Text? = none, cleared: List<Text> = [] }

// Returns the applicants whose rejection or removal holds this application. It's empty if it isn't
// held.
pub fn earlier(state: State, applicant: Str, application: Application) -> List<Text> {
  if application.standing is not :active or application.has_vouched_line() { return [] }
  person = state.joins().person(application.person)
  if state.holds.get(person) is some(hold) and hold.cleared.has(applicant) { return [] }
  state.applicants(it => it.closed_as, application.person)
}

pub fn is_held(state: State, applicant: Str, application: Application) -> Bool {
  not earlier(state, applicant, application).is_empty()
}
