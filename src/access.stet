// Who may do what. Handlers ask a Viewer, and don't look the caller up themselves.
import server/http
import ./state { State }

// Who is asking, and the offices that they hold now. It can't be saved, so a dismissal takes effect
// at the next request.
pub check Viewer {
  pub readonly id: Text,
  pub readonly is_on_committee: Bool,
  pub readonly elder_of: List<Text>,
}

pub fn viewer_for(state: State, caller: http.SignedIn<Text>) -> Viewer { viewer(state, caller.id) }

fn viewer(state: State, id: Str) -> Viewer {
  elder_of = state.elders.all().under(id).keys().map(seat => seat.1)
  Viewer { id, is_on_committee: state.committee.has(id), elder_of }
}
