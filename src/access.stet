// Who may do what. Handlers ask a Viewer, and don't look the caller up themselves.
import server/http
import server/private_rows { Private }
import server/saved_state { Tx }
import server/store
import ./state { State }

// Who is asking, and the offices that they hold now. It can't be saved, so a dismissal takes effect
// at the next request.
pub check Viewer {
  pub readonly id: Text,
  pub readonly is_on_committee: Bool,
  pub readonly elder_of: List<Text>,
}

pub fn viewer_for(state: State, caller: http.SignedIn<Text>) -> Viewer { viewer(state, caller.id) }

// Who a change is for. Use this inside a change, so that a proof of the rules knows it too.
pub fn writer_for(state: State, tx: Tx) -> Viewer { viewer(state, tx.user_id) }

fn viewer(state: State, id: Str) -> Viewer {
  elder_of = state.elders.all().under(id).keys().map(seat => seat.1)
  Viewer { id, is_on_committee: state.committee.has(id), elder_of }
}

// Family information, with who may read it: the committee, and the applicant and the elders of the
// hapū that it names. Every name in a line, and all that anyone writes about one, is stored as
// this.
pub type Secret<T> { hapu: Text?, row: Private<T> }
pub Secret<T: store.Row> is store.Row
pub Secret is Equal

pub fn Secret.new<T>(take value: T, applicant: Str = "", take hapu: Text? = none) -> Secret<T> {
  claim result.row.owner == applicant and result.hapu == hapu

  Secret { hapu, row: Private(applicant, value) }
}

// Returns none if the secret isn't for this viewer.
pub fn Viewer.read<T: Copy>(self, secret: Secret<T>) -> T? {
  claim (result is not none)
    == (@is_on_committee
      or (@id != "" and @id == secret.row.owner)
      or any hapu in @elder_of { secret.hapu == hapu })

  is_applicant = @id != "" and @id == secret.row.owner
  is_elder = secret.hapu is some(hapu) and @elder_of.has(hapu)
  if not (is_applicant or is_elder or @is_on_committee) { return none }
  secret.row.read(private_rows.read_as(secret.row.owner))
}

// For a secret that the route has already found to be the viewer's business.
pub fn Viewer.open<T: Copy>(self, secret: Secret<T>) -> T {
  @read(secret) else panic("a route reached a secret that isn't for its caller")
}
