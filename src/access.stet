// Who may do what. Handlers ask a Viewer, and don't look the caller up themselves.
import error
import server/http
import server/private_rows { Private }
import server/saved_state { Tx }
import server/store
import ./application { Application, Line }
import ./motion { Action }
import ./state { State }

// Who is asking, and the offices that they hold now. It can't be saved, so a dismissal takes effect
// at the next request.
pub check Viewer {
  pub readonly id: Text,
  pub readonly is_on_committee: Bool,
  pub readonly elder_of: List<Text>,
}

pub fn viewer_for(state: State, caller: http.SignedIn<Text>) -> Viewer { viewer(state, caller.id) }

// Who a change is for. Use this inside a change, so that a proof of the rules knows it too.
pub fn writer_for(state: State, tx: Tx) -> Viewer { viewer(state, tx.user_id) }

fn viewer(state: State, id: Str) -> Viewer {
  claim result.id == id and result.is_on_committee == (state.committee.row(id) is not none)
  claim every hapu in result.elder_of { state.elders.row((id, hapu)) is not none }

  elder_of = state.elders.all().under(id).keys().map(seat => seat.1)
  Viewer { id, is_on_committee: state.committee.has(id), elder_of }
}

pub fn Viewer.require_elder_of(self, hapu: Str) {
  if not @elder_of.has(hapu) { fail error.forbidden("this is for the hapū's elders") }
}

pub fn Viewer.require_committee(self) {
  if not @is_on_committee { fail error.forbidden("this is for the committee") }
}

pub fn Viewer.require_vote_on(self, action: Action) {
  claim succeeds == (@is_on_committee and action.applicant() != @id)

  @require_committee()
  if action.applicant() == @id {
    fail error.forbidden("nobody votes on their own application", code: "own_application")
  }
}

// Elders review the lines that are put forward to their own hapū, apart from their own.
pub fn Viewer.reviews(self, applicant: Str, application: Application, line: Line) -> Bool {
  @elder_of.has(line.hapu) and @id != applicant and application.stands_by(line)
}

// A line that isn't the viewer's business gets 404, as if it didn't exist.
pub fn line_to_see(state: State, viewer: Viewer, applicant: Str, at: Size) -> Line {
  application = error.found(state.applications.get(applicant))
  line = error.found(application.lines.get(at))
  if not viewer.is_on_committee and not viewer.reviews(applicant, application, line) {
    fail error.not_found()
  }

  line
}

pub fn line_to_review(state: State, viewer: Viewer, applicant: Str, at: Size) -> Line {
  claim if succeeds { viewer.id != applicant and viewer.elder_of.has(result.hapu) }

  line = line_to_see(state, viewer, applicant, at)
  if not viewer.reviews(applicant, error.found(state.applications.get(applicant)), line) {
    fail error.forbidden("this is for the hapū's elders, other than the applicant")
  }

  line
}

// Returns the hapū that the viewer asks about a line for, or none if it's for the committee.
pub fn asks_for(state: State, viewer: Viewer, applicant: Str, at: Size) -> Text? {
  line = line_to_see(state, viewer, applicant, at)
  application = state.application(applicant)
  if viewer.id == applicant { fail error.forbidden("nobody reviews their own application") }
  if not application.stands_by(line) { fail error.conflict("that line is closed", code: "closed") }
  if viewer.reviews(applicant, application, line) { line.hapu } else { none }
}

// Family information, with who may read it: the committee, and the applicant and the elders of the
// hapū that it names. Every name in a line, and all that anyone writes about one, is stored as
// this.
pub type Secret<T> { hapu: Text?, row: Private<T> }
pub Secret<T: store.Row> is store.Row
pub Secret is Equal

pub fn Secret.new<T>(take value: T, applicant: Str = "", take hapu: Text? = none) -> Secret<T> {
  claim result.row.owner == applicant and result.hapu == hapu

  Secret { hapu, row: Private(applicant, value) }
}

// Whether just this applicant and this hapū's elders may read it, besides the committee.
pub fn Secret.is_for<T>(self, applicant: Str, hapu: Text?) -> Bool {
  @row.owner == applicant and @hapu == hapu
}

// Returns none if the secret isn't for this viewer.
pub fn Viewer.read<T: Copy>(self, secret: Secret<T>) -> T? {
  claim (result is not none)
    == (@is_on_committee
      or (@id != "" and @id == secret.row.owner)
      or any hapu in @elder_of { secret.hapu == hapu })

  is_applicant = @id != "" and @id == secret.row.owner
  is_elder = secret.hapu is some(hapu) and @elder_of.has(hapu)
  if not (is_applicant or is_elder or @is_on_committee) { return none }
  secret.row.read(private_rows.read_as(secret.row.owner))
}

// For a secret that the route has already found to be the viewer's business.
pub fn Viewer.open<T: Copy>(self, secret: Secret<T>) -> T {
  @read(secret) else panic("a route reached a secret that isn't for its caller")
}
