// Who may do what. Handlers ask a Viewer, and don't look the caller up themselves.
import error
import server/http
import server/private_rows { Private }
import server/saved_state { Tx }
import server/store
import ./application { Application, Line }
import ./descent { Link }
import ./motion { Action }
import ./people { PersonId }
import ./rules
import ./state { State }

// Who is asking, and the offices that they hold now. It can't be saved, so a dismissal takes effect
// at the next request.
pub check Viewer {
  pub readonly id: Text,
  pub readonly is_on_committee: Bool,
  pub readonly elder_of: List<Text>,
}

pub fn viewer_for(state: State, caller: http.SignedIn<Text>) -> Viewer { viewer(state, caller.id) }

// Who a change is for. Use this inside a change, so that a proof of the rules knows it too.
pub fn writer_for(state: State, tx: Tx) -> Viewer { viewer(state, tx.user_id) }

fn viewer(state: State, id: Str) -> Viewer {
  claim result.id == id and result.is_on_committee == (state.committee.row(id) is not none)
  claim every hapu in result.elder_of { state.elders.row((id, hapu)) is not none }

  elder_of = state.elders.all().under(id).keys().map(seat => seat.1)
  Viewer { id, is_on_committee: state.committee.has(id), elder_of }
}

pub fn Viewer.require_elder_of(self, hapu: Str) {
  if not @elder_of.has(hapu) { fail error.forbidden("this is for the hapū's elders") }
}

pub fn Viewer.require_committee(self) {
  if not @is_on_committee { fail error.forbidden("this is for the committee") }
}

// This is `State.own_person` for the claims.
pub spec fn applying_as(state: State, account: Str) -> PersonId? {
  state.whakapapa.joins.person_of((try state.applications.row(account)).person)
}

pub spec fn is_child_of(state: State, account: Str, name: Str) -> Bool {
  applying_as(state, account) is some(own)
    and state.whakapapa.children.row(own) is some(parentage)
    and any parent, _ in parentage.links { parent.person == state.whakapapa.joins.person_of(name) }
}

// Whether the application is the account's own, or another as the same person.
fn is_own_application(state: State, account: Str, applicant: Str) -> Bool {
  account == applicant
    or (state.own_person(account) is some(own) and state.own_person(applicant) == own)
}

fn is_own_descent(state: State, account: Str, link: Link) -> Bool {
  state.own_person(account) == state.joins().person(link.child)
}

// Whether this is the account's own person, or someone whom a recorded link gives as their parent.
fn is_self_or_parent(state: State, account: Str, name: Str) -> Bool {
  claim result
    == (applying_as(state, account) == state.joins().person_of(name)
      or is_child_of(state, account, name))

  own = state.own_person(account) else return false
  person = state.joins().person(name)
  own == person
    or (state.whakapapa.children.get(own) is some(parentage)
      and parentage.links.any((parent, _) => parent.person == person))
}

pub spec fn is_barred(state: State, account: Str, action: Action) -> Bool {
  (own, joins) = (applying_as(state, account), state.whakapapa.joins)
  match action {
    :reject(about) | :remove(about) | :reopen(about) | :clear(about) =>
      account == about.applicant or (own is not none and own == applying_as(state, about.applicant))
    :uphold(at) | :set_aside(at) | :accept_whangai(at) => account == at.applicant
      or (own is not none and own == applying_as(state, at.applicant))
      or (state.link_at(at) is some(link) and own == joins.person_of(link.child))
    :same_person(join) => own == joins.person_of(join.person)
      or own == joins.person_of(join.same_as)
      or is_child_of(state, account, join.person)
      or is_child_of(state, account, join.same_as)
    :adopt_policy(_) => false
  }
}

// Whether a member of the committee may move this action, or vote on it.
pub fn has_vote(state: State, account: Str, action: Action) -> Bool {
  claim result == not is_barred(state, account, action)

  if action is :same_person(join) {
    return not is_self_or_parent(state, account, join.person)
      and not is_self_or_parent(state, account, join.same_as)
  }

  applicant = action.applicant() else return true
  if is_own_application(state, account, applicant) { return false }
  link = state.written_link(action.link() else return true) else return true
  not is_own_descent(state, account, link)
}

pub fn require_vote_on(state: State, viewer: Viewer, action: Action) {
  claim succeeds == (viewer.is_on_committee and not rules.sits_out(state, action, viewer.id))

  viewer.require_committee()
  if has_vote(state, viewer.id, action) { return }
  if action is :same_person(_) {
    fail error.forbidden(
      "nobody votes on joining themselves, or their own parent",
      code: "own_application",
    )
  }

  fail error.forbidden(
    "nobody votes on their own application, or the link to their own parent",
    code: "own_application",
  )
}

// Elders read and ask about the lines that other accounts put forward to their own hapū.
pub fn Viewer.reviews(self, applicant: Str, application: Application, line: Line) -> Bool {
  @elder_of.has(line.hapu) and @id != applicant and application.stands_by(line)
}

// They also vouch for those, and testify on their links, unless the application is in their name.
pub fn may_judge(
  state: State,
  viewer: Viewer,
  applicant: Str,
  application: Application,
  line: Line,
) -> Bool {
  viewer.reviews(applicant, application, line)
    and not is_own_application(state, viewer.id, applicant)
}

// This is for a link in a line that they may judge.
pub fn may_testify(state: State, viewer: Viewer, link: Link) -> Bool {
  not is_own_descent(state, viewer.id, link)
}

// A sitting elder, by every name of their own person. Someone with no application has none.
pub type Elder { names: List<PersonId> }

fn Elder.new(state: State, account: Str) -> Elder {
  claim every name: PersonId {
    result.names.has(name) == (applying_as(state, account) == state.joins().person_of(name))
  }

  Elder {
    names: state.applications.read(account, own => state.joins().names_of(own.person)) else [],
  }
}

pub fn elders_by_hapu(state: State) -> Map<Text, List<Elder>> {
  var elders = Map<Text, List<Elder>>()
  for (account, hapu) in state.elders.all().keys() {
    elders.get_or_insert(hapu, []).push(Elder(state, account))
  }

  elders
}

// This looks nothing up, since referrals ask it of every link that's waiting.
pub fn Elder.may_testify(self, application: Application, link: Link) -> Bool {
  not @names.has(application.person) and not @names.has(link.child)
}

// For a standing line to the elder's hapū, that's just what the queue and the routes allow.
pub proof fn referrals_agree_with_routes(
  state: State,
  viewer: Viewer,
  applicant: Text,
  application: Application,
  line: Line,
  link: Link,
) {
  require state.applications.row(applicant) == application
  require viewer.elder_of.has(line.hapu), application.stands_by(line)
  claim Elder(state, viewer.id).may_testify(application, link)
    == (may_judge(state, viewer, applicant, application, line) and may_testify(state, viewer, link))
}

// A line that isn't the viewer's business gets 404, as if it didn't exist.
pub fn line_to_see(state: State, viewer: Viewer, applicant: Str, at: Size) -> Line {
  application = error.found(state.applications.get(applicant))
  line = error.found(application.lines.get(at))
  if not viewer.is_on_committee and not viewer.reviews(applicant, application, line) {
    fail error.not_found()
  }

  line
}

pub fn line_to_review(state: State, viewer: Viewer, applicant: Str, at: Size) -> Line {
  claim if succeeds { viewer.id != applicant and viewer.elder_of.has(result.hapu) }
  claim if succeeds {
    applying_as(state, viewer.id) != applying_as(state, applicant)
  }

  line = line_to_see(state, viewer, applicant, at)
  if not may_judge(state, viewer, applicant, error.found(state.applications.get(applicant)), line) {
    fail error.forbidden("this is for the hapū's elders, other than the applicant")
  }

  line
}

// A vouch has the name that its elder logs in with, which never changes or passes to anyone else.
pub fn line_to_unvouch(state: State, viewer: Viewer, applicant: Str, at: Size) -> Line {
  line = line_to_review(state, viewer, applicant, at)
  if line.vouched_by is some(elder) and state.elders.get((viewer.id, line.hapu))?.name != elder {
    fail error.forbidden("only the elder who gave a vouch takes it back")
  }

  line
}

pub fn link_to_review(state: State, viewer: Viewer, line: Line, at: Size) -> Link {
  claim if succeeds {
    applying_as(state, viewer.id) != state.joins().person(result.child)
  }

  link = error.found(line.links.get(at))
  if not may_testify(state, viewer, link) {
    fail error.forbidden("nobody testifies on the link to their own parent")
  }

  link
}

// Returns the hapū that the viewer asks about a line for, or none if it's for the committee.
pub fn asks_for(state: State, viewer: Viewer, applicant: Str, at: Size) -> Text? {
  line = line_to_see(state, viewer, applicant, at)
  application = state.application(applicant)
  if viewer.id == applicant { fail error.forbidden("nobody reviews their own application") }
  if not application.stands_by(line) { fail error.conflict("that line is closed", code: "closed") }
  if viewer.reviews(applicant, application, line) { line.hapu } else { none }
}

// Family information, with who may read it: the committee, and the applicant and the elders of the
// hapū that it names. Every name in a line, and all that anyone writes about one, is stored as
// this.
pub type Secret<T> { hapu: Text?, row: Private<T> }
pub Secret<T: store.Row> is store.Row
pub Secret is Equal

pub fn Secret.new<T>(take value: T, applicant: Str = "", take hapu: Text? = none) -> Secret<T> {
  claim result.row.owner == applicant and result.hapu == hapu

  Secret { hapu, row: Private(applicant, value) }
}

// Whether just this applicant and this hapū's elders may read it, besides the committee.
pub fn Secret.is_for<T>(self, applicant: Str, hapu: Text?) -> Bool {
  @row.owner == applicant and @hapu == hapu
}

// Returns none if the secret isn't for this viewer.
pub fn Viewer.read<T: Copy>(self, secret: Secret<T>) -> T? {
  claim (result is not none)
    == (@is_on_committee
      or (@id != "" and @id == secret.row.owner)
      or any hapu in @elder_of { secret.hapu == hapu })

  is_applicant = @id != "" and @id == secret.row.owner
  is_elder = secret.hapu is some(hapu) and @elder_of.has(hapu)
  if not (is_applicant or is_elder or @is_on_committee) { return none }
  secret.row.read(private_rows.read_as(secret.row.owner))
}

// For a secret that the route has already found to be the viewer's business.
pub fn Viewer.open<T: Copy>(self, secret: Secret<T>) -> T {
  @read(secret) else panic("a route reached a secret that isn't for its caller")
}
