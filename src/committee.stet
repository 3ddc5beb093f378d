// The routes by which the committee sees the register, and moves and votes on motions.
import error
import json { Json }
import server/http { Created, Reply, Request, Response, SignedIn }
import server/verbs { Verbs }
import ./access { Secret, Viewer }
import ./actions
import ./application { Application, state_name, Status }
import ./decisions
import ./descent { Wording }
import ./disputes { NamedLink }
import ./motion { ActionWith, Motion, Reason, Stage, TwoNames }
import ./paging { Listing, Wanted }
import ./people { Person }
import ./policy { Policy }
import ./state { database, State }

pub fn add_routes(edit router: http.Router<Text>) {
  router.read("GET /policy", show_policy)
  router.read("GET /applications", list_applications)
  router.read("GET /people", list_people)
  router.read("GET /motions", list_motions)
  router.write("POST /motions", move)
  router.write("POST /motions/:id/votes", vote)
}

// Any account may read the policy. It's a 404 until the committee has adopted one.
fn show_policy(_: SignedIn<Text>, request: Request) -> Policy {
  database.read(request, state => error.found(state.adopted).policy)
}

data LineSummary is Json { line: Int, hapu: Text, state: Text }
data Summary is Json { applicant: Text, person: Person, status: Status, lines: List<LineSummary> }

fn summary(viewer: Viewer, applicant: Str, application: Application) -> Summary {
  var lines = List<LineSummary>()
  for at, line in application.lines {
    lines.push(LineSummary { line: at + 1, hapu: line.hapu, state: state_name(line.state) })
  }

  Summary { applicant, person: viewer.open(application.name), status: application.status(), lines }
}

data WithStatus is http.Query { status: Status = :pending }

fn list_applications(
  caller: SignedIn<Text>,
  request: Request,
  only: WithStatus,
  wanted: Wanted,
) -> Listing<Summary> {
  database.read(request, state => {
    viewer = access.viewer_for(state, caller)
    viewer.require_committee()
    rows = state.applications.all_with_key(it => it.status, only.status.name)
    page =
      rows.page(wanted.from, wanted.limit, (id, application) => summary(viewer, id, application))
    Listing(page)
  })
}

data JoinedPerson is Json { names: List<Person> }

fn as_first_written(state: State, viewer: Viewer, name: Str) -> Person {
  joined = state.joins().names.get(name) else panic("each name of a joined person is saved")
  :same_person(join) =
    state.motion(joined.motion).action else panic("a name is saved with its join")
  written = viewer.open(join.written)
  if name == join.person { written.person } else { written.same_as }
}

fn list_people(caller: SignedIn<Text>, request: Request, wanted: Wanted) -> Listing<JoinedPerson> {
  database.read(request, state => {
    viewer = access.viewer_for(state, caller)
    viewer.require_committee()
    rows = state.joins().names.all_by(it => it.people)
    page = rows.page(wanted.from, wanted.limit, (person, _) => JoinedPerson {
      names: state.joins().names_of(person).map(name => as_first_written(state, viewer, name)),
    })

    Listing(page)
  })
}

// `person` is the applicant that it's about, as they were named when it was moved. `votes` is by
// account, and true is in favour.
data MotionView is Json {
  id: Text,
  action: ActionWith<TwoNames>,
  person: Person?,
  link: NamedLink?,
  reason: Text,
  moved_at: Moment,
  votes: Map<Text, Bool>,
  stage: Stage,
  decided_at: Moment?,
}

fn motion_view(state: State, viewer: Viewer, id: Str, motion: Motion) -> MotionView {
  MotionView {
    id,
    action: motion.action.map_names(join => viewer.open(join.written)),
    person: motion.action.applicant()
      .map(it => viewer.open(motion.name else state.application(it).name)),
    link: motion.action.link().map(at => disputes.named_link(state, viewer, at.source())),
    reason: viewer.open(motion.reason).text,
    moved_at: motion.moved_at,
    votes: motion.votes,
    stage: motion.stage,
    decided_at: motion.decided_at,
  }
}

data AtStage is http.Query { stage: Stage = :open }

fn list_motions(
  caller: SignedIn<Text>,
  request: Request,
  only: AtStage,
  wanted: Wanted,
) -> Listing<MotionView> {
  database.read(request, state => {
    viewer = access.viewer_for(state, caller)
    viewer.require_committee()
    rows = state.motions.all_with_key(it => it.stage, only.stage.name)
    page =
      rows.page(wanted.from, wanted.limit, (id, motion) => motion_view(state, viewer, id, motion))
    Listing(page)
  })
}

data NewMotion is Json { action: ActionWith<TwoNames>, reason: Wording }

fn move(caller: SignedIn<Text>, request: Request, new: NewMotion) -> Response {
  database.write(request, caller, (state, tx) => {
    viewer = access.writer_for(state, tx)
    action = new.action.map_names(names => names.to_join())
    access.require_vote_on(state, viewer, action)
    actions.check_action(state, action)

    // Someone who is rejected or removed is told why.
    told = if action is :reject(about) | :remove(about) { about.applicant } else { "" }
    reason = Secret(Reason { text: new.reason }, applicant: told)
    id = tx.new_id()
    motion = Motion { action, reason, moved_at: tx.now }
    decisions.propose(edit state, id, motion, viewer, tx.now)
    Created(motion_view(state, viewer, id, state.motion(id))).respond()
  })
}

data Vote is Json { in_favour: Bool }

fn vote(caller: SignedIn<Text>, request: Request, id: Str, cast: Vote) -> Response {
  database.write(request, caller, (state, tx) => {
    viewer = access.writer_for(state, tx)
    viewer.require_committee()
    access.require_vote_on(state, viewer, error.found(state.motions.get(id)).action)
    decisions.vote(edit state, id, viewer, cast.in_favour, tx.now)
    http.json_of(200, motion_view(state, viewer, id, state.motion(id)))
  })
}
