// The routes by which elders review the lines that are offered to their hapū.
import error
import json { Json }
import server/http { Request, Response, SignedIn }
import server/verbs { Verbs }
import ./access { Viewer }
import ./application { Line, Number, state_name }
import ./descent { Relation, Remark }
import ./holds
import ./inquiries { InquiryView }
import ./paging { Listing, Wanted }
import ./parentage { Source, Status }
import ./people { Person }
import ./recognition
import ./state { database, double_refusal, HapuId, State }
import ./testimony { Finding, Statement }
import ./rules

pub fn add_routes(edit router: http.Router<Text>) {
  router.read("GET /hapu/:hapu/queue", queue)
  router.read("GET /hapu/:hapu/members", list_members)
  router.read("GET /applications/:applicant/lines/:line", show)
  router.write("POST /applications/:applicant/lines/:line/vouch", vouch)
  router.write("DELETE /applications/:applicant/lines/:line/vouch", take_back_vouch)
  router.write("POST /applications/:applicant/lines/:line/links/:link/testimony", testify)
}

data Task is Json { line: Int, needs_vouch: Bool, links_to_review: List<Int>, awaits_answer: Bool }
data Waiting is Json { applicant: Text, person: Person, lines: List<Task> }

// Returns none if the line has nothing left that this elder may do.
fn task(state: State, viewer: Viewer, applicant: Str, at: Size, line: Line) -> Task? {
  var links_to_review = List<Int>()
  for index, link in line.links {
    if state.whakapapa.status(link) is :unreviewed and access.may_testify(state, viewer, link) {
      links_to_review.push(index + 1)
    }
  }

  if line.is_vouched() and links_to_review.is_empty() { return none }
  awaits_answer = inquiries.about_line(state, viewer, applicant, at).any(it => it.answer is none)
  Task { line: at + 1, needs_vouch: not line.is_vouched(), links_to_review, awaits_answer }
}

fn queue(
  caller: SignedIn<Text>,
  request: Request,
  hapu: HapuId,
  wanted: Wanted,
) -> Listing<Waiting> {
  database.read(request, state => {
    viewer = access.viewer_for(state, caller)
    viewer.require_elder_of(hapu)
    rows = state.applications.all_with_key(it => it.open_in, hapu)
    page = rows.page(wanted.from, wanted.limit, (applicant, application) => {
      var lines = List<Task>()
      for at, line in application.lines {
        if line.hapu != hapu or line.state is not :open { continue }
        if access.may_judge(state, viewer, applicant, application, line)
            and task(state, viewer, applicant, at, line) is some(left) {
          lines.push(left)
        }
      }

      first = try lines.first()
      person = viewer.open(state.telling(applicant, first.line - 1)).applicant
      Waiting { applicant, person, lines }
    })

    Listing(page)
  })
}

data Member is Json { applicant: Text, person: Person, line: Int }

fn list_members(
  caller: SignedIn<Text>,
  request: Request,
  hapu: HapuId,
  wanted: Wanted,
) -> Listing<Member> {
  database.read(request, state => {
    viewer = access.viewer_for(state, caller)
    viewer.require_elder_of(hapu)
    rows = state.applications.all_with_key(it => it.member_of, hapu)
    page = rows.page(wanted.from, wanted.limit, (applicant, application) => {
      at = try application.lines.find_where(
        line => line.hapu == hapu and line.state is :recognized(_)
      )
      Member {
        applicant,
        person: viewer.open(state.telling(applicant, at)).applicant,
        line: at + 1,
      }
    })

    Listing(page)
  })
}

data LinkView {
  link: Int,
  parent: Person,
  relation: Relation,
  child: Person,
  status: Status,
  testimony: List<Statement>,
}

data LineView is Json {
  hapu: Text,
  state: Text,
  vouched_by: Text?,
  evidence: Text,
  links: List<LinkView>,
  requests: List<InquiryView>,
}

fn view(state: State, viewer: Viewer, applicant: Str, at: Size) -> LineView {
  line = access.line_to_see(state, viewer, applicant, at)
  telling = viewer.open(state.telling(applicant, at))
  people = telling.people()
  var links = List<LinkView>()
  for index, link in line.links {
    links.push(LinkView {
      link: index + 1,
      parent: people[index],
      relation: link.relation,
      child: people[index + 1],
      status: state.whakapapa.status(link),
      testimony: state.testimony.about(state.joins(), link, viewer),
    })
  }

  LineView {
    hapu: line.hapu,
    state: state_name(line.state),
    vouched_by: line.vouched_by,
    evidence: telling.evidence,
    links,
    requests: inquiries.about_line(state, viewer, applicant, at),
  }
}

fn show(caller: SignedIn<Text>, request: Request, applicant: Str, line: Number) -> LineView {
  database.read(
    request,
    state => view(state, access.viewer_for(state, caller), applicant, line - 1),
  )
}

fn elder_name(state: State, elder: Viewer, line: Line) -> Text {
  state.elders.get((elder.id, line.hapu))?.name else panic("only an elder reviews a line")
}

fn record_vouch(edit state: State, applicant: Str, at: Size, elder: Str, now: Moment) {
  claim if succeeds {
    (old state).applications.row(applicant)?.lines.get(at) is some(offered)
      and rules.only_adds_vouches(old state, state, offered.hapu, elder)
  }

  claim if succeeds { rules.takes_back_no_vouch(old state, state) }
  claim recognition.is_earned(old state, state)
  claim if succeeds { recognition.overlooks_nobody_new(old state, state) }
  claim identical(state.whakapapa.joins, (old state).whakapapa.joins)
  claim state.whakapapa.settles_nothing((old state).whakapapa)
  claim state.whakapapa.confirms_only((old state).whakapapa, none)

  var application = state.application(applicant)
  line = error.found(application.lines.get(at))
  if line.is_vouched() { return }
  names = line.people()
  if state.joins().people(names).size < names.size {
    fail error.conflict("that line has one person twice", code: "own_ancestor")
  }

  // A hold is refused just as a double is, so the elder learns nothing of the committee's decision.
  is_held = holds.is_held(state, applicant, application)
  application.lines[at].vouched_by = elder
  if is_held or state.has_double(applicant, application) { fail double_refusal() }

  state.applications.put(applicant, application)
  for index, link in line.links {
    invariant state.whakapapa.settles_nothing((old state).whakapapa)
    invariant state.whakapapa.confirms_only((old state).whakapapa, none)

    state.whakapapa.record(link, Source { applicant, line: at, link: index }, :vouch)
  }

  recognition.recognize_applicant(edit state, applicant, now)
}

// The elder says that the applicant is the person at the end of the line. Only then does the line
// go on record, so a stranger can't put another family's links in dispute.
fn vouch(caller: SignedIn<Text>, request: Request, applicant: Str, line: Number) -> Response {
  database.write(request, caller, (state, tx) => {
    viewer = access.writer_for(state, tx)
    at = line - 1
    offered = access.line_to_review(state, viewer, applicant, at)
    record_vouch(edit state, applicant, at, elder_name(state, viewer, offered), tx.now)
    http.empty(204)
  })
}

// The line's links stay on record. Only the committee removes a member, so a vouch has to stand
// while their affiliation rests on it.
fn take_back_vouch(
  caller: SignedIn<Text>,
  request: Request,
  applicant: Str,
  line: Number,
) -> Response {
  database.write(request, caller, (state, tx) => {
    at = line - 1
    offered = access.line_to_unvouch(state, access.writer_for(state, tx), applicant, at)
    if not offered.is_vouched() { return http.empty(204) }

    var application = state.application(applicant)
    application.lines[at] = Line { ..offered, vouched_by: none, state: :open }
    if offered.state is :recognized(_) and not application.has_recognized_line_to(offered.hapu) {
      fail error.conflict("only the committee removes a member", code: "recognized")
    }

    state.applications.put(applicant, application)
    http.empty(204)
  })
}

data NewStatement is Json { finding: Finding, note: Remark = "" }
data Outcome is Json { status: Status }

fn testify(
  caller: SignedIn<Text>,
  request: Request,
  applicant: Str,
  line: Number,
  link: Number,
  new: NewStatement,
) -> Response {
  database.write(request, caller, (state, tx) => {
    viewer = access.writer_for(state, tx)
    source = Source { applicant, line: line - 1, link: link - 1 }
    offered = access.line_to_review(state, viewer, applicant, source.line)
    found = access.link_to_review(state, viewer, offered, source.link)

    elder = elder_name(state, viewer, offered)
    statement = Statement { elder, finding: new.finding, note: new.note, at: tx.now }
    state.testimony.add(found, tx.new_id(), offered.hapu, statement)
    spec before = state
    state.whakapapa.record(found, source, if new.finding is :confirm { :confirm } else { :dispute })
    proof recognition.completes_only_lines_with(found, before, state)
    recognition.recognize_waiting_on(edit state, found, tx.now)
    http.json_of(200, Outcome { status: state.whakapapa.status(found) })
  })
}
