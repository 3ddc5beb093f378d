// The routes that an applicant uses. Each works on the caller's own application.
import error
import json { Json }
import server/http { Created, Reply, Request, Response, SignedIn }
import server/rules
import server/verbs { Verbs }
import ./access { Secret, Viewer }
import ./application { Application, Line, Links, Number, state_name }
import ./descent { Ancestors, Remark, Telling }
import ./inquiries { InquiryView }
import ./people { is_in_writing, Name, Person, PersonId, Year }
import ./state { database, HapuId, State }

pub fn add_routes(edit router: http.Router<Text>) {
  router.read("GET /application", show)
  router.write("PUT /application", apply)
  router.write("POST /application/lines", offer_line)
  router.write("POST /application/lines/:line/withdrawal", withdraw_line)
}

// Withdrawn lines count too, since they're kept.
const max_lines = 40

// This says nothing of a line's links. If it did, a stranger could learn who is whose child by
// offering guesses.
data LineView is Json { line: Int, hapu: Text, state: Text, ancestors: Ancestors, evidence: Text }

data Affiliation is Json { hapu: Text, since: Moment }

data ApplicationView is Json {
  applicant: Person,
  status: Text,
  reason: Text?,  // the committee's, for a rejection or a removal
  affiliations: List<Affiliation>,
  requests: List<InquiryView>,
  lines: List<LineView>,
}

// One for each hapū, from the first of its lines to be recognized.
fn affiliations(own: Application) -> List<Affiliation> {
  var found = own.lines.filter_map(line => {
    :recognized(since) = line.state else return none
    Affiliation { hapu: line.hapu, since }
  })

  found.sort_by(it => (it.hapu[..], it.since))
  found.dedup_by(it => it.hapu)
  found
}

fn line_view(state: State, viewer: Viewer, at: Size, line: Line) -> LineView {
  telling = viewer.open(state.telling(viewer.id, at))
  LineView {
    line: at + 1,
    hapu: line.hapu,
    state: state_name(line.state),
    ancestors: telling.ancestors,
    evidence: telling.evidence,
  }
}

fn view(state: State, viewer: Viewer) -> ApplicationView {
  own = error.found(state.applications.get(viewer.id))
  var lines = List<LineView>(), requests = List<InquiryView>(), is_asked = false
  for at, line in own.lines {
    lines.push(line_view(state, viewer, at, line))
    asked = inquiries.about_line(state, viewer, viewer.id, at)
    if line.state is :open and asked.any(it => it.answer is none) { is_asked = true }
    requests += asked
  }

  closed_by = if own.standing is :active { none } else { own.decided_by }
  ApplicationView {
    applicant: viewer.open(own.name),
    status: if own.status() is :pending and is_asked {
      "information_requested"
    } else {
      own.status().name
    },
    reason: closed_by.map(id => viewer.open(state.motion(id).reason).text),
    affiliations: if own.standing is :active { affiliations(own) } else { [] },
    requests,
    lines,
  }
}

fn show(caller: SignedIn<Text>, request: Request) -> ApplicationView {
  database.read(request, state => view(state, access.viewer_for(state, caller)))
}

fn require_active(own: Application) {
  if own.standing is not :active {
    fail error.conflict("only the committee can reopen this application", code: "closed")
  }
}

type NewName = Name
  where is_in_writing(it), "must be in letters, marks, numbers, punctuation or ASCII symbols"

data NewApplicant is Json { name: NewName, born: Year? = none }

// Begins an application, or corrects the applicant's name. It's safe to repeat, and its reply is
// the whole application, so it takes no idempotency key: each would have a copy of that stored.
fn apply(caller: SignedIn<Text>, request: Request, new: NewApplicant) -> Response {
  person = Person { name: new.name, born: new.born }
  database.write(request, rules.caller(caller).ignore_idempotency_key(), (state, tx) => {
    viewer = access.writer_for(state, tx)
    name = Secret(person, applicant: viewer.id)
    var own = state.applications.get(viewer.id) else Application { person: person.id(), name }
    require_active(own)
    if own.person != person.id() and own.lines.any(line => line.state is not :withdrawn) {
      fail error.conflict(
        "your name can't change while a line stands under it",
        code: "name_in_use",
      )
    }

    own.person = person.id()
    own.name = name
    state.applications.put(viewer.id, own)
    http.json_of(200, view(state, viewer))
  })
}

// The founder's name only has to match what the registrar recorded.
type NewAncestors = Ancestors
  where it[1..].all(ancestor => is_in_writing(ancestor.name)),
    "must have names in letters, marks, numbers, punctuation or ASCII symbols"

data NewLine is Json { hapu: HapuId, ancestors: NewAncestors, evidence: Remark = "" }

// These checks read nothing of another family's, so a refusal gives nothing away.
fn checked_links(state: State, hapu_id: Str, telling: Telling, applicant: PersonId) -> Links {
  hapu = error.check_field("hapu", state.hapu.get(hapu_id), "isn't a hapū of this iwi")
  starts_at_founder = hapu.has_founder(telling.ancestors[0].person())
  error.check(starts_at_founder, "a line starts from a founder of its hapū", code: "not_a_founder")
  links = telling.links(applicant) else fail error.bad_request(
    "nobody can be their own ancestor; give a namesake a year of birth or a fuller name",
    code: "own_ancestor",
  )

  error.check(
    telling.is_born_in_order(),
    "the years of birth have to rise from the founder down to the applicant",
    code: "born_out_of_order",
  )

  links
}

fn offer_line(caller: SignedIn<Text>, request: Request, new: NewLine) -> Response {
  database.write(request, caller, (state, tx) => {
    viewer = access.writer_for(state, tx)
    var own = error.found(state.applications.get(viewer.id))
    require_active(own)
    applicant = viewer.open(own.name)
    telling = Telling { ancestors: new.ancestors, applicant, evidence: new.evidence }
    line = Line { hapu: new.hapu, links: checked_links(state, new.hapu, telling, own.person) }
    at = own.lines.size
    if at >= max_lines {
      fail error.conflict("an application has at most {max_lines} lines", code: "too_many_lines")
    }

    own.lines.push(line)
    state.applications.put(viewer.id, own)
    state.tellings.insert((viewer.id, at), Secret(telling, applicant: viewer.id, hapu: new.hapu))
    Created(line_view(state, viewer, at, line)).respond()
  })
}

fn withdraw_line(caller: SignedIn<Text>, request: Request, line: Number) -> Response {
  database.write(request, caller, (state, tx) => {
    viewer = access.writer_for(state, tx)
    var own = error.found(state.applications.get(viewer.id))
    require_active(own)
    if error.found(own.lines.get(line - 1)).state is :recognized(_) {
      fail error.conflict("a recognized line can't be withdrawn", code: "recognized")
    }

    own.lines[line - 1].state = :withdrawn
    state.applications.put(viewer.id, own)
    http.empty(204)
  })
}
