// When a line is recognized, which makes its applicant a member who is affiliated to its hapū.
import ./application { Application, Line }
import ./descent { Link }
import ./state { State }
import ./whakapapa { Whakapapa }

// A whāngai link waits until the iwi has a policy on it.
fn counts(link: Link, record: Whakapapa) -> Bool {
  record.status(link).is_confirmed() and link.relation is not :whangai
}

// The rule in the spec's terms, for the claims. The code doesn't call it.
pub spec fn is_fully_confirmed(line: Line, record: Whakapapa) -> Bool {
  line.vouched_by is not none and every link in line.links {
    record.account(link) is some(account)
      and account.status is :confirmed | :upheld
      and link.relation is :mother | :father
  }
}

// Recognizes each open line that's fully confirmed. No line has any bearing on another.
fn recognize(edit application: Application, record: Whakapapa, now: Moment) {
  claim identical(application, Application { ..old application, lines: application.lines })
  claim application.lines.size == (old application).lines.size
  claim every at, was in (old application).lines {
    is_due = was.state is :open and is_fully_confirmed(was, record)
    application.lines[at] == if is_due { Line { ..was, state: :recognized(now) } } else { was }
  }

  for edit line in application.lines {
    if line.state is :open and line.is_vouched() and line.links.all(link => counts(link, record)) {
      line.state = :recognized(now)
    }
  }
}

// Call one of these after any change that could complete a line.
pub fn recognize_applicant(edit state: State, applicant: Str, now: Moment) {
  was = state.application(applicant)
  if was.standing is not :active { return }

  var application = copy was
  recognize(edit application, state.whakapapa, now)
  if application != was { state.applications.put(applicant, application) }
}

pub fn recognize_waiting_on(edit state: State, link: Link, now: Moment) {
  if not counts(link, state.whakapapa) { return }
  for applicant in state.applications.all_with_key(it => it.waits_on, link.child).keys() {
    recognize_applicant(edit state, applicant, now)
  }
}
