// When a line is recognized, which makes its applicant a member who is affiliated to its hapū.
import server/http
import server/jobs
import server/saved_state { Tx }
import server/store
import ./application { anyone, Line }
import ./descent { Link }
import ./joins { Joins }
import ./parentage { Status }
import ./policy { Acceptance, WhangaiRule }
import ./state { database, State }

// Why a link doesn't count toward a line. None of these rejects anyone.
pub type Obstacle = unreviewed | disputed | set_aside | no_policy | not_accepted | against_policy

table review_obstacle(status: Status) -> Obstacle? {
  :confirmed or :upheld => none
  :unreviewed           => :unreviewed
  :disputed             => :disputed
  :set_aside            => :set_aside
}

table whangai_obstacle(rule: WhangaiRule, accepted: Bool) -> Obstacle? {
  :counts         | _     => none
  :case_by_case   | true  => none
  :case_by_case   | false => :not_accepted
  :does_not_count | _     => :against_policy
}

// Whether the committee has accepted this whāngai, under any of its names.
fn is_accepted(state: State, link: Link) -> Bool {
  claim result == has_acceptance(state.accepted, state.whakapapa.joins, link)

  parents = state.joins().names_of(link.parent)
  state.joins()
    .names_of(link.child)
    .any(child => { parents.any(parent => state.accepted.has((child, parent))) })
}

pub fn obstacle(state: State, link: Link) -> Obstacle? {
  claim (result is none) == counts(state, link)

  if review_obstacle(state.whakapapa.status(link)) is some(found) { return found }
  if link.relation is not :whangai { return none }
  adopted = state.adopted else return :no_policy
  whangai_obstacle(adopted.policy.whangai, is_accepted(state, link))
}

// These three give the rule in the spec's terms, for the claims. The code doesn't call them.
spec fn has_acceptance(
  accepted: store.Table<(Text, Text), Acceptance>,
  joins: Joins,
  link: Link,
) -> Bool {
  opaque
  any key: (Text, Text) {
    accepted.row(key) is not none
      and joins.person_of(key.0) == joins.person_of(link.child)
      and joins.person_of(key.1) == joins.person_of(link.parent)
  }
}

pub spec fn counts(state: State, link: Link) -> Bool {
  is_allowed = link.relation is :mother | :father
    or (state.adopted is some(adopted)
      and (adopted.policy.whangai is :counts
        or (adopted.policy.whangai is :case_by_case
          and has_acceptance(state.accepted, state.whakapapa.joins, link))))

  is_allowed and state.whakapapa.confirms(link)
}

pub spec fn is_fully_confirmed(state: State, line: Line) -> Bool {
  line.vouched_by is not none and every link in line.links { counts(state, link) }
}

// Each line that's recognized now either was before, or is fully confirmed.
pub spec fn is_earned(before: State, after: State) -> Bool {
  every id: Text {
    if after.applications.row(id) is some(new) {
      before.applications.row(id) is some(was)
        and was.lines.size == new.lines.size
        and every at, line in new.lines {
          line.state is not :recognized(_)
            or was.lines[at] == line
            or is_fully_confirmed(after, line)
        }
    }
  }
}

// Whether the applicant has a fully confirmed line that isn't recognized yet.
pub spec fn is_owed(state: State, id: Text) -> Bool {
  state.applications.row(id) is some(application)
    and application.standing is :active
    and any line in application.lines { line.state is :open and is_fully_confirmed(state, line) }
}

// Whether they're owed a line, and no saved sweep has yet to reach them. No account's id is "".
pub spec fn is_overlooked(state: State, id: Text) -> Bool {
  is_to_come = state.sweeps.row(sweep_id) is some(sweep) and id > sweep.after
  id > "" and is_owed(state, id) and not is_to_come
}

pub spec fn overlooks_nobody_new(before: State, after: State) -> Bool {
  every id: Text {
    if is_overlooked(after, id) { is_overlooked(before, id) }
  }
}

// Whether they're owed a line that has this person in it.
spec fn is_owed_through(state: State, id: Text, person: Str) -> Bool {
  state.applications.row(id) is some(application)
    and application.standing is :active
    and any line in application.lines {
      line.state is :open
        and is_fully_confirmed(state, line)
        and any link in line.links { state.whakapapa.joins.has_at_an_end(link, person) }
    }
}

// Whether this link may be what has completed a line that they're owed.
spec fn is_owed_by(state: State, id: Text, link: Link) -> Bool {
  counts(state, link) and is_owed_through(state, id, link.child)
}

// A change that makes just one link count can only complete the lines that have it.
pub proof fn completes_only_lines_with(link: Link, before: State, after: State) {
  require identical(after.applications, before.applications), identical(after.sweeps, before.sweeps)
  require every other: Link {
    after.whakapapa.joins.link_of(other) == after.whakapapa.joins.link_of(link)
      or counts(before, other)
      or not counts(after, other)
  }

  claim every id: Text {
    if is_overlooked(after, id) { is_overlooked(before, id) or is_owed_by(after, id, link) }
  }
}

// The same for a change that makes just one person's links count.
pub proof fn completes_only_lines_through(person: Str, before: State, after: State) {
  require identical(after.applications, before.applications), identical(after.sweeps, before.sweeps)
  require every link: Link {
    after.whakapapa.joins.has_at_an_end(link, person)
      or counts(before, link)
      or not counts(after, link)
  }

  claim every id: Text {
    if is_overlooked(after, id) {
      is_overlooked(before, id) or is_owed_through(after, id, person)
    }
  }
}

// Recognizes each open line that's fully confirmed. No line has any bearing on another.
fn recognize(state: State, edit lines: List<Line>, now: Moment) {
  claim lines.size == (old lines).size
  claim every at, was in old lines {
    is_due = was.state is :open and is_fully_confirmed(state, was)
    lines[at] == if is_due { Line { ..was, state: :recognized(now) } } else { was }
  }

  for edit line in lines {
    if line.state is not :open or not line.is_vouched() { continue }
    if line.links.all(link => obstacle(state, link) is none) { line.state = :recognized(now) }
  }
}

// Nothing has changed, except that some lines that were fully confirmed are now recognized.
spec fn only_recognizes(before: State, after: State, now: Moment) -> Bool {
  identical(after, State { ..before, applications: after.applications, sweeps: after.sweeps })
    and every id: Text {
      match (before.applications.row(id), after.applications.row(id)) {
        (some(was), some(new)) => new.standing == was.standing
          and new.decided_by == was.decided_by
          and new.name == was.name
          and new.person == was.person
          and new.lines.size == was.lines.size
          and every at, line in was.lines {
            new.lines[at] == line
              or (line.state is :open
                and is_fully_confirmed(before, line)
                and new.lines[at] == Line { ..line, state: :recognized(now) })
          }
        (was, new) => was is none and new is none
      }
    }
}

fn recognize_each(edit state: State, applicants: [Text], now: Moment) {
  claim only_recognizes(old state, state, now) and identical(state.sweeps, (old state).sweeps)
  claim every id: Text {
    if is_owed(state, id) { is_owed(old state, id) and not applicants.has(id) }
  }

  for applicant in applicants { recognize_applicant(edit state, applicant, now) }
}

// Call one of these four after any change that could complete a line. `State.rules` proves that
// every route does.
pub fn recognize_applicant(edit state: State, applicant: Str, now: Moment) {
  claim only_recognizes(old state, state, now) and identical(state.sweeps, (old state).sweeps)
  claim every id: Text {
    if is_owed(state, id) { is_owed(old state, id) and id != applicant }
  }

  // One fully confirmed line is enough, whatever the others are.
  claim if (old state).applications.row(applicant) is some(was) and was.standing is :active {
    if any line in was.lines { line.state is :open and is_fully_confirmed(old state, line) } {
      state.applications.row(applicant)?.status() == :member
    }
  }

  was = state.application(applicant)
  if was.standing is not :active { return }

  var application = copy was
  recognize(state, edit application.lines, now)
  if application != was { state.applications.put(applicant, application) }
}

pub fn recognize_waiting_on(edit state: State, link: Link, now: Moment) {
  claim only_recognizes(old state, state, now)
  claim every id: Text {
    if is_overlooked(state, id) {
      is_overlooked(old state, id) and not is_owed_by(old state, id, link)
    }
  }

  if obstacle(state, link) is none { recognize_lines_with(edit state, link.child, now) }
}

// Returns everyone who waits on a line with this person, or else more than a batch of them.
fn first_waiting_on(state: State, person: Str) -> List<Text> {
  claim result.size > batch or every id: Text {
    if is_owed_through(state, id, person) { result.has(id) }
  }

  names = state.joins().names_of(person)
  var waiting = List<Text>()
  for at, name in names {
    invariant waiting.size > batch or every done in 0..at {
      every id: Text {
        state.applications.rows_with(it => it.waits_on, names[done]).get(id) is none
          or waiting.has(id)
      }
    }

    waiting += state.applications.all_with_key(it => it.waits_on, name).limit(batch + 1).keys()
  }

  waiting
}

pub fn recognize_lines_with(edit state: State, person: Str, now: Moment) {
  claim only_recognizes(old state, state, now)
  claim every id: Text {
    if is_overlooked(state, id) {
      is_overlooked(old state, id) and not is_owed_through(old state, id, person)
    }
  }

  waiting = first_waiting_on(state, person)
  recognize_each(edit state, waiting.first_items(batch), now)
  if waiting.size > batch { state.sweeps.put(sweep_id, Sweep { after: "", due: now }) }
}

pub fn recognize_all(edit state: State, now: Moment) { sweep_after(edit state, "", now) }

// A link near a founder, or the policy, can have more applicants waiting on it than one change has
// time for. That change takes a batch, and saves a sweep that goes through the rest.
const batch = 100
const sweep_id = "waiting"

pub data Sweep { after: Text, due: Moment }
pub data SweepIndexes { due: store.Due }

pub SweepIndexes is store.Indexes<Text, Sweep> {
  fn add_keys(edit self, _id: Text, sweep: Sweep) { @due.add(sweep.due) }
}

fn sweep_after(edit state: State, after: Str, now: Moment) {
  claim only_recognizes(old state, state, now)
  claim every id: Text {
    if is_overlooked(state, id) { is_owed(old state, id) and id <= after }
  }

  waiting =
    state.applications.all_with_key(it => it.waiting, anyone).after(after).limit(batch).keys()
  prove every id: Text {
    if is_owed(state, id) {
      state.applications.rows_with(it => it.waiting, anyone).get(id) is not none
    }
  }

  prove every id: Text {
    if is_owed(state, id) and id > after and waiting.size < batch { waiting.has(id) }
  }

  prove every id: Text {
    if is_owed(state, id) and id > after and waiting.size == batch {
      waiting.has(id) or id > waiting[batch - 1]
    }
  }

  recognize_each(edit state, waiting, now)

  if waiting.size == batch {
    state.sweeps.put(sweep_id, Sweep { after: waiting[batch - 1], due: now + 1ms })
  } else {
    state.sweeps.remove(sweep_id)
  }
}

fn continue_sweep(edit state: State, edit tx: Tx, _id: Str) {
  claim overlooks_nobody_new(old state, state)

  sweep = state.sweeps.get(sweep_id) else panic("the one sweep is what's due")
  sweep_after(edit state, sweep.after, max(tx.now, sweep.due))
}

pub fn add_sweep(edit router: http.Router<Text>) {
  router.background(() => {
    jobs.when_due(database, state => state.sweeps.times(it => it.due), continue_sweep)
  })
}
