// The rules on who becomes a member, and who stops being one.
part of rules

// No application is deleted. None is closed or reopened, or loses an affiliation, except by a
// motion that says so. Short of that, a recognized line changes only by losing its vouch.
pub fn only_motions_remove(before: State, after: State) -> Bool {
  after.applications.all_changes(before.applications, (applicant, old_row, new_row) => {
    now = new_row else return false
    was = old_row else return now.standing is :active
    (now.standing == was.standing and keeps_affiliations(was, now))
      or is_decided(before, after, applicant, now)
  })
}

fn keeps_affiliations(was: Application, now: Application) -> Bool {
  was.lines.size <= now.lines.size and every at, line in was.lines {
    line.state is not :recognized(_)
      or now.lines[at] == line
      or (now.lines[at] == Line { ..line, vouched_by: none, state: :open }
        and now.lines.any(other => other.hapu == line.hapu and other.state is :recognized(_)))
  }
}

fn is_decided(before: State, after: State, applicant: Str, now: Application) -> Bool {
  id = now.decided_by else return false
  match (now.standing, enacted(before, after, id) else return false) {
    (:rejected, :reject(about)) | (:removed, :remove(about)) | (:active, :reopen(about)) =>
      about.applicant == applicant
    else => false
  }
}

pub fn only_confirmed_lines_count(before: State, after: State) -> Bool {
  claim if recognition.is_earned(before, after) { result }

  after.applications.all_changes(before.applications, (_, was, new_row) => {
    now = new_row else return true
    every at, line in now.lines {
      line.state is not :recognized(_) or was?.lines.get(at) == line or is_confirmed(after, line)
    }
  })
}

fn is_confirmed(state: State, line: Line) -> Bool {
  claim result == recognition.is_fully_confirmed(state, line)

  // The links near a founder are shared, and so the likeliest to be confirmed. Try those last.
  line.is_vouched()
    and line.links.find_last_where(link => recognition.obstacle(state, link) is not none) is none
}

// Nobody is left with a fully confirmed line that isn't recognized, unless a sweep will reach them.
// There's a part for each thing that `recognition.counts` reads, for the lines, and for the sweep.
pub fn nobody_is_overlooked(before: State, after: State) -> Bool {
  by_line = after.applications.all_changes(before.applications, (applicant, _, new_row) => {
    now = new_row else return true
    not is_owed(after, now) or (swept_through(after) is some(last) and applicant > last)
  })

  by_link = after.whakapapa.children.all_changes(before.whakapapa.children, (child, _, new_row) => {
    now = new_row else return true
    is_newly_counted = now.links.any((parent, _) => {
      link = parent.link_to(child)
      recognition.obstacle(after, link) is none and recognition.obstacle(before, link) is not none
    })

    not is_newly_counted or has_judged_those_under(after, child)
  })

  by_acceptance = after.accepted.all_changes(before.accepted, ((child, parent), _, _) => {
    recognition.obstacle(after, Link { child, parent, relation: :whangai }) is not none
      or has_judged_those_under(after, child)
  })

  by_join = just_enacted(before, after) is not some(:same_person(join))
    or has_judged_those_under(after, join.person)
  by_policy = after.adopted == before.adopted or has_judged_those_after(after, "")
  by_sweep = swept_through(before) is not some(first) or has_judged_those_after(after, first)
  by_line and by_link and by_acceptance and by_join and by_policy and by_sweep
}

// Whether the applicant has a fully confirmed line that isn't recognized yet.
fn is_owed(state: State, application: Application) -> Bool {
  application.standing is :active
    and application.lines.any(line => line.state is :open and is_confirmed(state, line))
}

// A sweep will judge every waiting applicant whose id is after this. It's none if there's no sweep.
fn swept_through(state: State) -> Text? {
  state.sweeps.all().values().map(sweep => sweep.after).min()
}

// Whether nobody who waits on a line with this person is owed one, unless a sweep will reach them.
fn has_judged_those_under(state: State, person: Str) -> Bool {
  state.joins().names_of(person).all(name => {
    var waiting = state.applications.all_with_key(it => it.waits_on, name)
    if swept_through(state) is some(last) { waiting = waiting.through(last) }
    waiting.values().all(application => not is_owed(state, application))
  })
}

// The same for everyone who is waiting, and whose id is after `first`.
fn has_judged_those_after(state: State, first: Str) -> Bool {
  var waiting = state.applications.all_with_key(it => it.waiting, anyone).after(first)
  if swept_through(state) is some(last) { waiting = waiting.through(last) }
  waiting.values().all(application => not is_owed(state, application))
}
