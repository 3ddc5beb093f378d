// The rules on what an applicant says of themselves.
part of rules

pub fn tellings_are_kept(before: State, after: State, user: Str) -> Bool {
  after.tellings.all_changes(before.tellings, ((applicant, _), was, _) => {
    was is none and applicant == user
  })
}

// Withdrawing someone's lines would reject them in all but name, so only they may. Only they change
// their name too, and they don't become another person while a line stands.
pub fn applications_are_own(before: State, after: State, user: Str) -> Bool {
  after.applications.all_changes(before.applications, (applicant, old_row, new_row) => {
    is_own = user == applicant
    now = new_row else return true
    was = old_row else return is_own
    (now.name == was.name or is_own)
      and (now.person == was.person or (is_own and was.lines.all(line => line.state is :withdrawn)))
      and every at, line in was.lines {
        is_withdrawn = now.lines.get(at)?.state == :withdrawn
        if line.state is :withdrawn { is_withdrawn } else { is_own or not is_withdrawn }
      }
  })
}

// A new line runs from parent to child down to its applicant, and has nobody in it twice.
pub fn lines_have_no_loop(before: State, after: State) -> Bool {
  after.applications.all_changes(before.applications, (_, was, new_row) => {
    now = new_row else return true
    every at, line in now.lines {
      was?.lines.get(at) is not none or runs_down_to(line.links, now.person)
    }
  })
}

fn runs_down_to(links: [Link], person: Str) -> Bool {
  people = links.map(link => link.parent) + ["{person}"]
  Set.of(people).size == people.size and every at, link in links { link.child == people[at + 1] }
}
