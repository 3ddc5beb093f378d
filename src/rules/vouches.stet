// The rules on giving a vouch, and taking it back.
part of rules

// A line's links never change, and only another person who is an elder of its hapū vouches for it.
pub fn only_elders_vouch(before: State, after: State, user: Str) -> Bool {
  after.applications.all_changes(before.applications, (applicant, was, new_row) => {
    now = new_row else return true
    every at, line in now.lines {
      if was?.lines.get(at) is some(old_line) {
        is_elder =
          not are_one_person(before, user, applicant) and before.elders.has((user, line.hapu))
        old_line.hapu == line.hapu
          and old_line.links == line.links
          and (old_line.vouched_by == line.vouched_by or is_elder)
      } else {
        user == applicant and not line.is_vouched()
      }
    }
  })
}

// A vouch is saved under the name of the elder who gives it, and only they take it back.
pub fn vouches_are_own(before: State, after: State, user: Str) -> Bool {
  claim if changes_no_vouch(before, after) { result }
  claim every hapu: Text {
    if before.elders.row((user, hapu)) is some(seat)
        and only_adds_vouches(before, after, hapu, seat.name) {
      result
    }
  }

  after.applications.all_changes(before.applications, (_, old_row, new_row) => {
    now = new_row else return true
    old_lines = old_row?.lines else []
    old_lines.size <= now.lines.size and every at, line in now.lines {
      is_own_change(before, user, old_lines.get(at)?.vouched_by, line)
    }
  })
}

// Whether the line's vouch is as it `was`, or the user has given or taken back their own.
fn is_own_change(state: State, user: Str, was: Text?, line: Line) -> Bool {
  if line.vouched_by == was { return true }
  seat = state.elders.get((user, line.hapu)) else return false
  (was is none and line.vouched_by == seat.name) or (was == seat.name and line.vouched_by is none)
}

// A change that takes a vouch back touches no link, testimony, request or answer.
pub fn taking_back_loses_nothing(before: State, after: State) -> Bool {
  claim if changes_no_vouch(before, after) { result }
  claim if takes_back_no_vouch(before, after) { result }

  keeps_vouches = after.applications.all_changes(before.applications, (_, old_row, new_row) => {
    now = new_row else return true
    was = old_row else return true
    every at, line in was.lines {
      line.vouched_by is none or now.lines.get(at)?.vouched_by is not none
    }
  })

  keeps_vouches
    or (after.whakapapa.children.all_changes(before.whakapapa.children, (_, _, _) => false)
      and after.joins().names.all_changes(before.joins().names, (_, _, _) => false)
      and after.testimony.statements.all_changes(before.testimony.statements, (_, _, _) => false)
      and after.inquiries.all_changes(before.inquiries, (_, _, _) => false))
}

pub spec fn changes_no_vouch(before: State, after: State) -> Bool {
  every id: Text {
    if after.applications.row(id) is some(now) {
      before.applications.row(id) is some(was)
        and now.lines.size == was.lines.size
        and every at, line in now.lines { line.vouched_by == was.lines[at].vouched_by }
    }
  }
}

// Whether every vouch is as it was, except that this hapū's lines may have gained this elder's.
pub spec fn only_adds_vouches(before: State, after: State, hapu: Text, elder: Text) -> Bool {
  every id: Text {
    if after.applications.row(id) is some(now) {
      before.applications.row(id) is some(was)
        and now.lines.size == was.lines.size
        and every at, line in now.lines {
          line.vouched_by == was.lines[at].vouched_by
            or (was.lines[at].vouched_by is none and line.hapu == hapu and line.vouched_by == elder)
        }
    }
  }
}

pub spec fn takes_back_no_vouch(before: State, after: State) -> Bool {
  every id: Text {
    if before.applications.row(id) is some(was) and after.applications.row(id) is some(now) {
      now.lines.size == was.lines.size and every at, line in was.lines {
        line.vouched_by is none or now.lines[at].vouched_by is not none
      }
    }
  }
}
