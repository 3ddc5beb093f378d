// What every change to the stored data is checked for, whichever route made it. `State.rules` names
// each of these. They count votes and read motions for themselves, and not by the routes' helpers.
import ./application { Application, Line }
import ./motion { About, Action, Motion }
import ./recognition
import ./state { State }

// Returns the action of a motion that this change has carried.
fn enacted(before: State, after: State, id: Str) -> Action? {
  motion = try after.motions.get(id)
  if motion.stage is :carried and before.motions.get(id)?.stage != :carried {
    motion.action
  } else {
    none
  }
}

fn is_decided(before: State, after: State, applicant: Str, now: Application) -> Bool {
  id = now.decided_by else return false
  match (now.standing, enacted(before, after, id) else return false) {
    (:rejected, :reject(about)) | (:removed, :remove(about)) | (:active, :reopen(about)) =>
      about.applicant == applicant
    else => false
  }
}

fn keeps_affiliations(was: Application, now: Application) -> Bool {
  was.lines.size <= now.lines.size
    and every at, line in was.lines { line.state is not :recognized(_) or now.lines[at] == line }
}

// No application is deleted. None is closed or reopened, or loses a recognized line, except by a
// motion that says so.
pub fn only_motions_remove(before: State, after: State) -> Bool {
  after.applications.all_changes(before.applications, (applicant, old_row, new_row) => {
    now = new_row else return false
    was = old_row else return now.standing is :active
    (now.standing == was.standing and keeps_affiliations(was, now))
      or is_decided(before, after, applicant, now)
  })
}

// Whether the action is about this account's own application. The routes ask `Action.applicant`, so
// don't call that here, or a slip in it would pass both.
fn is_about(action: Action, account: Str) -> Bool {
  claim result == (action.applicant() == account)

  match action {
    :reject(about) => about.applicant == account
    :remove(about) => about.applicant == account
    :reopen(about) => about.applicant == account
    :uphold(at) => at.applicant == account
    :set_aside(at) => at.applicant == account
    :accept_whangai(at) => at.applicant == account
    :adopt_policy(_) => false
  }
}

fn has_majority(state: State, motion: Motion) -> Bool {
  voters = state.committee.all().keys().filter(id => not is_about(motion.action, id))
  2 * voters.count(id => motion.votes.get(id) == true) > voters.size
}

pub fn only_majorities_carry(before: State, after: State) -> Bool {
  after.motions.all_changes(before.motions, (_, _, new_row) => {
    new_row is some(motion) and (motion.stage is not :carried or has_majority(before, motion))
  })
}

// A motion changes only while it's open, and then only by a committee member's own vote.
pub fn votes_are_own(before: State, after: State, user: Str) -> Bool {
  after.motions.all_changes(before.motions, (_, was, new_row) => {
    now = new_row else return false
    var votes = was?.votes else Map()
    votes[user] = now.votes.get(user) else return false
    before.committee.has(user)
      and not is_about(now.action, user)
      and now.votes == votes
      and (was is none or (was?.stage == :open and was?.action == now.action))
  })
}

pub fn only_motions_set_policy(before: State, after: State) -> Bool {
  is_adopted =
    after.adopted is some(new) and enacted(before, after, new.motion) == :adopt_policy(new.policy)
  (after.adopted == before.adopted or is_adopted)
    and after.accepted.all_changes(before.accepted, (_, _, new_row) => {
      new_row is some(new) and enacted(before, after, new.motion) is some(:accept_whangai(_))
    })
}

fn is_confirmed(state: State, line: Line) -> Bool {
  claim result == recognition.is_fully_confirmed(state, line)

  line.is_vouched() and line.links.all(link => recognition.obstacle(state, link) is none)
}

pub fn only_confirmed_lines_count(before: State, after: State) -> Bool {
  after.applications.all_changes(before.applications, (_, was, new_row) => {
    now = new_row else return true
    every at, line in now.lines {
      line.state is not :recognized(_) or was?.lines.get(at) == line or is_confirmed(after, line)
    }
  })
}

// A line's links never change, and only another person who is an elder of its hapū vouches for it.
pub fn only_elders_vouch(before: State, after: State, user: Str) -> Bool {
  after.applications.all_changes(before.applications, (applicant, was, new_row) => {
    now = new_row else return true
    every at, line in now.lines {
      if was?.lines.get(at) is some(old_line) {
        is_elder = user != applicant and before.elders.has((user, line.hapu))
        old_line.hapu == line.hapu
          and old_line.links == line.links
          and (old_line.vouched_by == line.vouched_by or is_elder)
      } else {
        user == applicant and not line.is_vouched()
      }
    }
  })
}

// Elders and the committee add to the record, and nothing is taken out of it.
pub fn accounts_are_kept(before: State, after: State, user: Str) -> Bool {
  is_reviewer = before.committee.has(user) or before.elders.count_under(user) > 0
  after.whakapapa.children.all_changes(before.whakapapa.children, (_, old_row, new_row) => {
    now = new_row else return false
    was = old_row else return is_reviewer
    is_reviewer and was.accounts.all((parent, _) => now.accounts.has(parent))
  })
}
