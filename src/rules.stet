// What every change to the stored data is checked for, whichever route made it. `State.rules` names
// each rule, in the order of these parts, and this file has what they share. The rules count votes
// and read motions for themselves, and not by the routes' helpers, so that one slip can't pass
// both.
part rules/membership, rules/motions, rules/applications, rules/vouches
part rules/holds, rules/joins, rules/links, rules/privacy

import ./access
import ./application { anyone, Application, Line }
import ./descent { Link }
import ./effects
import ./holds
import ./inquiry { Inquiry }
import ./motion { About, Action, LinkAt, Motion }
import ./parentage { RecordedLink, Parent, Source, Status }
import ./recognition
import ./state { registrar_role, State }
import ./whakapapa { parent_in }

// Returns the action of a motion that this change has carried.
fn enacted(before: State, after: State, id: Str) -> Action? {
  motion = try after.motions.get(id)
  if motion.stage is :carried and before.motions.get(id)?.stage != :carried {
    motion.action
  } else {
    none
  }
}

fn just_enacted(before: State, after: State) -> Action? {
  enacted(before, after, try after.last_carried)
}

fn has_joined(before: State, after: State) -> Bool {
  just_enacted(before, after) is some(:same_person(_))
}

// Whether this is a name of the person whom the account's application names.
fn applies_as(state: State, account: Str, name: Str) -> Bool {
  claim result == (access.applying_as(state, account) == state.joins().person(name))

  state.applications.read(account, own => state.joins().are_one(own.person, name)) else false
}

fn are_one_person(state: State, account: Str, other: Str) -> Bool {
  account == other
    or (state.applications.read(other, application => copy application.person) is some(person)
      and applies_as(state, account, person))
}

// A link as one line offers it. `stands` is false if the line is withdrawn, or its application is
// closed.
data Offer { link: Link, applicant: Text, hapu: Text, stands: Bool }

fn offer_at(state: State, source: Source) -> Offer? {
  claim if state.applications.row(source.applicant) is some(application)
      and application.lines.get(source.line) is some(line)
      and line.links.get(source.link) is some(link) {
    stands = application.standing is :active and line.state is not :withdrawn
    result == Offer { link, applicant: source.applicant, hapu: line.hapu, stands }
  } else {
    result is none
  }

  try state.applications.read(source.applicant, application => {
    line = try application.lines.get(source.line)
    stands = application.standing is :active and line.state is not :withdrawn
    link = try line.links.get(source.link)
    some(Offer { link, applicant: source.applicant, hapu: line.hapu, stands })
  })
}

fn link_named(state: State, at: LinkAt) -> Link? {
  claim result == state.link_at(at)

  offer_at(state, Source { applicant: at.applicant, line: at.line - 1, link: at.link - 1 })?.link
}
