// Whether the committee can take an action, as things stand.
import error
import ./application { Application, Status }
import ./descent { Link }
import ./holds
import ./motion { Action, LinkAt }
import ./state { double_refusal, State }

// Fails if it can't. That's asked when it's moved, and again when it has the votes.
pub fn check_action(state: State, action: Action) {
  match action {
    :reject(about) => require_status(state, about.applicant, [:pending])
    :remove(about) => require_status(state, about.applicant, [:member])
    :reopen(about) => {
      require_status(state, about.applicant, [:rejected, :removed])
      reopened = Application { ..state.application(about.applicant), standing: :active }
      if state.has_double(about.applicant, reopened) { fail double_refusal() }
    }
    :clear(about) => {
      application = error.found(state.applications.get(about.applicant))
      if not holds.is_held(state, about.applicant, application) {
        fail error.conflict("that application isn't held", code: "not_held")
      }
    }
    :uphold(at) => {
      link = find_written_link(state, at)
      if state.whakapapa.leads_up(link.parent, link.child, :confirmed) { fail own_ancestor() }
    }
    :set_aside(at) => _ = find_written_link(state, at)
    :accept_whangai(at) => {
      if find_written_link(state, at).relation is not :whangai {
        fail error.conflict("that link is by birth", code: "not_whangai")
      }

      if state.adopted?.policy.whangai != :case_by_case {
        fail error.conflict("the policy doesn't leave this to the committee", code: "policy")
      }
    }
    :adopt_policy(_) => {}
    :same_person(join) => check_join(state, join.person, join.same_as)
  }
}

fn require_status(state: State, applicant: Str, allowed: [Status]) {
  if not allowed.has(error.found(state.applications.get(applicant)).status()) {
    fail error.conflict("that doesn't apply to this application now", code: "wrong_status")
  }
}

pub fn find_written_link(state: State, at: LinkAt) -> Link { error.found(state.written_link(at)) }

fn check_join(state: State, name: Str, other: Str) {
  claim if succeeds { state.whakapapa.are_apart(name, other) }

  if state.joins().are_one(name, other) {
    fail error.conflict("they're one person already", code: "already_same")
  }

  if state.whakapapa.leads_up(name, other, :not_set_aside)
      or state.whakapapa.leads_up(other, name, :not_set_aside)
      or share_recognized_line(state, name, other) {
    fail own_ancestor()
  }

  if [name, other].all(person => not state.applicants(it => it.known_as, person).is_empty()) {
    fail error.conflict("an account has been vouched for as each of them", code: "duplicate")
  }
}

// A member keeps a line even once its links are set aside.
fn share_recognized_line(state: State, name: Str, other: Str) -> Bool {
  both = state.joins().people([name, other])
  members = Set.of(state.applicants(it => it.member_by, name))
  state.applicants(it => it.member_by, other).any(member => {
    members.has(member) and state.application(member).lines.any(line => {
      line.state is :recognized(_) and state.joins().people(line.people()).has_all(both)
    })
  })
}

fn own_ancestor() -> error.Error {
  error.conflict("that would make someone their own ancestor", code: "own_ancestor")
}
