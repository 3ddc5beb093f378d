// The rules on who holds office, how the committee votes, and what only it may adopt.
part of rules

pub fn only_registrar_appoints(before: State, after: State, role: Int) -> Bool {
  is_registrar = role >= registrar_role
  after.hapu.all_changes(before.hapu, (_, _, _) => is_registrar)
    and after.elders.all_changes(before.elders, (_, _, _) => is_registrar)
    and after.committee.all_changes(before.committee, (_, _, _) => is_registrar)
}

pub fn only_majorities_carry(before: State, after: State) -> Bool {
  after.motions.all_changes(before.motions, (_, _, new_row) => {
    new_row is some(motion)
      and (motion.stage is not :carried or has_majority(before, motion.action, motion.votes))
  })
}

// More than half of the whole committee is in favour, and may vote on it.
pub fn has_majority(state: State, action: Action, votes: Map<Text, Bool>) -> Bool {
  sitting = state.committee.all().keys()
  2 * voters_among(state, sitting, action).count(id => votes.get(id) == true) > sitting.size
}

fn voters_among(state: State, sitting: [Text], action: Action) -> List<Text> {
  claim result == sitting.filter(id => not access.is_barred(state, id, action))

  sitting.filter(id => not sits_out(state, action, id))
}

// Whether the action is about an application as this account's person, or a link to their parent,
// or joins them or their parent. The routes ask `access.has_vote`, so don't call that here, or a
// slip in it would pass both.
pub fn sits_out(state: State, action: Action, account: Str) -> Bool {
  claim result == not access.has_vote(state, account, action)
  claim result == access.is_barred(state, account, action)

  match action {
    :reject(about) | :remove(about) | :reopen(about) | :clear(about) =>
      are_one_person(state, account, about.applicant)
    :uphold(at) | :set_aside(at) | :accept_whangai(at) => are_one_person(
      state, account, at.applicant,
    ) or (link_named(state, at) is some(link) and applies_as(state, account, link.child))
    :same_person(join) => applies_as(state, account, join.person)
      or applies_as(state, account, join.same_as)
      or applies_as_child_of(state, account, join.person)
      or applies_as_child_of(state, account, join.same_as)
    :adopt_policy(_) => false
  }
}

fn applies_as_child_of(state: State, account: Str, name: Str) -> Bool {
  claim result == access.is_child_of(state, account, name)

  own = state.applications.get(account) else return false
  parentage = state.whakapapa.children.get(state.joins().person(own.person)) else return false
  any parent, _ in parentage.links { parent.person == state.joins().person(name) }
}

// A motion changes only while it's open, and then only by a committee member's own vote.
pub fn votes_are_own(before: State, after: State, user: Str) -> Bool {
  after.motions.all_changes(before.motions, (_, was, new_row) => {
    now = new_row else return false
    var votes = was?.votes else Map()
    votes[user] = now.votes.get(user) else return false
    before.committee.has(user)
      and not sits_out(before, now.action, user)
      and now.votes == votes
      and (was is none or (was?.stage == :open and was?.action == now.action))
  })
}

// A motion is saved with the person that its application names when it's moved, and with that very
// name and its label. Those never change, and it rejects nobody else.
pub fn motions_keep_their_person(before: State, after: State) -> Bool {
  after.motions.all_changes(before.motions, (_, old_row, new_row) => {
    now = new_row else return true
    application =
      before.applications.get(now.action.applicant() else return now.name == old_row?.name)
    person = application.map(it => before.joins().person(it.person))
    is_kept = match old_row {
      some(was) => now.person == was.person and now.name == was.name
      none => now.person == person and now.name == application?.name
    }

    is_rejection = now.action is :reject(_) and now.stage is :carried
    is_kept
      and (not is_rejection
        or (now.person is some(named) and before.joins().person(named) == person))
  })
}

pub fn only_motions_set_policy(before: State, after: State) -> Bool {
  is_adopted =
    after.adopted is some(new) and enacted(before, after, new.motion) == :adopt_policy(new.policy)
  after.adopted == before.adopted or is_adopted
}

// A whāngai is accepted only by a motion that names that very link, and then stays accepted.
pub fn only_motions_accept(before: State, after: State) -> Bool {
  after.accepted.all_changes(before.accepted, ((child, parent), _, new_row) => {
    new_row is some(new)
      and enacted(before, after, new.motion) is some(:accept_whangai(at))
      and link_named(before, at) == Link { child, parent, relation: :whangai }
  })
}
