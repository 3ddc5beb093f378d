// The rules on requests for more information, and who may read each secret.
part of rules

// A request is made by one of its line's reviewers. All that can happen to it afterward is that its
// applicant answers it, once.
pub fn requests_are_kept(before: State, after: State, user: Str) -> Bool {
  after.inquiries.all_changes(before.inquiries, ((applicant, at, _), old_row, new_row) => {
    now = new_row else return false
    was = old_row else return now.answer is none and may_ask(before, user, applicant, at, now)
    user == applicant
      and was.answer is none
      and now.question == was.question
      and now.hapu == was.hapu
  })
}

// Elders ask for their own hapū, and the committee for none.
fn may_ask(state: State, user: Str, applicant: Str, at: Int, inquiry: Inquiry) -> Bool {
  line = state.applications.get(applicant)?.lines.get(at) else return false
  user != applicant and match inquiry.hapu {
    some(hapu) => hapu == line.hapu and state.elders.has((user, hapu))
    none => state.committee.has(user)
  }
}

// Each `Secret` that's saved is labelled for those whom it concerns, and nobody else. The name in a
// motion is a copy of one in an application, which `motions_keep_their_person` sees to.
pub fn secrets_are_labelled(before: State, after: State, user: Str) -> Bool {
  names = after.applications.all_changes(before.applications, (applicant, was, new_row) => {
    now = new_row else return true
    was?.name == now.name or now.name.is_for(applicant, none)
  })

  lines = after.tellings.all_changes(before.tellings, ((applicant, at), _, new_row) => {
    telling = new_row else return true
    after.applications.get(applicant)?.lines.get(at) is some(line)
      and telling.is_for(applicant, line.hapu)
  })

  requests = after.inquiries.all_changes(before.inquiries, ((applicant, _, _), was, new_row) => {
    now = new_row else return true
    (was?.question == now.question or now.question.is_for(applicant, now.hapu))
      and (now.answer is not some(answer) or answer.is_for(applicant, now.hapu))
  })

  statements = after.testimony.statements.all_changes(
    before.testimony.statements,
    (key, _, new_row) => {
      statement = new_row else return true
      testified_on(before, after, user, key) is some(offer) and statement.is_for("", offer.hapu)
    },
  )

  reasons = after.motions.all_changes(before.motions, (_, was, new_row) => {
    now = new_row else return true
    was?.reason == now.reason or now.reason.is_for(told_of(now.action), none)
  })

  joined = after.motions.all_changes(before.motions, (_, was, new_row) => {
    some(:same_person(join)) = new_row?.action else return true
    was?.action == new_row?.action or join.written.is_for("", none)
  })

  names and lines and requests and statements and reasons and joined
}

// Only someone who would be rejected or removed may read why.
fn told_of(action: Action) -> Text {
  match action {
    :reject(about) | :remove(about) => about.applicant
    :reopen(_) | :clear(_) | :uphold(_) | :set_aside(_) | :accept_whangai(_) => ""
    :adopt_policy(_) | :same_person(_) => ""
  }
}
