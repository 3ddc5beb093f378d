// The runs of steps on which the server has to agree with the model.
import server/scenarios
import ../main { with_server }
import ./model { Closing, Finding, Ruling }
import ./trial { Applicant, Business, Family, NewName, Pair, Post, Step, Trial, expect_agreement }

// The server is checked after each step, so a long run covers the shorter ones too.
type Steps = List<Step> where 20 <= it.size <= 30

test "the server agrees with the model" (steps: Steps) with scenarios {
  set_time_limit(120s)
  expect_agreement(steps)
}

// Every round's line is offered first. Then each has a few steps, and puts a join to the vote.
type Few = List<Step> where 3 <= it.size <= 5
data Round { line: (Applicant, Family), is_approved: Bool, steps: Few, pair: Pair }

type Rounds = List<Round> where 3 <= it.size <= 4

fn Round.opening(self) -> List<Step> {
  (who, family) = @line
  first: Step = if @is_approved {
    :offer_and_approve(who, family)
  } else {
    :offer_only(who, family)
  }

  [first, :vouch_for(:rangi, 0)]
}

test "the server agrees with the model when joins are common" (rounds: Rounds) with scenarios {
  set_time_limit(120s)
  var steps = rounds.flat_map(round => round.opening())
  for round in rounds {
    steps += round.steps
    steps.push(:pass(:join(round.pair)))
  }

  expect_agreement(steps)
}

// Bo applies as Ana, so each vouch that's taken back may free a double, or bring on a hold.
test "the server agrees with the model when vouches are often taken back" (rounds: Rounds)
    with scenarios {
  set_time_limit(120s)
  var steps: List<Step> = [:rename(:bo, :ana)]
  for round in rounds {
    steps += round.opening() + round.steps
    steps.push(:take_back(:rangi, 0))
  }

  expect_agreement(steps)
}

// Between a motion and its second vote, Bo takes these names, and the committee may join two.
data Renaming { business: Business, names: List<NewName>, pair: Pair? } where names.size <= 2
type Renamings = List<Renaming> where 2 <= it.size <= 3

test "the server agrees with the model when an applicant's name changes under open motions" (
  renamings: Renamings,
) with scenarios {
  set_time_limit(120s)
  var steps: List<Step> = [:appoint_or_dismiss(:applicant_seat)]
  for round in renamings {
    steps += [:offer_only(:bo, :direct), :withdraw(0)]
    steps += [:propose(:tama, round.business), :propose(:tama, :decide(:bo, :reject))]
    steps += round.names.map(name => Step.rename(:bo, name))
    if round.pair is some(pair) { steps.push(:pass(:join(pair))) }
    for back in 0..3 { steps.push(:vote_on(:wiki, back, true)) }
    steps.push(:pass(:decide(:bo, :reopen)))
  }

  expect_agreement(steps)
}

type Change = toggle(Post) | rename(NewName) | join(Pair)
type Changes = List<Change> where 3 <= it.size <= 6

// Bo's lines are vouched for, and then Rangi leaves Ana as the only elder of Kererū.
test "the server agrees with the model as elders come and go, and change their names" (
  family: Family,
  changes: Changes,
) with scenarios {
  set_time_limit(120s)
  steps: List<Step> = [
    :offer_only(:bo, :by_hinewai),
    :vouch_for(:moana, 0),
    :offer_only(:bo, family),
    :vouch_for(:rangi, 0),
    :appoint_or_dismiss(:kereru_elder),
  ]

  expect_agreement(
    steps + changes.map(change => match change {
      :toggle(post) => Step.appoint_or_dismiss(post)
      :rename(name) => Step.rename(:ana, name)
      :join(pair) => Step.pass(:join(pair))
    })
  )
}

const leftovers: List<Business> = [
  :decide(:ana, :reject),
  :decide(:ana, :clear),
  :decide(:bo, :reopen),
  :rule_on(0, 1, :uphold),
  :rule_on(0, 1, :set_aside),
  :rule_on(1, 1, :uphold),
  :rule_on(1, 1, :set_aside),
  :join(:spellings),
  :join(:nickname),
  :join(:founders),
]

type Verdict = carried | defeated
type Picks = List<(u8, Verdict)> where 1 <= it.size <= 4

// Bo is rejected as Ana, so Ana is held, and their lines conflict. All the leftovers are moved, and
// get their second votes only after the committee has decided a few of them on later motions.
fn expect_agreement_on_leftovers(picks: Picks, first: u8) {
  with_server(() => {
    var trial = Trial.start()
    for step in [
      Step.appoint_or_dismiss(:applicant_seat),
      :rename(:bo, :ana),
      :offer_only(:bo, :mere_first),
      :vouch_for(:rangi, 0),
      :offer_only(:ana, :mary_first),
      :judge(:rangi, 0, 1, :confirm),
      :pass(:decide(:bo, :reject)),
    ] {
      trial.take_step(step)
    }

    earlier = trial.motions.size
    for business in leftovers { expect trial.move(:tama, business) }
    for (pick, verdict) in picks {
      if trial.move(:tama, leftovers[Int(pick) % leftovers.size]) {
        trial.vote(:wiki, trial.motions.size - 1, verdict is :carried)
      }
    }

    for at in 0..leftovers.size {
      trial.vote(:wiki, earlier + (Int(first) + at) % leftovers.size, true)
    }

    trial.check_applicants()
    trial.check_committee_lists()
    trial.check_lines()
  })
}

test "the server agrees with the model when many motions are left open" (picks: Picks, first: u8)
    with scenarios {
  set_time_limit(120s)
  expect_agreement_on_leftovers(picks, first)
}

test "the server agrees with the model on what each decision does to the motions left open"
    with scenarios {
  expect_agreement_on_leftovers([(u8(each(0..leftovers.size)), each(Verdict.all))], 0)
}

// Generated steps seldom line up like these.
test "the server agrees with the model on a change of name, a dismissal and a double"
    with scenarios {
  expect_agreement([
    :offer_and_approve(:bo, :adopted),
    :rename(:bo, :ana),
    :withdraw(0),
    :rename(:bo, :ana),
    :offer_and_approve(:bo, :by_hinewai),
    :offer_and_approve(:ana, :adopted),
    :propose(:wiki, :decide(:bo, :remove)),
    :appoint_or_dismiss(:second_seat),
    :vote_on(:tama, 0, true),
    :vote_on(:ana, 0, true),
    :appoint_or_dismiss(:second_seat),
    :pass(:decide(:bo, :remove)),
    :vouch_for(:ana, 0),
    :vouch_for(:rangi, 0),
    :pass(:decide(:ana, :clear)),
    :vouch_for(:rangi, 0),
    :pass(:decide(:bo, :reopen)),
    :pass(:adopt(:does_not_count)),
    :pass(:adopt(:case_by_case)),
    :pass(:rule_on(0, 1, :set_aside)),
    :pass(:rule_on(0, 1, :accept_whangai)),
    :pass(:rule_on(0, 1, :uphold)),
    :pass(:rule_on(0, 0, :uphold)),
    :appoint_or_dismiss(:kereru_elder),
  ])
}

test "the server agrees with the model on a conflict, a tie and a lapse" with scenarios {
  expect_agreement([
    :offer_and_approve(:ana, :huia_first),
    :offer_only(:bo, :mere_first),
    :offer_and_approve(:bo, :both_hapu),
    :judge(:ana, 1, 1, :confirm),
    :judge(:ana, 1, 2, :confirm),
    :vouch_for(:ana, 1),
    :propose(:tama, :decide(:ana, :remove)),
    :vote_on(:ana, 0, false),
    :vote_on(:wiki, 0, false),
    :propose(:wiki, :decide(:bo, :reject)),
    :pass(:rule_on(1, 1, :uphold)),
    :pass(:rule_on(2, 1, :set_aside)),
    :pass(:rule_on(1, 1, :uphold)),
    :pass(:rule_on(1, 0, :uphold)),
    :pass(:rule_on(1, 2, :uphold)),
    :propose(:wiki, :decide(:bo, :remove)),
    :pass(:decide(:bo, :remove)),
    :vote_on(:tama, 1, true),
  ])
}

// Ana is an elder, and sits on the committee. She applies as herself, as Bo, or as Bo's ancestor.
test "the server agrees with the model on all that someone might judge in another's line"
    with scenarios {
  (name, family) = (each(NewName.all), each(Family.adopted, :huia_first))
  var steps: List<Step> = [
    :rename(:ana, name),
    :pass(:adopt(:case_by_case)),
    :offer_only(:bo, family),
  ]
  for link in 0..3 {
    for finding in Finding.all { steps.push(:judge(:ana, 0, link, finding)) }
  }

  steps.push(:vouch_for(:ana, 0))
  var agenda: List<Business> = Closing.all.map(closing => Business.decide(:bo, closing))
  for link in 0..3 {
    for ruling in Ruling.all { agenda.push(:rule_on(0, link, ruling)) }
  }

  for business in agenda {
    steps += [:propose(:ana, business), :propose(:tama, business), :vote_on(:ana, 0, false)]
  }

  expect_agreement(steps)
}
