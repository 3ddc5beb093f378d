import ./access { Secret }
import ./application { Application, Line }
import ./descent { Relation }
import ./motion { About, Join, Stage, TwoNames }
import ./people { Person }
import ./policy { Policy }
import ./sitting { apply, carry, epoch, motion_to, move, second, with_committee }

type Voter = tama | wiki | pita

// A vote is on the motion at this position, which wraps around.
type Step = move(Voter) | vote_on(Voter, u8)

// Ana is waiting, and the committee is every Voter.
fn ana_waiting() -> State {
  var state = with_committee(Voter.all.map(it => it.name))
  apply(edit state, "ana", "ana")
  state
}

// Moves to reject Ana, or to reopen her application if it's closed.
fn move_to_reverse(edit state: State, id: Str, mover: Voter) {
  about = About { applicant: "ana" }
  is_active = state.application("ana").standing is :active
  action: Action = if is_active { :reject(about) } else { :reopen(about) }
  move(edit state, id, action, mover: mover.name)
}

test "a standing changes just when a majority has backed a motion made since it last changed" (
  steps: List<Step>,
) {
  // `backers` has only the motions that were made since then.
  var state = ana_waiting(), moved = 0, backers = Map<Int, Set<Text>>()
  for step in steps {
    was = copy state.application("ana").standing
    match step {
      :move(voter) => {
        move_to_reverse(edit state, "{moved}", voter)
        backers.get_or_insert(moved, Set()).add(voter.name)
        moved += 1
      }
      :vote_on(voter, position) => {
        if moved == 0 { continue }
        at = Int(position) % moved
        if state.motion("{at}").stage is not :open { continue }
        _ = sitting.vote(edit state, "{at}", voter.name, true)
        if edit backers.get(at) is some(names) { names.add(voter.name) }
      }
    }

    is_decided = backers.any((_, names) => names.size >= 2)
    expect (state.application("ana").standing != was) == is_decided
    if is_decided { backers = Map() }
  }
}

// `rivals` names the other accounts that each conflicts with.
table Told | parent: Str | relation: Relation | child: Str | rivals: Str {
  mere     | "mere"      | :mother            | "kahu"     | "huia raised"
  huia     | "huia"      | :mother            | "kahu"     | "mere"
  raised   | "mere"      | :whangai           | "kahu"     | "mere"
  father   | "hemi"      | :father            | "kahu"     | ""
  cousin   | "huia"      | :mother            | "rewi"     | ""
}

// Each of these offers every account, in a line of its own.
type Cousin = hone | bo

type Business = uphold(Told, Cousin) | set_aside(Told, Cousin) | adopt

// Tama moves a motion, or Wiki gives one its second vote. That counts back among those still open.
type Turn = move(Business) | second(u8)

fn sitting_on_links() -> State {
  var state = ana_waiting()
  lines = Told.all.map(it => Line {
    hapu: "kereru",
    links: [Link { child: it.child, parent: it.parent, relation: it.relation }],
  })

  for cousin in Cousin.all {
    name = Secret(Person { name: "A cousin" })
    state.applications.put(cousin.name, Application { person: cousin.name, name, lines })
  }

  state
}

fn Told.offered_by(self, cousin: Cousin) -> LinkAt {
  LinkAt { applicant: cousin.name, line: Int(self) + 1, link: 1 }
}

fn Business.action(self) -> Action {
  match self {
    :uphold(told, cousin) => :uphold(told.offered_by(cousin))
    :set_aside(told, cousin) => :set_aside(told.offered_by(cousin))
    :adopt => :adopt_policy(Policy { whangai: :counts, wording: "tikanga" })
  }
}

fn Business.lapses_after(self, carried: Business) -> Bool {
  match (self, carried) {
    (:uphold(told, _) | :set_aside(told, _), :uphold(ruled, _)) =>
      ruled == told or told.rivals.contains(ruled.name)
    (:uphold(told, _) | :set_aside(told, _), :set_aside(ruled, _)) => ruled == told
    else => self is :adopt and carried is :adopt
  }
}

// Each turn comes with the time in hours, so the clock may stand still or go back.
test "a ruling or a policy lapses just when its question was decided after it was moved" (
  turns: List<(Turn, u8)>,
) {
  var state = sitting_on_links(), open = List<(Text, Business)>(), stale = Set<Text>()
  for number, (turn, hours) in turns {
    now = epoch + 1h * hours
    match turn {
      :move(business) => {
        move(edit state, "{number}", business.action(), now)
        open.push(("{number}", business))
      }
      :second(back) => {
        if open.is_empty() { continue }
        (id, business) = open.remove(open.size - 1 - Int(back) % open.size)
        expect second(edit state, id, now) == if stale.has(id) { :lapsed } else { :carried }
        if stale.has(id) { continue }
        for (other_id, other) in open {
          if other.lapses_after(business) { stale.add(other_id) }
        }
      }
    }
  }
}

test "a motion that an earlier release saved lapses just if its question has been decided since" {
  business = each(Business.adopt, :set_aside(:mere, :hone))
  (hours, is_decided_again) = (each(0..3), each(false, true))
  var state = sitting_on_links()
  votes: Map<Text, Bool> = Map.of_pairs([("tama", true)])
  state.motions.put("leftover", Motion { ..motion_to(business.action(), epoch + 1h), votes })
  decided_at = epoch + 1h * hours
  state.motions.put("decided", Motion {
    ..motion_to(business.action()),
    stage: :carried,
    decided_at,
  })

  if is_decided_again { carry(edit state, business.action()) }

  expect second(edit state, "leftover", epoch + 3h)
    == if hours == 0 and not is_decided_again { :carried } else { :lapsed }
}

fn joining(person: Str, same_as: Str) -> Action {
  someone = Person { name: "Someone" }
  :same_person(Join {
    person,
    same_as,
    written: Secret(TwoNames { person: someone, same_as: someone }),
  })
}

const ana = About { applicant: "ana" }
const double = About { applicant: "double" }

test "a motion to reject that an earlier release saved lapses, since it may be about anyone" {
  var state = ana_waiting()
  votes: Map<Text, Bool> = Map.of_pairs([("tama", true)])
  number: Int? = each(none, 1)
  state.motions.put("leftover", Motion { ..motion_to(:reject(ana)), votes, number })
  expect second(edit state, "leftover") == :lapsed
  carry(edit state, :reject(ana))
}

test "a motion to reject goes on if the applicant takes a name that's joined to hers" {
  var state = ana_waiting()
  move(edit state, "leftover", :reject(ana))
  apply(edit state, "ana", "anna")
  (person, same_as) = each(("ana", "anna"), ("anna", "ana"))
  carry(edit state, joining(person, same_as))
  expect second(edit state, "leftover") == :carried
}

test "a motion to reopen goes by whom another account named when it was rejected" {
  (then, now) = (each("ana", "bo"), each("ana", "bo"))
  var state = ana_waiting()
  carry(edit state, :reject(ana))
  move(edit state, "leftover", :reopen(ana))
  apply(edit state, "double", then)
  carry(edit state, :reject(double))
  carry(edit state, :reopen(double))
  apply(edit state, "double", now)

  expect second(edit state, "leftover") == if then == "ana" { :lapsed } else { :carried }
}

test "a motion to reopen lapses after a rejection from before there were holds" {
  (hours, person) = (each(0..3), each("ana", "bo"))
  var state = ana_waiting()
  apply(edit state, "double", person)
  for account in ["ana", "double"] {
    _ = state.applications.update(account, it => it.standing = :rejected)
  }

  votes: Map<Text, Bool> = Map.of_pairs([("tama", true)])
  state.motions.put("leftover", Motion { ..motion_to(:reopen(ana), epoch + 1h), votes })
  decided_at = epoch + 1h * hours
  state.motions.put("decided", Motion { ..motion_to(:reject(double)), stage: :carried, decided_at })

  expect second(edit state, "leftover", epoch + 3h)
    == if hours > 0 and person == "ana" { :lapsed } else { :carried }
}

// Every kind of action, and each way of writing it. Those with one `question` are the same action.
table Item        | question: Str {
  reject_ana      | "reject ana"
  reject_double   | "reject double"
  clear_ana       | "clear ana"
  clear_double    | "clear double"
  remove_member   | "remove member"
  reopen_closed   | "reopen closed"
  uphold_mere     | "uphold mere"
  uphold_mary     | "uphold mere"
  uphold_huia     | "uphold huia"
  uphold_raised   | "uphold raised"
  set_aside_mere  | "set aside mere"
  set_aside_by_bo | "set aside mere"
  accept_raised   | "accept raised"
  accept_by_bo    | "accept raised"
  join_mere       | "join mere and hemi"
  join_reversed   | "join mere and hemi"
  join_mary       | "join mere and hemi"
  join_huia       | "join mere and huia"
  adopt           | "adopt"
  adopt_reworded  | "adopt in other words"
  adopt_opposite  | "adopt the opposite"
}

fn Item.action(self) -> Action {
  match self {
    :reject_ana => :reject(ana)
    :reject_double => :reject(double)
    :clear_ana => :clear(ana)
    :clear_double => :clear(double)
    :remove_member => :remove(About { applicant: "member" })
    :reopen_closed => :reopen(About { applicant: "closed" })
    :uphold_mere => :uphold(Told.mere.offered_by(:hone))
    :uphold_mary => :uphold(LinkAt { applicant: "member", line: 1, link: 1 })
    :uphold_huia => :uphold(Told.huia.offered_by(:hone))
    :uphold_raised => :uphold(Told.raised.offered_by(:hone))
    :set_aside_mere => :set_aside(Told.mere.offered_by(:hone))
    :set_aside_by_bo => :set_aside(Told.mere.offered_by(:bo))
    :accept_raised => :accept_whangai(Told.raised.offered_by(:hone))
    :accept_by_bo => :accept_whangai(Told.raised.offered_by(:bo))
    :join_mere => joining("mere", "hemi")
    :join_reversed => joining("hemi", "mere")
    :join_mary => joining("hemi", "mary")
    :join_huia => joining("mere", "huia")
    :adopt => :adopt_policy(Policy { whangai: :counts, wording: "tikanga" })
    :adopt_reworded => :adopt_policy(Policy { whangai: :counts, wording: "our tikanga" })
    :adopt_opposite => :adopt_policy(Policy { whangai: :does_not_count, wording: "tikanga" })
  }
}

// Any `Item` could be carried here. Mary is Mere, and three accounts apply as Ana.
fn sitting_on_everything() -> State {
  var state = sitting_on_links()
  for account in ["double", "closed"] { apply(edit state, account, "ana") }
  apply(edit state, "member", "kahu")
  links: List<Link> = [Link { child: "kahu", parent: "mary", relation: :mother }]
  line = Line { hapu: "kereru", links, vouched_by: "rangi", state: :recognized(epoch) }
  _ = state.applications.update("member", it => it.lines.push(line))
  carry(edit state, :reject(About { applicant: "closed" }))
  carry(edit state, :adopt_policy(Policy { whangai: :case_by_case, wording: "tikanga" }))
  carry(edit state, joining("mere", "mary"))
  state
}

test "a motion to remove or reopen from before motions were numbered goes by what it follows" {
  follows: Text? = each(none, "earlier", "decided")
  (hours, is_closed) = (each(0..3), each(false, true))
  var state = sitting_on_everything()
  state.motions = store.Table()
  state.holds = store.Table()
  member = About { applicant: "member" }
  (last, action) = if is_closed {
    (Action.remove(member), Action.reopen(member))
  } else {
    (Action.reopen(member), Action.remove(member))
  }

  _ = state.applications.update("member", it => {
    it.standing = if is_closed { :removed } else { :active }
    it.decided_by = "decided"
  })

  votes: Map<Text, Bool> = Map.of_pairs([("tama", true)])
  state.motions.put("leftover", Motion { ..motion_to(action, epoch + 1h), votes, follows })
  decided_at = epoch + 1h * hours
  state.motions.put("decided", Motion { ..motion_to(last), stage: :carried, decided_at })

  // A removal also counts by its time, as it would on another account.
  is_current = follows == "decided" and (hours == 0 or not is_closed)
  expect second(edit state, "leftover", epoch + 3h) == if is_current { :carried } else { :lapsed }
}

fn defeat(edit state: State, id: Str, now: Moment = epoch) {
  _ = sitting.vote(edit state, id, "wiki", false, now)
  expect sitting.vote(edit state, id, "pita", false, now) == :defeated
}

// What a second vote would do, which leaves the motion as it is.
fn stage_if_seconded(state: State, id: Str) -> Stage {
  var seconded = copy state
  second(edit seconded, id)
}

// Tama moves a motion, or the others defeat one. That counts back among those still open.
type Debate = move(Item) | defeat(u8)

test "old votes carry an action just when it hasn't been defeated since they were moved" (
  debates: List<(Debate, u8)>,
) {
  var state = sitting_on_everything(), open = List<(Text, Item)>(), stale = Set<Text>()
  for number, (debate, hours) in Item.all.map(it => (Debate.move(it), u8(1))) + debates {
    now = epoch + 1h * hours
    match debate {
      :move(item) => {
        move(edit state, "{number}", item.action(), now)
        open.push(("{number}", item))
      }
      :defeat(back) => {
        if open.is_empty() { continue }
        (id, item) = open.remove(open.size - 1 - Int(back) % open.size)
        defeat(edit state, id, now)
        for (other_id, other) in open {
          if other.question == item.question { stale.add(other_id) }
        }
      }
    }
  }

  for (id, _) in open {
    expect stage_if_seconded(state, id) == if stale.has(id) { :lapsed } else { :carried }
  }
}

test "a defeat from before motions were numbered counts unless it was plainly earlier" {
  hours = each(0..3)
  var state = ana_waiting()
  votes: Map<Text, Bool> = Map.of_pairs([("tama", true)])
  action = Item.adopt.action()
  state.motions.put("leftover", Motion { ..motion_to(action, epoch + 1h), votes })
  decided_at = epoch + 1h * hours
  state.motions.put("decided", Motion { ..motion_to(action), stage: :defeated, decided_at })
  expect stage_if_seconded(state, "leftover") == if hours == 0 { :carried } else { :lapsed }
}

test "a defeated join is the same action once later joins make its people the same" {
  var state = ana_waiting()
  move(edit state, "leftover", joining("hemi", "james"))
  move(edit state, "later", joining("jim", "hemi"))
  defeat(edit state, "later")
  expect stage_if_seconded(state, "leftover") == :carried
  carry(edit state, each(joining("jim", "james"), joining("james", "jim")))
  expect stage_if_seconded(state, "leftover") == :lapsed
}

test "a motion to reject, remove or reopen lapses after a clearance as any name of that person" {
  var state = sitting_on_everything()
  carry(edit state, joining("kahu", "ana"))
  for account in ["bo", "hone"] { apply(edit state, account, "bo") }
  carry(edit state, :reject(About { applicant: "hone" }))
  action = each(Item.reject_ana, :remove_member, :reopen_closed).action()
  move(edit state, "leftover", action)

  (cleared, takes_name, stage) = each(("double", "bo", Stage.lapsed), ("bo", "ana", Stage.carried))
  carry(edit state, :clear(About { applicant: cleared }))
  apply(edit state, cleared, takes_name)
  expect stage_if_seconded(state, "leftover") == stage
}
