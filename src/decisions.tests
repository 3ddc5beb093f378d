import server/saved_state
import ./access { Secret }
import ./application { Line }
import ./descent { Relation }
import ./motion { About, Reason, TwoNames }
import ./people { Person }
import ./policy { Policy }
import ./state { Seat }

const epoch = Moment.epoch()

fn State.voter(self, name: Str) -> Viewer {
  access.writer_for(self, saved_state.fake_tx(name, epoch))
}

type Voter = tama | wiki | pita

// A vote is on the motion at this position, which wraps around.
type Step = move(Voter) | vote_on(Voter, u8)

// Ana is waiting, and the committee is every Voter.
fn sitting() -> State {
  var state = State {}
  for voter in Voter.all { state.committee.put(voter.name, Seat { name: voter.name }) }
  state.applications.put("ana", Application { person: "ana", name: Secret(Person { name: "Ana" }) })
  state
}

// Moves to reject Ana, or to reopen her application if it's closed.
fn move_to_reverse(edit state: State, id: Str, mover: Voter) {
  about = About { applicant: "ana" }
  is_active = state.application("ana").standing is :active
  action: Action = if is_active { :reject(about) } else { :reopen(about) }
  motion = Motion { action, reason: Secret(Reason { text: "why" }), moved_at: epoch }
  propose(edit state, id, motion, state.voter(mover.name), epoch)
}

test "a standing changes just when a majority has backed a motion made since it last changed" (
  steps: List<Step>,
) {
  // `backers` has only the motions that were made since then.
  var state = sitting(), moved = 0, backers = Map<Int, Set<Text>>()
  for step in steps {
    was = copy state.application("ana").standing
    match step {
      :move(voter) => {
        move_to_reverse(edit state, "{moved}", voter)
        backers.get_or_insert(moved, Set()).add(voter.name)
        moved += 1
      }
      :vote_on(voter, position) => {
        if moved == 0 { continue }
        at = Int(position) % moved
        if state.motion("{at}").stage is not :open { continue }
        vote(edit state, "{at}", state.voter(voter.name), true, epoch)
        if edit backers.get(at) is some(names) { names.add(voter.name) }
      }
    }

    is_decided = backers.any((_, names) => names.size >= 2)
    expect (state.application("ana").standing != was) == is_decided
    if is_decided { backers = Map() }
  }
}

// `rivals` names the other accounts that each conflicts with.
table Told | parent: Str | relation: Relation | child: Str | rivals: Str {
  mere     | "mere"      | :mother            | "kahu"     | "huia raised"
  huia     | "huia"      | :mother            | "kahu"     | "mere"
  raised   | "mere"      | :whangai           | "kahu"     | "mere"
  father   | "hemi"      | :father            | "kahu"     | ""
  cousin   | "huia"      | :mother            | "rewi"     | ""
}

// Each of these offers every account, in a line of its own.
type Cousin = hone | bo

type Business = uphold(Told, Cousin) | set_aside(Told, Cousin) | adopt

// Tama moves a motion, or Wiki gives one its second vote. That counts back among those still open.
type Turn = move(Business) | second(u8)

fn sitting_on_links() -> State {
  var state = sitting()
  lines = Told.all.map(it => Line {
    hapu: "kereru",
    links: [Link { child: it.child, parent: it.parent, relation: it.relation }],
  })

  for cousin in Cousin.all {
    name = Secret(Person { name: "A cousin" })
    state.applications.put(cousin.name, Application { person: cousin.name, name, lines })
  }

  state
}

fn Told.offered_by(self, cousin: Cousin) -> LinkAt {
  LinkAt { applicant: cousin.name, line: Int(self) + 1, link: 1 }
}

fn Business.motion(self, now: Moment) -> Motion {
  action: Action = match self {
    :uphold(told, cousin) => :uphold(told.offered_by(cousin))
    :set_aside(told, cousin) => :set_aside(told.offered_by(cousin))
    :adopt => :adopt_policy(Policy { whangai: :counts, wording: "tikanga" })
  }

  Motion { action, reason: Secret(Reason { text: "why" }), moved_at: now }
}

fn Business.lapses_after(self, carried: Business) -> Bool {
  match (self, carried) {
    (:uphold(told, _) | :set_aside(told, _), :uphold(ruled, _)) =>
      ruled == told or told.rivals.contains(ruled.name)
    (:uphold(told, _) | :set_aside(told, _), :set_aside(ruled, _)) => ruled == told
    else => self is :adopt and carried is :adopt
  }
}

// Each turn comes with the time in hours, so the clock may stand still or go back.
test "a ruling or a policy lapses just when its question was decided after it was moved" (
  turns: List<(Turn, u8)>,
) {
  var state = sitting_on_links(), open = List<(Text, Business)>(), stale = Set<Text>()
  for number, (turn, hours) in turns {
    now = epoch + 1h * hours
    match turn {
      :move(business) => {
        propose(edit state, "{number}", business.motion(now), state.voter("tama"), now)
        open.push(("{number}", business))
      }
      :second(back) => {
        if open.is_empty() { continue }
        (id, business) = open.remove(open.size - 1 - Int(back) % open.size)
        vote(edit state, id, state.voter("wiki"), true, now)
        expect state.motion(id).stage == if stale.has(id) { :lapsed } else { :carried }
        if stale.has(id) { continue }
        for (other_id, other) in open {
          if other.lapses_after(business) { stale.add(other_id) }
        }
      }
    }
  }
}

test "a motion that an earlier release saved lapses just if its question has been decided since" {
  business = each(Business.adopt, :set_aside(:mere, :hone))
  (hours, is_decided_again) = (each(0..3), each(false, true))
  var state = sitting_on_links()
  votes: Map<Text, Bool> = Map.of_pairs([("tama", true)])
  state.motions.put("leftover", Motion { ..business.motion(epoch + 1h), votes })
  decided_at = epoch + 1h * hours
  state.motions.put("decided", Motion { ..business.motion(epoch), stage: :carried, decided_at })
  if is_decided_again {
    propose(edit state, "new", business.motion(epoch), state.voter("tama"), epoch)
    vote(edit state, "new", state.voter("wiki"), true, epoch)
    expect state.motion("new").stage == :carried
  }

  vote(edit state, "leftover", state.voter("wiki"), true, epoch + 3h)
  expect state.motion("leftover").stage
    == if hours == 0 and not is_decided_again { :carried } else { :lapsed }
}

fn State.apply(edit self, account: Str, person: Str) {
  @applications.put(account, Application { person, name: Secret(Person { name: "Someone" }) })
}

fn motion_to(action: Action, now: Moment = epoch) -> Motion {
  Motion { action, reason: Secret(Reason { text: "why" }), moved_at: now }
}

fn State.pass(edit self, action: Action) {
  id = "passed {@motions.size()}"
  propose(edit self, id, motion_to(action), @voter("tama"), epoch)
  vote(edit self, id, @voter("wiki"), true, epoch)
  expect @motion(id).stage == :carried
}

fn joining(person: Str, same_as: Str) -> Action {
  someone = Person { name: "Someone" }
  :same_person(Join {
    person,
    same_as,
    written: Secret(TwoNames { person: someone, same_as: someone }),
  })
}

const ana = About { applicant: "ana" }
const second = About { applicant: "second" }

test "a motion to reject that an earlier release saved lapses, since it may be about anyone" {
  var state = sitting()
  votes: Map<Text, Bool> = Map.of_pairs([("tama", true)])
  number: Int? = each(none, 1)
  state.motions.put("leftover", Motion { ..motion_to(:reject(ana)), votes, number })
  vote(edit state, "leftover", state.voter("wiki"), true, epoch)
  expect state.motion("leftover").stage == :lapsed
  state.pass(:reject(ana))
}

test "a motion to reject goes on if the applicant takes a name that's joined to hers" {
  var state = sitting()
  propose(edit state, "leftover", motion_to(:reject(ana)), state.voter("tama"), epoch)
  state.apply("ana", "anna")
  (person, same_as) = each(("ana", "anna"), ("anna", "ana"))
  state.pass(joining(person, same_as))
  vote(edit state, "leftover", state.voter("wiki"), true, epoch)
  expect state.motion("leftover").stage == :carried
}

test "a motion to reopen goes by whom another account named when it was rejected" {
  (then, now) = (each("ana", "bo"), each("ana", "bo"))
  var state = sitting()
  state.pass(:reject(ana))
  propose(edit state, "leftover", motion_to(:reopen(ana)), state.voter("tama"), epoch)
  state.apply("second", then)
  state.pass(:reject(second))
  state.pass(:reopen(second))
  state.apply("second", now)

  vote(edit state, "leftover", state.voter("wiki"), true, epoch)
  expect state.motion("leftover").stage == if then == "ana" { :lapsed } else { :carried }
}

test "a motion to reopen lapses after a rejection from before there were holds" {
  (hours, person) = (each(0..3), each("ana", "bo"))
  var state = sitting()
  state.apply("second", person)
  for account in ["ana", "second"] {
    _ = state.applications.update(account, it => it.standing = :rejected)
  }

  votes: Map<Text, Bool> = Map.of_pairs([("tama", true)])
  state.motions.put("leftover", Motion { ..motion_to(:reopen(ana), epoch + 1h), votes })
  decided_at = epoch + 1h * hours
  state.motions.put("decided", Motion { ..motion_to(:reject(second)), stage: :carried, decided_at })

  vote(edit state, "leftover", state.voter("wiki"), true, epoch + 3h)
  expect state.motion("leftover").stage
    == if hours > 0 and person == "ana" { :lapsed } else { :carried }
}

// Every kind of action, and each way of writing it. Those with one `question` are the same action.
table Item        | question: Str {
  reject_ana      | "reject ana"
  reject_second   | "reject second"
  clear_ana       | "clear ana"
  clear_second    | "clear second"
  remove_member   | "remove member"
  reopen_closed   | "reopen closed"
  uphold_mere     | "uphold mere"
  uphold_mary     | "uphold mere"
  uphold_huia     | "uphold huia"
  uphold_raised   | "uphold raised"
  set_aside_mere  | "set aside mere"
  set_aside_by_bo | "set aside mere"
  accept_raised   | "accept raised"
  accept_by_bo    | "accept raised"
  join_mere       | "join mere and hemi"
  join_reversed   | "join mere and hemi"
  join_mary       | "join mere and hemi"
  join_huia       | "join mere and huia"
  adopt           | "adopt"
  adopt_reworded  | "adopt in other words"
  adopt_opposite  | "adopt the opposite"
}

fn Item.action(self) -> Action {
  match self {
    :reject_ana => :reject(ana)
    :reject_second => :reject(second)
    :clear_ana => :clear(ana)
    :clear_second => :clear(second)
    :remove_member => :remove(About { applicant: "member" })
    :reopen_closed => :reopen(About { applicant: "closed" })
    :uphold_mere => :uphold(Told.mere.offered_by(:hone))
    :uphold_mary => :uphold(LinkAt { applicant: "member", line: 1, link: 1 })
    :uphold_huia => :uphold(Told.huia.offered_by(:hone))
    :uphold_raised => :uphold(Told.raised.offered_by(:hone))
    :set_aside_mere => :set_aside(Told.mere.offered_by(:hone))
    :set_aside_by_bo => :set_aside(Told.mere.offered_by(:bo))
    :accept_raised => :accept_whangai(Told.raised.offered_by(:hone))
    :accept_by_bo => :accept_whangai(Told.raised.offered_by(:bo))
    :join_mere => joining("mere", "hemi")
    :join_reversed => joining("hemi", "mere")
    :join_mary => joining("hemi", "mary")
    :join_huia => joining("mere", "huia")
    :adopt => :adopt_policy(Policy { whangai: :counts, wording: "tikanga" })
    :adopt_reworded => :adopt_policy(Policy { whangai: :counts, wording: "our tikanga" })
    :adopt_opposite => :adopt_policy(Policy { whangai: :does_not_count, wording: "tikanga" })
  }
}

// Any `Item` could be carried here. Mary is Mere, and three accounts apply as Ana.
fn sitting_on_everything() -> State {
  var state = sitting_on_links()
  for account in ["second", "closed"] { state.apply(account, "ana") }
  state.apply("member", "kahu")
  links: List<Link> = [Link { child: "kahu", parent: "mary", relation: :mother }]
  line = Line { hapu: "kereru", links, vouched_by: "rangi", state: :recognized(epoch) }
  _ = state.applications.update("member", it => it.lines.push(line))
  state.pass(:reject(About { applicant: "closed" }))
  state.pass(:adopt_policy(Policy { whangai: :case_by_case, wording: "tikanga" }))
  state.pass(joining("mere", "mary"))
  state
}

fn State.defeat(edit self, id: Str, now: Moment = epoch) {
  for voter in ["wiki", "pita"] { vote(edit self, id, @voter(voter), false, now) }
  expect @motion(id).stage == :defeated
}

// What a second vote would do, which leaves the motion as it is.
fn State.stage_if_seconded(self, id: Str) -> Stage {
  var seconded = copy self
  vote(edit seconded, id, @voter("wiki"), true, epoch)
  seconded.motion(id).stage
}

// Tama moves a motion, or the others defeat one. That counts back among those still open.
type Debate = move(Item) | defeat(u8)

test "old votes carry an action just when it hasn't been defeated since they were moved" (
  debates: List<(Debate, u8)>,
) {
  var state = sitting_on_everything(), open = List<(Text, Item)>(), stale = Set<Text>()
  for number, (debate, hours) in Item.all.map(it => (Debate.move(it), u8(1))) + debates {
    now = epoch + 1h * hours
    match debate {
      :move(item) => {
        propose(edit state, "{number}", motion_to(item.action(), now), state.voter("tama"), now)
        open.push(("{number}", item))
      }
      :defeat(back) => {
        if open.is_empty() { continue }
        (id, item) = open.remove(open.size - 1 - Int(back) % open.size)
        state.defeat(id, now)
        for (other_id, other) in open {
          if other.question == item.question { stale.add(other_id) }
        }
      }
    }
  }

  for (id, _) in open {
    expect state.stage_if_seconded(id) == if stale.has(id) { :lapsed } else { :carried }
  }
}

test "a defeat from before motions were numbered counts unless it was plainly earlier" {
  hours = each(0..3)
  var state = sitting()
  votes: Map<Text, Bool> = Map.of_pairs([("tama", true)])
  action = Item.adopt.action()
  state.motions.put("leftover", Motion { ..motion_to(action, epoch + 1h), votes })
  decided_at = epoch + 1h * hours
  state.motions.put("decided", Motion { ..motion_to(action), stage: :defeated, decided_at })
  expect state.stage_if_seconded("leftover") == if hours == 0 { :carried } else { :lapsed }
}

test "a defeated join is the same action once later joins make its people the same" {
  var state = sitting()
  propose(edit state, "leftover", motion_to(joining("hemi", "james")), state.voter("tama"), epoch)
  propose(edit state, "later", motion_to(joining("jim", "hemi")), state.voter("tama"), epoch)
  state.defeat("later")
  expect state.stage_if_seconded("leftover") == :carried
  state.pass(each(joining("jim", "james"), joining("james", "jim")))
  expect state.stage_if_seconded("leftover") == :lapsed
}

test "a motion to reject, remove or reopen lapses after a clearance as any name of that person" {
  var state = sitting_on_everything()
  state.pass(joining("kahu", "ana"))
  for account in ["bo", "hone"] { state.apply(account, "bo") }
  state.pass(:reject(About { applicant: "hone" }))
  action = each(Item.reject_ana, :remove_member, :reopen_closed).action()
  propose(edit state, "leftover", motion_to(action), state.voter("tama"), epoch)

  (cleared, takes_name, stage) = each(("second", "bo", Stage.lapsed), ("bo", "ana", Stage.carried))
  state.pass(:clear(About { applicant: cleared }))
  state.apply(cleared, takes_name)
  expect state.stage_if_seconded("leftover") == stage
}
