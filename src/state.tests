// These tests break each rule in `State.rules` on purpose. The routes never do, so nothing else
// would notice if a rule were weakened or removed.
import sim
import tasks
import ./application { Line, Standing }
import ./descent { Ancestor, Link }
import ./inquiry { Message }
import ./motion { About, Action, Join, LinkAt, Reason, Stage, TwoNames }
import ./parentage { Event, Source }
import ./policy { Policy, WhangaiRule }
import ./testimony { Statement }

const epoch = Moment.epoch()
const confirmed = Link { child: "ana", parent: "tuhoro", relation: :father }
const unreviewed = Link { child: "ana", parent: "hinewai", relation: :mother }
const rival = Link { child: "ana", parent: "huia", relation: :mother }

// Where Ana offers each of those.
fn source(line: Size) -> Source { Source { applicant: "ana", line, link: 0 } }

// Ana is a member by her first line, and has two more that aren't reviewed. Rangi is an elder of
// their hapū, and Moana of another. The committee is Tama, Wiki and Ana. Wiki has moved to remove
// Ana, in motion "m".
fn example() -> State {
  var state = State {}
  for name in ["tama", "wiki", "ana"] { state.committee.put(name, Seat { name }) }
  for name in ["rangi", "ana"] { state.elders.put((name, "kereru"), Seat { name }) }
  state.elders.put(("moana", "tui"), Seat { name: "moana" })

  state.whakapapa.record(confirmed, source(0), :confirm)
  lines: List<Line> = [
    Line { hapu: "kereru", links: [confirmed], vouched_by: "rangi", state: :recognized(epoch) },
    Line { hapu: "kereru", links: [unreviewed] },
    Line { hapu: "kereru", links: [rival] },
  ]

  state.applications.put("ana", Application {
    person: "ana",
    name: Secret(Person { name: "Ana" }),
    lines,
  })

  action = Action.remove(About { applicant: "ana" })
  votes: Map<Text, Bool> = Map.of_pairs([("wiki", true)])
  state.motions.put("m", Motion {
    action,
    reason: Secret(Reason { text: "why" }),
    moved_at: epoch,
    votes,
  })

  state
}

// Returns the name of the rule that refuses this edit by `user`, or "" if none does.
fn refusal(user: Str, make_edit: fn(edit State)) -> Text {
  refusal_from(example(), user, make_edit)
}

fn refusal_from(before: State, user: Str, make_edit: fn(edit State)) -> Text {
  var after = copy before, tx = saved_state.fake_tx(user, epoch)
  make_edit(edit after)
  saved_state.run_rules(before, after, edit tx)
  if tx.broken_rule is some(broken) { "{broken.text()}" } else { "" }
}

fn State.edit_ana(edit self, change: fn(edit Application)) {
  _ = @applications.update("ana", change)
}

fn State.carry(edit self, voter: Str, in_favour: Bool = true) {
  _ = @motions.update("m", motion => {
    motion.votes[voter] = in_favour
    motion.stage = :carried
  })

  @last_carried = "m"
}

fn State.close(edit self, standing: Standing) {
  @edit_ana(ana => {
    ana.standing = standing
    ana.decided_by = "m"
  })
}

test "only a motion that says so rejects or removes anyone" {
  rule = "only a motion rejects or removes"
  expect refusal("tama", state => {
    state.carry("tama")
    state.close(:removed)
  }) == ""

  expect refusal("tama", state => {
    state.carry("tama")
    state.close(:rejected)
  }) == rule

  expect refusal("tama", state => state.close(:removed)) == rule
  expect refusal("ana", state => state.applications.remove("ana")) == rule
  expect refusal("ana", state => state.edit_ana(ana => ana.lines[0].state = :withdrawn)) == rule
}

fn State.unvouch(edit self, at: Size) {
  @edit_ana(ana => ana.lines[at] = Line { ..ana.lines[at], vouched_by: none, state: :open })
}

test "a recognized line is lost only with its vouch, and while another keeps the affiliation" {
  rule = "only a motion rejects or removes"
  expect refusal("rangi", state => state.unvouch(0)) == rule

  hapu = each("kereru", "tui")
  var before = example()
  before.edit_ana(ana => ana.lines[1] = Line { ..ana.lines[0], hapu })
  expect refusal_from(before, "rangi", it => it.unvouch(0))
    == if hapu == "kereru" { "" } else { rule }
  expect refusal_from(before, "ana", it => it.edit_ana(ana => ana.lines[0].state = :withdrawn))
    == rule
  expect refusal_from(before, "rangi", state => {
    state.unvouch(0)
    state.unvouch(1)
  }) == rule
}

test "a motion takes a majority, and each member casts only their own vote" {
  expect refusal("tama", state => state.carry("tama", false)) == "only a majority carries a motion"
  for user in ["wiki", "rangi", "ana"] {
    expect refusal(user, state => {
      state.carry(user)
      state.carry("tama")
    }) == "a vote is a committee member's own"
  }
}

// Each kind of motion that can be about an applicant.
fn actions_about(applicant: Str) -> List<Action> {
  (about, at) = (About { applicant }, LinkAt { applicant, line: 2, link: 1 })
  [
    :reject(about),
    :remove(about),
    :reopen(about),
    :clear(about),
    :uphold(at),
    :set_aside(at),
    :accept_whangai(at),
  ]
}

fn State.propose(edit self, action: Action, voters: [Str], stage: Stage = :carried) {
  told = if action is :reject(about) | :remove(about) { about.applicant } else { "" }
  application = @applications.get(action.applicant() else "")
  @motions.put("n", Motion {
    action,
    person: application.map(it => @joins().person(it.person)),
    name: application?.name,
    reason: Secret(Reason { text: "why" }, applicant: told),
    moved_at: epoch,
    votes: Map.of(voters, voter => ("{voter}", true)),
    stage,
  })
}

test "whatever a motion does, its applicant's vote is refused, and makes no majority" {
  at = each(0..7)
  (own, other) = (actions_about("ana")[at], actions_about("bo")[at])
  expect refusal("ana", state => state.propose(other, ["ana"], :open)) == ""
  expect refusal("ana", state => state.propose(own, ["ana"], :open))
    == "a vote is a committee member's own"
  expect refusal("tama", state => state.propose(own, ["ana", "tama"]))
    == "only a majority carries a motion"
}

test "a majority is of the whole committee, with those who may not vote" {
  var pair = example()
  pair.committee.remove("wiki")
  action = each(actions_about("ana"))
  expect refusal_from(pair, "tama", state => state.propose(action, ["tama"]))
    == "only a majority carries a motion"
}

test "a motion is saved with its application's person and name, which never change" {
  rule = "a motion keeps its person"
  action = each(actions_about("ana"))
  var moved = example()
  moved.propose(action, ["tama"], :open)
  motion = moved.motion("n")
  expect refusal("tama", state => state.motions.put("n", motion)) == ""

  (person, name): (Text?, Secret<Person>?) = each(
    ("bo", Secret(Person { name: "Ana" })),
    ("ana", Secret(Person { name: "Bo" })),
    ("ana", Secret(Person { name: "Ana" }, applicant: "bo")),
    ("ana", none),
  )
  renamed = Motion { ..motion, person, name }
  expect refusal("tama", state => state.motions.put("n", renamed)) == rule
  expect refusal_from(moved, "tama", state => state.motions.put("n", renamed)) == rule
}

test "a motion rejects only the person whom it named" {
  person: Text? = each("ana", "bo", none)
  var before = example()
  action = Action.reject(About { applicant: "ana" })
  _ = before.motions.update("m", motion => motion = Motion { ..motion, action, person })
  expect refusal_from(before, "tama", state => {
    state.carry("tama")
    state.close(:rejected)
  }) == if person == "ana" { "" } else { "a motion keeps its person" }
}

test "only a motion sets the policy, or accepts a whāngai" {
  rule = "only a motion sets the policy"
  adopted = Adopted { policy: Policy { whangai: :counts, wording: "tikanga" }, motion: "m" }
  expect refusal("tama", state => {
    state.carry("tama")
    state.adopted = adopted
  }) == rule

  expect refusal("tama", state => state.accepted.put(("a", "b"), Acceptance { motion: "m" }))
    == "only its motion accepts a whāngai"
}

test "a motion accepts only the link that it names, and only if that's a whāngai" {
  links: List<Link> = [
    Link { child: "mere", parent: "tuhoro", relation: :father },
    Link { child: "huia", parent: "mere", relation: :whangai },
    Link { child: "ana", parent: "huia", relation: :whangai },
  ]

  (named, accepted) = (each(0..3), each(0..3))
  var before = example()
  before.edit_ana(ana => ana.lines[1].links = links)
  action = Action.accept_whangai(LinkAt { applicant: "ana", line: 2, link: named + 1 })
  _ = before.motions.update("m", motion => motion.action = action)
  expect refusal_from(before, "tama", state => {
    state.carry("tama")
    state.accepted.put((links[accepted].child, links[accepted].parent), Acceptance { motion: "m" })
  }) == if named == accepted and named > 0 { "" } else { "only its motion accepts a whāngai" }
}

// Has Rangi recognize Ana's second line, after this event for its link.
fn recognizing(event: Event, vouched_by: Text?) -> Text {
  refusal("rangi", state => {
    state.whakapapa.record(unreviewed, source(1), event)
    state.edit_ana(ana => {
      ana.lines[1] = Line { ..ana.lines[1], vouched_by, state: :recognized(epoch) }
    })
  })
}

test "only a line that's confirmed and vouched for counts" {
  expect recognizing(:confirm, "rangi") == ""
  expect recognizing(:dispute, "rangi") == "only a confirmed line counts"

  // Line's own `where` refuses this one before any rule sees it.
  sim.allow_panics(1)
  expect tasks.isolated(() => recognizing(:confirm, none)) fails tasks.StopReport { .. }
}

test "only an elder other than the applicant vouches, for the links as they were offered" {
  for user in ["rangi", "tama", "ana"] {
    expect refusal(user, state => state.edit_ana(ana => ana.lines[1].vouched_by = user))
      == if user == "rangi" { "" } else { "only an elder vouches" }
  }

  expect refusal("ana", state => state.edit_ana(ana => ana.lines[1].links = [confirmed]))
    == "only an elder vouches"
}

test "only the applicant withdraws a line, which is final, or changes their name" {
  rule = "only the applicant withdraws or renames"
  for user in ["ana", "rangi", "tama"] {
    expected = if user == "ana" { "" } else { rule }
    name = Secret(Person { name: "ANA" }, applicant: "ana")
    expect refusal(user, state => state.edit_ana(ana => ana.name = name)) == expected
    expect refusal(user, state => state.edit_ana(ana => ana.lines[1].state = :withdrawn))
      == expected
    expect refusal(user, state => state.edit_ana(ana => ana.person = "bo")) == rule
  }

  var withdrawn = example()
  withdrawn.edit_ana(ana => ana.lines[1].state = :withdrawn)
  expect refusal_from(withdrawn, "ana", it => it.edit_ana(ana => ana.lines[1].state = :open))
    == rule
}

// Has Ana offer a line of these links, each of which is a parent and their child.
fn offering(pairs: [(Str, Str)]) -> Text {
  links = pairs.map(((parent, child)) => Link { child, parent, relation: :mother })
  refusal("ana", state => state.edit_ana(ana => ana.lines.push(Line { hapu: "kereru", links })))
}

test offering {
  [("po", "mere"), ("mere", "ana")]               => ""
  [("ana", "mere"), ("mere", "ana")]              => "a line has nobody twice"
  [("po", "mere"), ("mere", "po"), ("po", "ana")] => "a line has nobody twice"
  [("po", "po"), ("mere", "ana")]                 => "a line has nobody twice"
  [("po", "mere")]                                => "a line has nobody twice"
}

// Ana's two accounts of her mother are both in dispute. Wiki has moved this action, in motion "m".
fn in_dispute(action: Action) -> State {
  var state = example()
  state.whakapapa.record(unreviewed, source(1), :vouch)
  state.whakapapa.record(rival, source(2), :vouch)
  _ = state.motions.update("m", motion => motion.action = action)
  state
}

const second_line = LinkAt { applicant: "ana", line: 2, link: 1 }

test "only a motion that says so upholds a link, or sets it aside" {
  rule = "only a motion settles a conflict"
  (ruling, other) = each((Event.uphold, Event.set_aside), (Event.set_aside, Event.uphold))
  moved = in_dispute(if ruling is :uphold { :uphold(second_line) } else { :set_aside(second_line) })
  for user in ["rangi", "tama"] {
    expect refusal(user, it => it.whakapapa.record(unreviewed, source(1), ruling)) == rule
    expect refusal_from(moved, user, it => it.whakapapa.record(unreviewed, source(1), ruling))
      == rule
  }

  expect refusal_from(moved, "tama", state => {
    state.carry("tama")
    state.whakapapa.record(unreviewed, source(1), ruling)
  }) == ""

  for (link, line, event) in [(unreviewed, 1, other), (confirmed, 0, ruling)] {
    expect refusal_from(moved, "tama", state => {
      state.carry("tama")
      state.whakapapa.record(link, source(line), event)
    }) == rule
  }
}

test "an elder doesn't end a dispute by starting the record again" {
  event = each(Event.vouch, :confirm)
  expect refusal_from(in_dispute(:uphold(second_line)), "rangi", state => {
    state.whakapapa = example().whakapapa
    state.whakapapa.record(unreviewed, source(1), event)
  }) == "only a motion settles a conflict"
}

test "a link is confirmed only by an elder of the hapū that someone else offers it to" {
  rule = "only its elders confirm a link"
  for user in ["rangi", "moana", "ana", "tama", "bo"] {
    expect refusal(user, state => state.whakapapa.record(unreviewed, source(1), :confirm))
      == if user == "rangi" { "" } else { rule }
  }

  expect refusal("rangi", state => state.whakapapa.record(rival, source(1), :confirm)) == rule

  var closed = example()
  closed.edit_ana(ana => {
    if each(true, false) { ana.standing = :removed } else { ana.lines[1].state = :withdrawn }
  })

  expect refusal_from(closed, "rangi", it => it.whakapapa.record(unreviewed, source(1), :confirm))
    == rule
}

test "only a line's elders add to the record, and nobody takes from it" {
  rule = "every account is kept"
  for user in ["rangi", "moana", "ana", "tama", "bo"] {
    expected = if user == "rangi" { "" } else { rule }
    expect refusal(user, state => state.whakapapa.record(unreviewed, source(1), :vouch)) == expected
    expect refusal(user, state => state.whakapapa.record(confirmed, source(0), :dispute))
      == expected
  }

  expect refusal("rangi", state => state.whakapapa.record(rival, source(1), :vouch)) == rule
  expect refusal("rangi", state => state.whakapapa.record(confirmed, source(1), :dispute)) == rule
  expect refusal("tama", state => state.whakapapa = Whakapapa()) == rule
  expect refusal("rangi", state => {
    state.whakapapa = Whakapapa()
    state.whakapapa.record(unreviewed, source(1), :vouch)
  }) == rule
}

// Saves the names in Ana's first line, under this label.
fn State.tell(edit self, applicant: Str, hapu: Text?) {
  ancestors: List<Ancestor> = [Ancestor { name: "Tūhoro", relation: :father }]
  telling = Telling { ancestors, applicant: Person { name: "Ana" } }
  @tellings.put(("ana", 0), Secret(telling, applicant: applicant, hapu: hapu))
}

test "nobody appoints themselves, or tells another's line" {
  expect refusal("bo", state => state.committee.put("bo", Seat { name: "bo" }))
    .contains("registrar")

  expect refusal("ana", state => state.tell("ana", "kereru")) == ""
  expect refusal("bo", state => state.tell("ana", "kereru")).contains("kept as told")
}

// Has an elder confirm the link in Ana's first line again, which leaves its status as it is.
fn State.testify(edit self, note: Str, about: Link = confirmed, hapu: Str = "kereru") {
  statement = Statement { elder: "rangi", finding: :confirm, note, at: epoch }
  @testimony.add(about, "id", hapu, statement)
  @whakapapa.record(confirmed, source(0), :confirm)
}

test "only a link's elders testify, and nothing that they've said is changed or dropped" {
  rule = "testimony is kept as given"
  for user in ["rangi", "moana", "ana", "tama"] {
    expect refusal(user, state => state.testify("I knew him"))
      == if user == "rangi" { "" } else { rule }
  }

  expect refusal("rangi", state => state.testify("I knew her", about: rival)) == rule

  var said = example()
  said.testify("I knew him")
  expect refusal_from(said, "rangi", state => state.testimony = Testimony()) == rule
  expect refusal_from(said, "rangi", state => {
    state.testimony = Testimony()
    state.testify("I never knew him")
  }) == rule
}

const request_key: (Text, Int, Int) = ("ana", 1, 0)

fn message(text: Str, hapu: Text?, applicant: Str = "ana") -> Secret<Message> {
  Secret(Message { text, at: epoch }, applicant: applicant, hapu: hapu)
}

fn State.ask(edit self, hapu: Text?, question: Str = "Who?", answer: Str? = none) {
  @inquiries.put(request_key, Inquiry {
    hapu,
    question: message(question, hapu),
    answer: answer.map(text => message(text, hapu)),
  })
}

test "a line's elders ask for their hapū, and the committee for none" {
  user = each("rangi", "moana", "tama", "ana", "bo")
  hapu: Text? = each(none, "kereru", "tui")
  may = (user == "rangi" and hapu == "kereru") or (user == "tama" and hapu is none)
  expect refusal(user, state => state.ask(hapu))
    == if may { "" } else { "requests and answers are kept" }
}

test "only the applicant answers, and no request or answer is changed or dropped" {
  rule = "requests and answers are kept"
  var asked = example(), answered = example()
  asked.ask("kereru")
  answered.ask("kereru", answer: "Mere")

  expect refusal_from(asked, "ana", state => state.ask("kereru", answer: "Mere")) == ""
  expect refusal_from(asked, "rangi", state => state.ask("kereru", answer: "Mere")) == rule
  expect refusal("rangi", state => state.ask("kereru", answer: "Mere")) == rule
  for user in ["ana", "rangi", "tama"] {
    expect refusal_from(asked, user, state => state.ask("kereru", "Why?")) == rule
    expect refusal_from(asked, user, state => state.inquiries.remove(request_key)) == rule
    expect refusal_from(answered, user, state => state.ask("kereru", answer: "Huia")) == rule
    expect refusal_from(answered, user, state => state.ask("kereru")) == rule
  }
}

fn refusal_unless(is_right: Bool) -> Text {
  if is_right { "" } else { "a secret is labelled for its family" }
}

fn joining(person: Str, same_as: Str, reader: Str = "", hapu: Text? = none) -> Action {
  names = TwoNames { person: Person { name: "Hēmi" }, same_as: Person { name: "Hemi" } }
  :same_person(Join { person, same_as, written: Secret(names, applicant: reader, hapu: hapu) })
}

test "each kind of secret takes one label, and no other" {
  reader = each("ana", "bo", "")
  hapu: Text? = each(none, "kereru", "tui")

  name = Secret(Person { name: "ANA" }, applicant: reader, hapu: hapu)
  expect refusal("ana", state => state.edit_ana(ana => ana.name = name))
    == refusal_unless(reader == "ana" and hapu is none)

  about_line = refusal_unless(reader == "ana" and hapu == "kereru")
  expect refusal("ana", state => state.tell(reader, hapu)) == about_line

  words = message("Mere", hapu, reader)
  expect refusal("rangi", it => it.inquiries.put(request_key, Inquiry {
    hapu: "kereru",
    question: words,
  })) == about_line

  expect refusal("tama", it => it.inquiries.put(request_key, Inquiry {
    hapu: none,
    question: words,
  })) == refusal_unless(reader == "ana" and hapu is none)

  var asked = example()
  asked.ask("kereru")
  expect refusal_from(asked, "ana", state => {
    _ = state.inquiries.update(request_key, inquiry => inquiry.answer = words)
  }) == about_line

  reason = Secret(Reason { text: "why" }, applicant: reader, hapu: hapu)
  for action in actions_about("ana") {
    told = if action is :reject(_) | :remove(_) { "ana" } else { "" }
    expect refusal("tama", state => {
      state.propose(action, ["tama"], :open)
      _ = state.motions.update("n", motion => motion.reason = reason)
    }) == refusal_unless(reader == told and hapu is none)
  }

  expect refusal("tama", state => state.propose(joining("a", "b", reader, hapu), ["tama"], :open))
    == refusal_unless(reader == "" and hapu is none)

  expect refusal("rangi", state => state.testify("I knew him", hapu: "tui"))
    == refusal_unless(false)
}

const overlooked = "a confirmed line is recognized"
const whangai = Link { child: "mere", parent: "tuhoro", relation: :whangai }

// Bo and Cy each have a line of just this link, which has been vouched for.
fn waiting_on(link: Link) -> State {
  var state = example()
  for id in ["bo", "cy"] {
    lines: List<Line> = [Line { hapu: "kereru", links: [link], vouched_by: "rangi" }]
    state.applications.put(id, Application {
      person: id,
      name: Secret(Person { name: "Bo" }),
      lines,
    })
  }

  state
}

fn State.adopt(edit self, whangai_rule: WhangaiRule) {
  @adopted = Adopted { policy: Policy { whangai: whangai_rule, wording: "tikanga" }, motion: "m" }
}

fn State.sweep_after(edit self, after: Str) { @sweeps.put("waiting", Sweep { after, due: epoch }) }

// The edit completes both cousins' lines, so it has to recognize each, or leave them to a sweep.
fn expect_both_judged(before: State, user: Str, complete: fn(edit State)) {
  (judges_bo, judges_cy) = (each(true, false), each(true, false))
  sweep: Text? = each(none, "", "bo", "cy")
  is_kept = (judges_bo or sweep == "") and (judges_cy or sweep == "" or sweep == "bo")
  expect refusal_from(before, user, state => {
    complete(edit state)
    if judges_bo { recognition.recognize_applicant(edit state, "bo", epoch) }
    if judges_cy { recognition.recognize_applicant(edit state, "cy", epoch) }
    if sweep is some(after) { state.sweep_after(after) }
  }) == if is_kept { "" } else { overlooked }
}

test "confirming a link has to reach everyone who waits on it" {
  expect_both_judged(waiting_on(unreviewed), "rangi", state => {
    state.whakapapa.record(unreviewed, source(1), :confirm)
  })
}

test "a policy or an accepted whāngai has to reach everyone who waits on it" {
  var before = waiting_on(whangai)
  before.whakapapa.record(whangai, source(0), :confirm)
  before.adopt(:case_by_case)
  action: Action = each(
    :adopt_policy(Policy { whangai: :counts, wording: "tikanga" }),
    :accept_whangai(LinkAt { applicant: "bo", line: 1, link: 1 }),
  )

  _ = before.motions.update("m", motion => motion.action = action)
  expect_both_judged(before, "tama", state => {
    state.carry("tama")
    if action is :adopt_policy(_) {
      state.adopt(:counts)
    } else {
      state.accepted.put(("mere", "tuhoro"), Acceptance { motion: "m" })
    }
  })
}

test "a sweep skips nobody, and doesn't end early" {
  var before = waiting_on(confirmed)
  before.sweep_after("")
  expect_both_judged(before, "", state => state.sweeps.remove("waiting"))
}

test "a vouch has to recognize a line whose links are confirmed" {
  var before = example()
  before.whakapapa.record(unreviewed, source(1), :confirm)
  expect refusal_from(before, "rangi", it => it.edit_ana(ana => ana.lines[1].vouched_by = "rangi"))
    == overlooked
}

// The user has applied as this person, and Ana's second line now runs through her father, Kahu.
fn applied_as(user: Str, person: Str) -> State {
  var state = example()
  state.applications.put(user, Application { person, name: Secret(Person { name: "Someone" }) })
  state.edit_ana(ana => ana.lines[1].links = [
    Link { child: "kahu", parent: "hinewai", relation: :mother },
    Link { child: "ana", parent: "kahu", relation: :father },
  ])

  state
}

test "no elder vouches for their double, or judges its links or the one to their own parent" {
  person = each("ana", "kahu", "hinewai")
  before = applied_as("rangi", person)
  link = copy before.application("ana").lines[1].links[0]
  expect refusal_from(before, "rangi", it => it.edit_ana(ana => ana.lines[1].vouched_by = "rangi"))
    == if person == "ana" { "only an elder vouches" } else { "" }

  expect refusal_from(before, "rangi", it => it.whakapapa.record(link, source(1), :confirm))
    == if person == "hinewai" { "" } else { "only its elders confirm a link" }

  expect refusal_from(before, "rangi", state => {
    statement = Statement { elder: "rangi", finding: :dispute, note: "", at: epoch }
    state.testimony.add(link, "id", "kereru", statement)
    state.whakapapa.record(link, source(1), :dispute)
  })
    == match person {
      "ana" => "every account is kept"
      "kahu" => "testimony is kept as given"
      else => ""
    }
}

test "nobody votes on their double, or on the link to their own parent" {
  (person, action) = (each("ana", "kahu", "hinewai"), each(actions_about("ana")))
  is_own = person == "ana" or (person == "kahu" and action.link() is not none)
  expect refusal_from(applied_as("tama", person), "tama", it => it.propose(action, ["tama"], :open))
    == if is_own { "a vote is a committee member's own" } else { "" }
}

// Bo has applied as this person, with two lines, after Cy's application as Bo was closed.
fn after_closing(standing: Standing, person: Str = "bo") -> State {
  var state = example()
  (name, line) = (Secret(Person { name: "Bo" }), Line { hapu: "kereru", links: [unreviewed] })
  state.applications.put("cy", Application { person: "bo", name, standing })
  state.applications.put("bo", Application { person, name, lines: [line, line] })
  state
}

fn vouching_for_bo(before: State) -> Text {
  refusal_from(before, "rangi", state => {
    _ = state.applications.update("bo", bo => bo.lines[0].vouched_by = "rangi")
  })
}

const gets_round = "nobody gets round the committee"

test "someone who was rejected or removed gets no vouch, unless one of theirs stands already" {
  standing = each(Standing.rejected, :removed)
  var before = after_closing(standing)
  expect vouching_for_bo(before) == gets_round
  expect vouching_for_bo(after_closing(standing, "another")) == ""

  _ = before.applications.update("bo", bo => bo.lines[1].vouched_by = "rangi")
  expect vouching_for_bo(before) == ""
  _ = before.applications.update("bo", bo => {
    if each(true, false) { bo.lines[1].state = :withdrawn } else { bo.standing = standing }
  })

  expect vouching_for_bo(before) == gets_round
}

fn State.carry_new(edit self, action: Action) {
  @propose(action, ["tama"])
  @last_carried = "n"
}

test "only a motion clears an account, as one person, and only until they're rejected again" {
  rule = "only a motion lifts a hold"
  var before = after_closing(:removed)
  for name in ["wiki", "ana"] { before.committee.remove(name) }
  expect refusal_from(before, "tama", it => it.holds.put("bo", Hold { cleared: ["bo"] })) == rule
  for (person, account) in [("bo", "bo"), ("bo", "ana"), ("ana", "bo")] {
    var cleared = copy before
    cleared.carry_new(:clear(About { applicant: "bo" }))
    cleared.holds.put(person, Hold { cleared: [account] })
    expect refusal_from(before, "tama", it => it = copy cleared)
      == if person == account { "" } else { rule }
    expect vouching_for_bo(cleared) == if person == account { "" } else { gets_round }
  }

  before.holds.put("bo", Hold { cleared: ["di"] })
  ends_it = each(true, false)
  expect refusal_from(before, "tama", state => {
    state.carry_new(:reject(About { applicant: "bo" }))
    rejected = Application { ..state.application("bo"), standing: :rejected, decided_by: "n" }
    state.applications.put("bo", rejected)
    if ends_it { state.holds.put("bo", Hold { closed_by: "n" }) }
  }) == if ends_it { "" } else { rule }
}

fn State.join(edit self, name: Str, other: Str) {
  @whakapapa.join(name, other, "m", (_, _) => false)
}

test "only a motion that names them joins two people" {
  rule = "only a motion joins names"
  expect refusal("tama", state => state.join("a", "b")) == rule
  (name, other) = (each("a", "c"), each("b", "d"))
  expect refusal_from(in_dispute(joining("a", "b")), "tama", state => {
    state.carry("tama")
    state.join(name, other)
  }) == if name == "a" and other == "b" { "" } else { rule }
}

test "a join neither drops an account, nor adds or settles one" {
  rule = "a join only merges accounts"
  event = each(Event.all)
  before = in_dispute(joining("hinewai", "huia"))
  for link in [rival, whangai] {
    expect refusal_from(before, "tama", state => {
      state.carry("tama")
      state.join("hinewai", "huia")
      state.whakapapa.record(link, source(2), event)
    }) == if link == rival and event is :vouch | :dispute { "" } else { rule }
  }

  expect refusal_from(before, "tama", state => {
    state.carry("tama")
    state.whakapapa = example().whakapapa
    state.join("hinewai", "huia")
  }) == rule
}

test "neither a join nor a later vouch leaves one person vouched for twice" {
  rule = "nobody is vouched for twice"
  var before = waiting_on(unreviewed)
  _ = before.motions.update("m", motion => motion.action = joining("bo", "cy"))
  expect refusal_from(before, "tama", state => {
    state.carry("tama")
    state.join("bo", "cy")
  }) == rule

  var joined = after_closing(:removed, "anna")
  joined.join("ana", "anna")
  expect vouching_for_bo(joined) == rule
}

test "a hold reaches a joined name, and a join has to end a clearance" {
  var before = after_closing(:removed, "bob")
  before.join("bob", "bo")
  expect vouching_for_bo(before) == gets_round

  before.holds.put("bob", Hold { cleared: ["bo"] })
  _ = before.motions.update("m", motion => motion.action = joining("bo", "rob"))
  ends_it = each(true, false)
  expect refusal_from(before, "tama", state => {
    state.carry("tama")
    state.join("bo", "rob")
    if ends_it { state.holds.put("bob", Hold {}) }
  }) == if ends_it { "" } else { "only a motion lifts a hold" }
}

test "nobody votes on joining themselves, or a parent that the record gives them" {
  person = each("ana", "tuhoro", "hinewai")
  action = each(joining(person, "other"), joining("other", person))
  expect refusal("ana", state => state.propose(action, ["ana"], :open))
    == if person == "hinewai" { "" } else { "a vote is a committee member's own" }
}

test "a join has to reach everyone whose line it completes" {
  var before = waiting_on(Link { ..confirmed, parent: "tu" })
  _ = before.motions.update("m", motion => motion.action = joining("tuhoro", "tu"))
  expect_both_judged(before, "tama", state => {
    state.carry("tama")
    state.join("tuhoro", "tu")
  })
}

// Rangi has vouched for Ana's second line, and Kiri is an elder beside him.
fn vouched_by_rangi() -> State {
  var state = example()
  state.elders.put(("kiri", "kereru"), Seat { name: "kiri" })
  state.edit_ana(ana => ana.lines[1].vouched_by = "rangi")
  state
}

test "nobody takes back or takes over another's vouch, or gives one in their name" {
  (rule, before) = ("a vouch is its elder's own", vouched_by_rangi())
  expect refusal_from(before, "rangi", it => it.unvouch(1)) == ""
  expect refusal_from(before, "kiri", it => it.unvouch(1)) == rule
  for (at, name) in [(1, "kiri"), (2, "rangi")] {
    expect refusal_from(before, "kiri", it => it.edit_ana(ana => ana.lines[at].vouched_by = name))
      == rule
  }

  for user in ["moana", "tama", "ana"] {
    expect refusal_from(before, user, it => it.unvouch(1)) == "only an elder vouches"
  }
}

test "taking back a vouch touches no link, testimony or request" {
  touched = each("link", "testimony", "request")
  expect refusal_from(vouched_by_rangi(), "rangi", state => {
    state.unvouch(1)
    match touched {
      "link" => state.whakapapa.record(confirmed, source(0), :dispute)
      "testimony" => state.testify("I knew him")
      else => state.ask("kereru")
    }
  }) == "taking back a vouch loses nothing"
}
