// Takes the server and the model through the same steps, and compares what each then says.
import json
import server/scenarios { Reply, TestClient }
import ../main { with_server }
import ../scenes/helpers {
  about, affiliations, applicant, expect_each_is_for_links_or_a_hold, expect_no_empty_item, id_of,
  joined_people, listed, move, name_at, named_in_motions, offer, on_link, policy, put_name,
  same_person, seat, set_up, sign_up, take_back, testify, vote, vouch, voucher,
}
import ./model { Closing, Finding, Model, ModelLine, Office, Proposal, Rule, Ruling, Who }

// These lines are chosen to overlap: they share links within a hapū and across two, conflict, make
// a loop, and have a whāngai.
pub table Family | hapu: Str | line: Str {
  direct         | "kereru"  | "Tūhoro father"
  by_mere        | "kereru"  | "Tūhoro father, Mere mother"
  by_huia        | "kereru"  | "Tūhoro father, Huia mother"
  mere_first     | "kereru"  | "Tūhoro father, Mere mother, Huia mother"
  huia_first     | "kereru"  | "Tūhoro father, Huia mother, Mere mother"
  adopted        | "kereru"  | "Tūhoro father, Mere whangai"
  two_whangai    | "kereru"  | "Tūhoro father, Huia whangai, Mere whangai"
  by_mary        | "kereru"  | "Tūhoro father, Mary mother"
  mary_first     | "kereru"  | "Tūhoro father, Mary mother, Huia mother"
  mary_twice     | "kereru"  | "Tūhoro father, Mere mother, Mary whangai"
  by_hinewai     | "tui"     | "Hinewai mother, Mere mother"
  both_hapu      | "tui"     | "Hinewai whangai, Tūhoro father, Mere mother"
}

// Each of these is filled at the start. Tama always sits on the committee too.
pub table Post    | who: Who | hapu: Str {
  kereru_elder    | :rangi   | "kereru"
  tui_elder       | :moana   | "tui"
  applicant_elder | :ana     | "kereru"
  second_seat     | :wiki    | ""
  applicant_seat  | :ana     | ""
}

pub table Applicant | who: Who {
  ana               | :ana
  bo                | :bo
}

pub table Reviewer | who: Who {
  rangi            | :rangi
  moana            | :moana
  ana              | :ana
  tama             | :tama
}

pub table Voter | who: Who {
  tama          | :tama
  wiki          | :wiki
  ana           | :ana
  rangi         | :rangi
}

// An applicant may take the other's name, or an ancestor's.
pub table NewName | text: Str {
  ana             | "ana"
  bo              | "bo"
  mere            | "Mere"
}

// Names that the committee may be asked to join.
pub table Pair | person: Str | same_as: Str {
  spellings    | "Mere"      | "Mary"
  sisters      | "Huia"      | "Mere"
  cousins      | "Mary"      | "Huia"
  founders     | "Tūhoro"    | "Hinewai"
  doubles      | "bo"        | "ana"
  living       | "ana"       | "Mary"
  nickname     | "Mary"      | "Molly"
}

// Positions count back from the latest line or motion, or down a line's links, and wrap around.
pub type Position = Int where 0 <= it <= 2

pub type Business =
  | adopt(Rule)
  | decide(Applicant, Closing)
  | rule_on(Position, Position, Ruling)
  | join(Pair)

pub type Step =
  | offer_and_approve(Applicant, Family)
  | offer_only(Applicant, Family)
  | withdraw(Position)
  | rename(Applicant, NewName)
  | vouch_for(Reviewer, Position)
  | take_back(Reviewer, Position)
  | judge(Reviewer, Position, Position, Finding)
  | propose(Voter, Business)
  | vote_on(Voter, Position, Bool)
  | pass(Business)
  | appoint_or_dismiss(Post)

fn counted_back(size: Int, back: Position) -> Int? {
  if size == 0 { none } else { size - 1 - back % size }
}

// A server and the model, which have taken the same steps. `clients` and `ids` are by `Who`.
pub data Trial {
  registrar: TestClient,
  clients: List<TestClient>,
  ids: List<Text>,
  motions: List<Reply> = [],
  model: Model = Model {},
}

pub fn Trial.start() -> Trial {
  iwi = set_up()
  clients: List<TestClient> = [
    applicant("ana"),
    applicant("bo"),
    iwi.rangi,
    iwi.moana,
    seat(iwi, ["tama"])[0],
    sign_up("wiki"),
  ]
  var trial = Trial { registrar: iwi.registrar, ids: clients.map(it => id_of(it)), clients }
  trial.model.offices.push(Office { who: :tama, hapu: "" })
  for post in Post.all { trial.appoint_or_dismiss(post) }
  trial
}

fn Trial.client(self, who: Who) -> TestClient { @clients[Int(who)] }

fn Trial.path(self, at: Int) -> Text {
  line = @model.lines[at]
  "/applications/{@ids[Int(line.who)]}/lines/{line.number}"
}

fn Trial.agree(edit self, reply: Reply, is_accepted: Bool) {
  expect reply.status() / 100 == if is_accepted { 2 } else { 4 }
  @model.settle()
}

fn Trial.appoint_or_dismiss(edit self, post: Post) {
  office = Office { who: post.who, hapu: post.hapu }
  name = post.who.name
  path = if post.hapu == "" { "/committee/{name}" } else { "/hapu/{post.hapu}/elders/{name}" }
  if @model.offices.has(office) {
    @model.offices.retain(held => held != office)
    expect @registrar.delete(path).status() == 204
  } else {
    @model.offices.push(office)
    expect @registrar.put(path, "").status() == 204
  }
}

fn Trial.vouch(edit self, elder: Who, at: Int) {
  is_accepted = @model.vouch(elder, at)
  @agree(vouch(@client(elder), @path(at)), is_accepted)
}

fn Trial.testify(edit self, elder: Who, at: Int, link: Int, finding: Finding) {
  is_accepted = @model.testify(elder, at, link, finding)
  @agree(testify(@client(elder), @path(at), link + 1, finding.name), is_accepted)
}

pub fn Trial.vote(edit self, voter: Who, at: Int, in_favour: Bool) {
  is_accepted = @model.vote(voter, at, in_favour)
  reply = vote(@client(voter), @motions[at], in_favour)
  @agree(reply, is_accepted)
  if is_accepted { expect reply.text_at("stage") == @model.motions[at].stage }
}

// Returns whether the motion was moved.
pub fn Trial.move(edit self, mover: Who, business: Business) -> Bool {
  (proposal, action) = match business {
    :adopt(rule) => (Proposal.adopt(rule), policy(rule.name))
    :decide(it, closing) => (Proposal.decide(it.who, closing), about(closing.name, @client(it.who)))
    :join(it) => (Proposal.join(it.person, it.same_as), same_person(it.person, it.same_as))
    :rule_on(back, down, ruling) => {
      at = counted_back(@model.lines.size, back) else return false
      line = @model.lines[at]
      link = down % line.ties.size
      (
        Proposal.rule_on(at, link, ruling),
        on_link(ruling.name, @client(line.who), link + 1, line.number),
      )
    }
  }

  is_accepted = @model.move(mover, proposal)
  reply = move(@client(mover), action)
  @agree(reply, is_accepted)
  if not is_accepted { return false }
  expect reply.text_at("stage") == @model.motions.last()?.stage
  @motions.push(reply)
  true
}

pub fn Trial.take_step(edit self, step: Step) {
  match step {
    :offer_and_approve(it, family) | :offer_only(it, family) => {
      is_accepted = @model.offer(it.who, family.hapu, family.line)
      @agree(offer(@client(it.who), family.line, family.hapu), is_accepted)
      if not is_accepted or step is :offer_only(_, _) { return }

      at = @model.lines.size - 1
      elder: Who = if family.hapu == "tui" { :moana } else { :rangi }
      for link in 0..@model.lines[at].ties.size { @testify(elder, at, link, :confirm) }
      @vouch(elder, at)
    }
    :withdraw(back) => {
      at = counted_back(@model.lines.size, back) else return
      is_accepted = @model.withdraw(at)
      ModelLine { who, number, .. } = @model.lines[at]
      @agree(@client(who).post("/application/lines/{number}/withdrawal", ""), is_accepted)
    }
    :rename(it, name) => {
      is_accepted = @model.rename(it.who, name.text)
      @agree(put_name(@client(it.who), name.text), is_accepted)
    }
    :vouch_for(it, back) => @vouch(it.who, counted_back(@model.lines.size, back) else return)
    :take_back(it, back) => {
      at = counted_back(@model.lines.size, back) else return
      is_accepted = @model.take_back(it.who, at)
      @agree(take_back(@client(it.who), @path(at)), is_accepted)
    }
    :judge(it, back, down, finding) => {
      at = counted_back(@model.lines.size, back) else return
      @testify(it.who, at, down % @model.lines[at].ties.size, finding)
    }
    :propose(it, business) => _ = @move(it.who, business)
    :vote_on(it, back, in_favour) =>
      @vote(it.who, counted_back(@motions.size, back) else return, in_favour)
    :pass(business) => if @move(:tama, business) { @vote(:wiki, @motions.size - 1, true) }
    :appoint_or_dismiss(post) => @appoint_or_dismiss(post)
  }
}

pub fn Trial.check_applicants(self) {
  for it in Applicant.all {
    own = @client(it.who).get("/application")
    expect own.text_at("status") == @model.status(it.who)
    expect own.text_at("applicant.name") == @model.name(it.who)
    expect affiliations(@client(it.who)) == @model.affiliations(it.who)
  }
}

fn Trial.check_elders_lists(self) {
  for it in Reviewer.all {
    for hapu in ["kereru", "tui"] {
      queue = @client(it.who).get("/hapu/{hapu}/queue")
      members = @client(it.who).get("/hapu/{hapu}/members")
      if not @model.offices.has(Office { who: it.who, hapu }) {
        expect queue.status() == 403 and members.status() == 403
        continue
      }

      expect_no_empty_item(queue, "lines")
      expect listed(queue, "lines", (item, task) => {
        links = task.at("links_to_review").decode<List<Int>>()
        "{name_at(item, "person")} {task.at("line").int()} {task.at("needs_vouch").bool()} {links}"
      }) == @model.queue(it.who, hapu).sorted()

      names = List.filled_by(
        members.int_at("items.size"),
        at => members.text_at("items.{at}.person.name"),
      )
      expect names.sorted() == @model.members(hapu).sorted()
    }
  }
}

pub fn Trial.check_committee_lists(self) {
  for it in Voter.all {
    (disputes, referrals) = (@client(it.who).get("/disputes"), @client(it.who).get("/referrals"))
    if not @model.offices.has(Office { who: it.who, hapu: "" }) {
      expect disputes.status() == 403 and referrals.status() == 403
      continue
    }

    expect_no_empty_item(disputes, "accounts")
    expect listed(disputes, "accounts", (_, account) => {
      link = account.at("link")
      parent = @model.person(name_at(link, "parent"))
      child = @model.person(name_at(link, "child"))
      "{parent} {link.at("relation").text()} {child} {account.at("status").text()}"
    }) == @model.disputes().sorted()

    expect_each_is_for_links_or_a_hold(referrals)
    expect listed(referrals, "links", (item, link) => {
      place = "{link.at("line").int()} {link.at("link").int()}"
      "{name_at(item, "person")} {place} {link.at("obstacle").text()}"
    }) == @model.referrals().sorted()

    var holds = List<(Text, Text)>()
    for at in 0..referrals.int_at("items.size") {
      for other in json.decode<List<Text>>(referrals.json_at("items.{at}.earlier")) {
        holds.push((referrals.text_at("items.{at}.applicant"), other))
      }
    }

    expect holds
      == @model.referred_holds().map(((who, other)) => (@ids[Int(who)], @ids[Int(other)]))
  }
}

// Whatever the rules for each list are, a link that a vouched line waits on is with the elders or
// with the committee, and not with both.
fn Trial.check_nobody_is_stranded(self) {
  var queued = Set<Text>()
  for office in @model.offices.filter(it => it.hapu != "") {
    page = json.parse(@client(office.who).get("/hapu/{office.hapu}/queue").body)
    for item in page.at("items").items() {
      for task in item.at("lines").items() {
        for link in task.at("links_to_review").items() {
          queued.add("{item.at("applicant").text()} {task.at("line").int()} {link.int()}")
        }
      }
    }
  }

  referred = listed(@client(:tama).get("/referrals"), "links", (item, link) => {
    "{item.at("applicant").text()} {link.at("line").int()} {link.at("link").int()}"
  })

  for line in @model.lines {
    if line.state != "open"
        or line.vouched_by is none
        or @model.status(line.who) is "rejected" | "removed" {
      continue
    }

    for at, tie in line.ties {
      if @model.status_of(tie) is "confirmed" | "upheld" { continue }
      link = "{@ids[Int(line.who)]} {line.number} {at + 1}"
      expect queued.has(link) != referred.has(link)
    }
  }
}

pub fn Trial.check_lines(self) {
  for at, line in @model.lines {
    review = @client(:tama).get(@path(at))
    expect review.text_at("state") == line.state
    expect voucher(@client(:tama), @path(at)) == line.vouched_by.map(who => "{who.name}")
    for link, tie in line.ties {
      expect review.text_at("links.{link}.status") == @model.status_of(tie)
    }

    for who in Who.all {
      expect @client(who).get(@path(at)).status()
        == if @model.may_see(who, line) { 200 } else { 404 }
    }
  }
}

fn Trial.check_motions(self) {
  for stage in ["open", "carried", "defeated", "lapsed"] {
    motions = @model.motions.filter(motion => motion.stage == stage)
    expect named_in_motions(@client(:tama), stage) == motions.filter_map(motion => motion.name)
  }
}

pub fn expect_agreement(steps: [Step]) {
  with_server(() => {
    var trial = Trial.start()
    for step in steps {
      trial.take_step(step)
      trial.check_applicants()
      trial.check_nobody_is_stranded()
      trial.check_elders_lists()
      trial.check_committee_lists()
    }

    trial.check_lines()
    trial.check_motions()
    expect joined_people(trial.client(:tama)) == trial.model.joined.map(it => it.join(" ")).sorted()
  })
}
