// A model of the rules in SPEC.md and NOTES.md, in plain lists. It shares no code with the server,
// and trial.tests compares the two. Each method that stands for a request returns whether it's
// accepted.

// Ana and Bo apply. Ana also holds offices, so that her own application can come before her.
pub type Who = ana | bo | rangi | moana | tama | wiki

// `hapu` is "" for a seat on the committee.
pub data Office { who: Who, hapu: Text }

pub data Tie { parent: Text, relation: Text, child: Text }

pub data ModelLine {
  who: Who,
  number: Int,
  hapu: Text,
  ties: List<Tie>,
  vouched_by: Who? = none,
  state: Text = "open",
}

fn ModelLine.is_vouched(self) -> Bool { @vouched_by is not none }

pub type Rule = counts | case_by_case | does_not_count
pub type Finding = confirm | dispute
pub type Ruling = uphold | set_aside | accept_whangai
pub type Closing = reject | remove | reopen | clear

// A ruling names a line by its place in `Model.lines`, and then a tie in it.
pub type Proposal =
  | adopt(Rule)
  | decide(Who, Closing)
  | rule_on(Int, Int, Ruling)
  | join(Text, Text)

// A motion that was carried or defeated.
pub data ModelDecision { proposal: Proposal, name: Text?, is_carried: Bool }

pub data ModelMotion {
  proposal: Proposal,
  name: Text?,             // the name on its application, as it was written when it was moved
  earlier_decisions: Int,  // how many there had been by then
  votes: List<(Who, Bool)> = [],
  stage: Text = "open",
}

pub data Model {
  offices: List<Office> = [],
  names: Map<Text, Text> = Map(),  // where an applicant's isn't that of their account
  lines: List<ModelLine> = [],
  joined: List<List<Text>> = [],     // each joined person's names, in order
  statuses: Map<Tie, Text> = Map(),  // by `Model.tie`
  opposed: List<Tie> = [],
  accepted: List<Tie> = [],
  rule: Rule? = none,
  closed: Map<Text, Text> = Map(),
  cleared: List<(Who, Text)> = [],  // each with the name that they were cleared as
  motions: List<ModelMotion> = [],
  decisions: List<ModelDecision> = [],
}

pub fn Model.name(self, who: Who) -> Text { @names.get(who.name) else who.name }

fn Model.names_of(self, name: Str) -> List<Text> {
  @joined.first_where(names => names.has(name)) else ["{name}"]
}

// A person goes by the first of their names.
pub fn Model.person(self, name: Str) -> Text { @names_of(name)[0] }

fn Model.own(self, who: Who) -> Text { @person(@name(who)) }

fn Model.tie(self, written: Tie) -> Tie {
  Tie { ..written, parent: @person(written.parent), child: @person(written.child) }
}

fn Model.people_in(self, line: ModelLine) -> Set<Text> {
  Set.of(line.ties.map(tie => @person(tie.parent)) + line.ties.map(tie => @person(tie.child)))
}

fn Model.has_someone_twice(self, line: ModelLine) -> Bool {
  @people_in(line).size <= line.ties.size
}

pub fn Model.status_of(self, tie: Tie) -> Text { @statuses.get(@tie(tie)) else "unreviewed" }

fn Model.holds(self, tie: Tie) -> Bool { @status_of(tie) is "confirmed" | "upheld" }

fn Model.descends(self, person: Str, ancestor: Str) -> Bool {
  person == ancestor or @statuses.keys().any(tie => {
    tie.child == person and @holds(tie) and @descends(tie.parent, ancestor)
  })
}

// The same by every account that isn't set aside. `passed` are the descendants on the way here.
fn Model.is_said_to_descend(self, person: Str, ancestor: Str, passed: List<Text> = []) -> Bool {
  person == ancestor
    or (not passed.has(person) and @statuses.keys().any(tie => {
      tie.child == person
        and @statuses[tie] != "set_aside"
        and @is_said_to_descend(tie.parent, ancestor, passed + [tie.child])
    }))
}

fn Tie.rivals(self, other: Tie) -> Bool {
  other != self
    and other.child == @child
    and (other.parent == @parent or (other.relation == @relation and @relation != "whangai"))
}

fn Model.rivals(self, tie: Tie) -> List<Tie> { @statuses.keys().filter(other => tie.rivals(other)) }

fn Model.hear(edit self, tie: Tie) {
  if @statuses.has(tie) { return }
  rivals = @rivals(tie).filter(rival => @statuses[rival] != "set_aside")
  @statuses[tie] = if rivals.is_empty() { "unreviewed" } else { "disputed" }
  for rival in rivals {
    if not @holds(rival) { @statuses[rival] = "disputed" }
  }
}

fn Model.is_allowed(self, tie: Tie) -> Bool {
  is_accepted = @accepted.any(it => @tie(it) == @tie(tie))
  tie.relation != "whangai" or @rule == :counts or (@rule == :case_by_case and is_accepted)
}

// Recognizes every line that's complete, whatever has just happened.
pub fn Model.settle(edit self) {
  for at in 0..@lines.size {
    line = copy @lines[at]
    is_complete = line.is_vouched() and line.ties.all(tie => @holds(tie) and @is_allowed(tie))
    if is_complete and @stands(line) and not @has_someone_twice(line) {
      @lines[at].state = "recognized"
    }
  }
}

pub fn Model.status(self, who: Who) -> Text {
  is_member = @lines.any(line => line.who == who and line.state == "recognized")
  @closed.get(who.name) else (if is_member { "member" } else { "pending" })
}

pub fn Model.affiliations(self, who: Who) -> List<Text> {
  own = @lines.filter(line => line.who == who and line.state == "recognized" and @stands(line))
  Set.of(own.map(line => line.hapu)).keys().sorted()
}

fn Model.stands(self, line: ModelLine) -> Bool {
  not @closed.has(line.who.name) and line.state != "withdrawn"
}

fn Model.reviews(self, who: Who, line: ModelLine) -> Bool {
  @offices.has(Office { who, hapu: line.hapu }) and who != line.who and @stands(line)
}

// Nobody judges an application in their own name, or a tie to their own parent.
fn Model.judges(self, who: Who, line: ModelLine) -> Bool {
  @reviews(who, line) and @own(who) != @own(line.who)
}

fn Model.is_child(self, who: Who, tie: Tie) -> Bool { @person(tie.child) == @own(who) }

pub fn Model.may_see(self, who: Who, line: ModelLine) -> Bool {
  @reviews(who, line) or @offices.has(Office { who, hapu: "" })
}

// Whether another applicant has been vouched for under this one's name.
fn Model.has_double(self, who: Who) -> Bool {
  @lines.any(
    line => line.who != who and @own(line.who) == @own(who) and line.is_vouched() and @stands(line)
  )
}

// The closed applications that this one is held by.
pub fn Model.earlier(self, who: Who) -> List<Who> {
  is_known = @lines.any(line => line.who == who and line.is_vouched() and @stands(line))
  if @closed.has(who.name) or is_known or @cleared.has((who, @own(who))) { return [] }
  Who.all.filter(other => @closed.has(other.name) and @own(other) == @own(who))
}

pub fn Model.rename(edit self, who: Who, name: Str) -> Bool {
  is_in_use = @lines.any(line => line.who == who and line.state != "withdrawn")
  if @closed.has(who.name) or (is_in_use and name != @name(who)) { return false }
  @names[who.name] = name
  true
}

// `ancestors` is written as in "Tūhoro father, Mere mother".
pub fn Model.offer(edit self, who: Who, hapu: Str, ancestors: Str) -> Bool {
  words = "{ancestors.replace(",", "")} {@name(who)}".words().list()
  ties = List.filled_by(words.size / 2, at => {
    Tie { parent: words[2 * at], relation: words[2 * at + 1], child: words[2 * at + 2] }
  })

  if @closed.has(who.name) or ties.any(tie => tie.parent == @name(who)) { return false }
  @lines.push(ModelLine { who, number: @lines.count(line => line.who == who) + 1, hapu, ties })
  true
}

pub fn Model.withdraw(edit self, at: Int) -> Bool {
  if @closed.has(@lines[at].who.name) or @lines[at].state == "recognized" { return false }
  @lines[at].state = "withdrawn"
  true
}

pub fn Model.vouch(edit self, elder: Who, at: Int) -> Bool {
  line = copy @lines[at]
  if not @judges(elder, line) or @has_double(line.who) { return false }
  if not @earlier(line.who).is_empty() { return false }
  if not line.is_vouched() and @has_someone_twice(line) { return false }
  @lines[at].vouched_by = line.vouched_by else elder
  for tie in line.ties { @hear(@tie(tie)) }
  true
}

pub fn Model.take_back(edit self, elder: Who, at: Int) -> Bool {
  line = copy @lines[at]
  if not @judges(elder, line) or (line.is_vouched() and line.vouched_by != elder) { return false }
  var without = copy self
  without.lines[at] = ModelLine { ..line, vouched_by: none, state: "open" }
  if without.affiliations(line.who) != @affiliations(line.who) { return false }
  self = without
  true
}

pub fn Model.testify(edit self, elder: Who, at: Int, link: Int, finding: Finding) -> Bool {
  tie = @tie(@lines[at].ties[link])
  if not @judges(elder, @lines[at]) or @is_child(elder, tie) { return false }
  is_loop = @is_said_to_descend(tie.parent, tie.child)
  @hear(tie)
  if finding is :dispute { @opposed.push(tie) }
  was = copy @statuses[tie]
  @statuses[tie] = match finding {
    :confirm if was == "unreviewed" => if is_loop { "disputed" } else { "confirmed" }
    :dispute if was == "unreviewed" or was == "confirmed" => "disputed"
    else => was
  }

  true
}

fn Model.voters(self, proposal: Proposal) -> List<Who> {
  Who.all.filter(
    who => @offices.has(Office { who, hapu: "" }) and match proposal {
      :adopt(_) => true
      :decide(applicant, _) => @own(who) != @own(applicant)
      :join(one, other) => [@person(one), @person(other)].all(person => {
        person != @own(who)
          and not @statuses.keys().any(tie => tie.parent == person and @is_child(who, tie))
      })
      :rule_on(at, link, _) =>
        @own(who) != @own(@lines[at].who) and not @is_child(who, @lines[at].ties[link])
    }
  )
}

fn Model.may_join(self, one: Str, other: Str) -> Bool {
  standing = @lines.filter(line => line.is_vouched() and @stands(line))
  recognized = standing.filter(line => line.state == "recognized").map(line => @people_in(line))
  not @is_said_to_descend(one, other)
    and not @is_said_to_descend(other, one)
    and not recognized.any(people => people.has(one) and people.has(other))
    and not [one, other].all(person => standing.any(line => @own(line.who) == person))
}

table firmness(status: Str) -> Int {
  "upheld"    => 2
  "confirmed" => 1
  else        => 0
}

fn Model.join(edit self, one: Str, other: Str) {
  names = (@names_of(one) + @names_of(other)).sorted()
  @joined.retain(it => not names.has(it[0]))
  @joined.push(names)
  @cleared.retain(it => not names.has(it.1))

  var were = Map<Tie, List<Text>>()
  for tie, status in @statuses { were.get_or_insert(@tie(tie), []).push(status) }
  @statuses = Map()
  for tie, statuses in were {
    choices: List<(Bool, Text)> = [
      (statuses.size == 1, statuses[0]),
      (statuses.has("upheld"), "upheld"),
      (statuses.all(it => it == "set_aside"), "set_aside"),
      (statuses.has("set_aside") or @opposed.any(it => @tie(it) == tie), "disputed"),
      (statuses.has("confirmed"), "confirmed"),
    ]

    @statuses[tie] = choices.first_where(it => it.0)?.1 else "unreviewed"
  }

  weaker = @statuses.keys().filter(tie => {
    rivals = @rivals(tie).map(rival => @status_of(rival)).filter(it => it != "set_aside")
    @statuses[tie] != "set_aside" and not rivals.all(it => firmness(@statuses[tie]) > firmness(it))
  })

  for tie in weaker { @statuses[tie] = "disputed" }
}

fn Model.is_possible(self, proposal: Proposal) -> Bool {
  match proposal {
    :adopt(_) | :rule_on(_, _, :set_aside) => true
    :decide(who, :reject) => @status(who) == "pending"
    :decide(who, :remove) => @status(who) == "member"
    :decide(who, :reopen) => {
      is_known = @lines.any(it => it.who == who and it.is_vouched() and it.state != "withdrawn")
      @closed.has(who.name) and not (is_known and @has_double(who))
    }
    :decide(who, :clear) => not @earlier(who).is_empty()
    :rule_on(at, link, :uphold) =>
      not @descends(@person(@lines[at].ties[link].parent), @person(@lines[at].ties[link].child))
    :join(one, other) => @may_join(@person(one), @person(other))
    :rule_on(at, link, :accept_whangai) =>
      @lines[at].ties[link].relation == "whangai" and @rule == :case_by_case
  }
}

// A proposal in words, which are the same however it was written.
fn Model.question(self, proposal: Proposal) -> Text {
  match proposal {
    :adopt(rule) => "adopt {rule}"
    :decide(who, closing) => "{closing} {who}"
    :rule_on(at, link, ruling) => "{ruling} {@tie(@lines[at].ties[link])}"
    :join(one, other) => "join {[@person(one), @person(other)].sorted()}"
  }
}

// The ties that a carried proposal ruled on: the one that it names, and the rivals that lost to it
// and are still set aside.
fn Model.ruled_on(self, carried: Proposal) -> List<Tie> {
  :rule_on(at, link, :uphold | :set_aside) = carried else return []
  tie = @tie(@lines[at].ties[link])
  losers = @rivals(tie).filter(rival => @status_of(rival) == "set_aside")
  if carried is :rule_on(_, _, :uphold) { [tie] + losers } else { [tie] }
}

fn Model.settles(self, carried: Proposal, tie: Tie) -> Bool {
  :rule_on(at, link, ruling) = carried else return false
  ruled = @tie(@lines[at].ties[link])
  (ruling is :uphold | :set_aside and ruled == tie) or (ruling is :uphold and ruled.rivals(tie))
}

// Whether a decision makes an older motion for this proposal lapse.
fn Model.overtakes(self, later: ModelDecision, older: Proposal) -> Bool {
  if not later.is_carried { return @question(later.proposal) == @question(older) }

  names = if later.name is some(name) { @names_of(name) } else { [] }
  cleared = if later.proposal is :decide(_, :clear) { copy names } else { [] }
  closed = if later.proposal is :decide(_, :reject | :remove) { copy names } else { [] }
  joined = if later.proposal is :join(one, _) { @names_of(one) } else { [] }
  decided: Who? = if later.proposal is :decide(who, :reject | :remove | :reopen) {
    who
  } else {
    none
  }

  match older {
    :decide(who, :reject | :remove) => decided == who or cleared.has(@name(who))
    :decide(who, :reopen) => decided == who or (cleared + closed + joined).has(@name(who))
    :decide(who, :clear) => (closed + joined).has(@name(who))
    :rule_on(at, link, ruling) => {
      tie = @tie(@lines[at].ties[link])
      joined.has(tie.parent)
        or joined.has(tie.child)
        or (ruling is :uphold | :set_aside and @settles(later.proposal, tie))
    }
    :adopt(_) => later.proposal is :adopt(_)
    :join(one, other) => [@person(one), @person(other)].any(person => {
      cleared.has(person)
        or @ruled_on(later.proposal).any(tie => tie.parent == person or tie.child == person)
    })
  }
}

fn Model.lapses(self, motion: ModelMotion) -> Bool {
  is_renamed = motion.proposal is :decide(who, :clear | :reject)
    and motion.name.map(name => @person(name)) != @own(who)
  is_renamed
    or not @is_possible(motion.proposal)
    or @decisions[motion.earlier_decisions..].any(later => @overtakes(later, motion.proposal))
}

fn Model.enact(edit self, proposal: Proposal) {
  if proposal is :decide(who, :reject | :remove) {
    name = @own(who)
    @cleared.retain(it => it.1 != name)
  }

  match proposal {
    :adopt(rule) => @rule = rule
    :decide(who, :reject) => @closed[who.name] = "rejected"
    :decide(who, :remove) => @closed[who.name] = "removed"
    :decide(who, :reopen) => {
      _ = @closed.swap_remove(who.name)
      for edit line in @lines {
        if line.who == who and line.state == "recognized" { line.state = "open" }
      }
    }
    :decide(who, :clear) => @cleared.push((who, @own(who)))
    :join(one, other) => @join(one, other)
    :rule_on(at, link, ruling) => {
      tie = @tie(@lines[at].ties[link])
      if ruling is :accept_whangai { return @accepted.push(tie) }
      @statuses[tie] = if ruling is :uphold { "upheld" } else { "set_aside" }
      if ruling is :uphold {
        for rival in @rivals(tie) { @statuses[rival] = "set_aside" }
      }
    }
  }
}

pub fn Model.vote(edit self, voter: Who, at: Int, in_favour: Bool) -> Bool {
  var motion = @motions[at]
  voters = @voters(motion.proposal)
  if motion.stage != "open" or not voters.has(voter) { return false }

  motion.votes.retain(vote => vote.0 != voter)
  motion.votes.push((voter, in_favour))
  needed = @offices.count(office => office.hapu == "") / 2 + 1
  if voters.count(who => motion.votes.has((who, true))) >= needed {
    motion.stage = if @lapses(motion) { "lapsed" } else { "carried" }
  } else if voters.count(who => not motion.votes.has((who, false))) < needed {
    motion.stage = "defeated"
  }

  if motion.stage is "carried" | "defeated" {
    is_carried = motion.stage == "carried"
    @decisions.push(ModelDecision { proposal: motion.proposal, name: motion.name, is_carried })
  }

  if motion.stage == "carried" { @enact(motion.proposal) }
  @motions[at] = motion
  true
}

pub fn Model.move(edit self, mover: Who, proposal: Proposal) -> Bool {
  if not @voters(proposal).has(mover) or not @is_possible(proposal) { return false }
  name: Text? = match proposal {
    :decide(who, _) => @name(who)
    :rule_on(at, _, _) => @name(@lines[at].who)
    :adopt(_) | :join(_, _) => none
  }

  @motions.push(ModelMotion { proposal, name, earlier_decisions: @decisions.size })
  @vote(mover, @motions.size - 1, true)
}

// These say what the server's lists should have, as a sentence for each entry.
pub fn Model.queue(self, elder: Who, hapu: Str) -> List<Text> {
  open = @lines.filter(line => line.hapu == hapu and line.state == "open" and @judges(elder, line))
  open.filter_map(line => {
    var links = List<Int>()
    for at, tie in line.ties {
      if @status_of(tie) == "unreviewed" and not @is_child(elder, tie) { links.push(at + 1) }
    }

    if line.is_vouched() and links.is_empty() { return none }
    "{@name(line.who)} {line.number} {not line.is_vouched()} {links}"
  })
}

pub fn Model.members(self, hapu: Str) -> List<Text> {
  Who.all.filter(who => @affiliations(who).has(hapu)).map(who => @name(who))
}

// Every account of a person's parents, if any of them is disputed.
pub fn Model.disputes(self) -> List<Text> {
  disputed = @statuses.keys().filter(tie => @status_of(tie) == "disputed").map(tie => tie.child)
  @statuses.keys()
    .filter(tie => disputed.has(tie.child))
    .map(tie => "{tie.parent} {tie.relation} {tie.child} {@status_of(tie)}")
}

fn Model.reason_to_refer(self, line: ModelLine, tie: Tie) -> Text? {
  if @status_of(tie) == "unreviewed" {
    has_witness = Who.all.any(who => @judges(who, line) and not @is_child(who, tie))
    return if has_witness { none } else { "no_elder" }
  }

  if not @holds(tie) { return @status_of(tie) }
  if @is_allowed(tie) { return none }
  rule = @rule else return "no_policy"
  if rule is :case_by_case { "not_accepted" } else { "against_policy" }
}

pub fn Model.referrals(self) -> List<Text> {
  var held = List<Text>()
  for line in @lines {
    if line.state != "open" or not line.is_vouched() or not @stands(line) { continue }
    for at, tie in line.ties {
      if @reason_to_refer(line, tie) is some(why) {
        held.push("{@name(line.who)} {line.number} {at + 1} {why}")
      }
    }
  }

  held
}

// Each held applicant who is referred, with one whom they're held by.
pub fn Model.referred_holds(self) -> List<(Who, Who)> {
  Who.all
    .filter(who => @lines.any(line => line.who == who and line.state == "open"))
    .flat_map(who => @earlier(who).map(other => (who, other)))
}
